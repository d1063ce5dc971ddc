// The marks in a square's corners: the ◆ where its arrows aren't the same for every set of rewards
// collected, and the moves left that they're for.
import test_tabs { BoundingBox, becomes_true, css, open_tab }
import ./helpers/designs { ring_design }
import ./helpers/driving { load_example, open_design }
import ./helpers/reading { arrows_on, moves_shown, squares_with }
import ./rules/examples { Example }
import ./rules/samples { square }
import ./rules/symmetry { Symmetry }

with test_tabs

test "in the ring, the way on from b1 depends on which reward she came by" {
  tab = open_design(ring_design)
  expect squares_with(tab, ".depends") == "b1" and arrows_on(tab, "b1") == ["←", "←", "←"]
  expect tab.texts(css("[aria-label=Key] li")).has("Depends on rewards collected")
  tab.type("Move limit", "4")
  expect squares_with(tab, ".depends") == ""
}

test "a square isn't marked just because it's reached with different rewards" {
  maze = `"# . #","# . #",". . .","A+1 # B+1",". S ."`
  tab = open_design(ring_design.replace(`"A+5 . B+5",". # .",". S ."`, maze))
  expect squares_with(tab, ".depends") == "b3"
}

test "of the examples, only the orchard has marks" {
  tab = open_tab("/")
  for title in ["Three roads", "The toll gate", "Thin ice"] {
    load_example(tab, title)
    expect tab.count(css("#maze .arrow")) > 0 and squares_with(tab, ".depends") == ""
  }

  load_example(tab, "The orchard")
  expect squares_with(tab, ".depends") == "b1 c1 a3 a4 d4 a5 g5 a6 c6 g6 b7 c7"
}

// A preview has arrows only on highlighted squares, which leaves out a4.
test "each preview has the marks that go with its arrows, on the turned squares" {
  tab = open_tab("/")
  load_example(tab, "The orchard")
  tab.click("Export")
  for symmetry in Symmetry.all {
    turned = ["b1", "c1", "a3", "d4", "a5", "g5", "a6", "c6", "g6", "b7", "c7"]
      .map(name => symmetry.square(Example.orchard.design().maze, square(name)))
      .sorted_by(at => (at.y, at.x))
    expect squares_with(tab, ".depends", "#{symmetry.name}")
      == turned.map(at => at.name()).join(" ")
  }
}

test "a walk is in one situation, so it has no mark" {
  tab = open_design(ring_design)
  tab.click("Walk")
  tab.click("Show predictions")
  for move in ["left", "up", "up", "right"] { tab.click("Go {move}") }
  expect arrows_on(tab, "b1") == ["→", "→", "→"] and tab.count(css(".depends")) == 0
}

fn overlap(a: BoundingBox, b: BoundingBox) -> Bool {
  a.x < b.x + b.width and b.x < a.x + a.width and a.y < b.y + b.height and b.y < a.y + a.height
}

test "a mark covers no arrow and no token" {
  tab = open_tab("/")
  load_example(tab, "The orchard")
  marks = tab.bounding_boxes(css("#maze .depends"))
  others = tab.bounding_boxes(css("#maze :is(.arrow, .reward, .start)"))
  expect marks.size == 12 and others.size > 100
  expect not marks.any(mark => others.any(other => overlap(mark, other)))
}

test "a gold square says how many moves are left, on the Design board alone" {
  tab = open_tab("/")
  expect moves_shown(tab) == "d3:5 f3:3"
  expect tab.has_text(css("[aria-label=Key] li:has(.moves-left)"), "Moves left for these arrows")
  load_example(tab, "The orchard")
  expect squares_with(tab, ".moves-left") == squares_with(tab, ".highlight")
  expect moves_shown(tab).contains("d4:6 ")
  tab.click("Export")
  expect tab.count(css(".highlight")) == 8 * 16 and tab.count(css(".moves-left")) == 0
  tab.click("Walk")
  tab.click("Show predictions")
  expect tab.count(css(".arrow")) > 0 and tab.count(css(".moves-left")) == 0
}

test "the moves left cover no arrow, ◆ or token, even with two digits" {
  tab = open_tab("/")
  load_example(tab, "The orchard")
  tab.type("Move limit", "20")
  expect becomes_true(10s, () => tab.count(css("#maze .depends")) > 0)
  expect tab.texts(css("#maze .moves-left")).any(number => number.size == 2)
  numbers = tab.bounding_boxes(css("#maze .moves-left"))
  others = tab.bounding_boxes(css("#maze :is(.arrow, .depends, .reward, .start)"))
  expect not numbers.any(number => others.any(other => overlap(number, other)))
}
