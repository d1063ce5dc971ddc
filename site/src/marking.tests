// The mark on a square whose arrows aren't the same for every set of rewards collected.
import test_tabs { BrowserTab, css, open_tab }
import ./reading { arrows_on, load_example, ring_design, squares_with }

with test_tabs

fn open_design(design: Str) -> BrowserTab {
  tab = open_tab("/")
  tab.store(:local, "design", design)
  tab
}

test "in the ring, the way on from b1 depends on which reward she came by" {
  tab = open_design(ring_design)
  expect squares_with(tab, ".depends") == "b1" and arrows_on(tab, "b1") == ["←", "←", "←"]
  expect tab.texts(css("[aria-label=Key] li")).has("Depends on rewards collected")
  tab.type("Move limit", "4")
  expect squares_with(tab, ".depends") == ""
}

test "a square isn't marked just because it's reached with different rewards" {
  maze = `"# . #","# . #",". . .","A+1 # B+1",". S ."`
  tab = open_design(ring_design.replace(`"A+5 . B+5",". # .",". S ."`, maze))
  expect squares_with(tab, ".depends") == "b3"
}

test "of the examples, only the orchard has marks" {
  tab = open_tab("/")
  for title in ["Three roads", "The toll gate", "Thin ice"] {
    load_example(tab, title)
    expect tab.count(css("#maze .arrow")) > 0 and squares_with(tab, ".depends") == ""
  }

  load_example(tab, "The orchard")
  expect squares_with(tab, ".depends") == "b1 c1 a3 a4 d4 a5 g5 a6 c6 g6 b7 c7"
}
