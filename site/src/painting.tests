import test_tabs { BoundingBox, css, open_tab }
import ./helpers/driving { click_at, open_design, paint, point_to }
import ./helpers/reading { arrows_on, squares_with }

with test_tabs

const first_walls = "d1 a2 b2 d2 b4 c4 e4 g4 c5"

test "nothing is painted until a brush is chosen" {
  tab = open_tab("/")
  paint(tab, "Inspect", ["a3", "c3"])
  expect squares_with(tab, ".wall") == first_walls and tab.is_disabled("Undo")
  expect squares_with(tab, ".selection") == "a3"
}

test "walling off the gamble changes the predictions" {
  tab = open_tab("/")
  paint(tab, "Wall", ["e3"])
  expect arrows_on(tab, "d3") == ["←", "↓", "←"]
  expect squares_with(tab, ".highlight") == "d3"
  expect arrows_on(tab, "f3") == ["", "", ""]
}

test "a quick stroke leaves no gaps, spares the start, and is one step to undo" {
  tab = open_tab("/")
  paint(tab, "Slippery", ["a3", "g3"])
  expect squares_with(tab, ".ice") == "f1 f2 a3 b3 c3 e3 f3 g3"
  tab.click("Undo")
  expect squares_with(tab, ".ice") == "f1 f2 f3" and tab.is_disabled("Undo")
  tab.click("Redo")
  expect squares_with(tab, ".ice") == "f1 f2 a3 b3 c3 e3 f3 g3"
}

test "the start and a reward are carried, and leave no trail" {
  tab = open_tab("/")
  paint(tab, "Start", ["a4", "d4"])
  paint(tab, "Reward", ["a2", "c2"])
  expect squares_with(tab, ".start") == "d4" and squares_with(tab, ".reward") == "a1 c2 g2 d5"
  expect squares_with(tab, ".wall") == first_walls
}

test "a refused square is explained, and leaves nothing to undo" {
  tab = open_tab("/")
  paint(tab, "Wall", ["d3"])
  expect tab.is_visible("Move the start before painting over it.") and tab.is_disabled("Undo")
  for name in ["a3", "b3", "c3", "a4"] { paint(tab, "Reward", [name]) }
  expect tab.is_visible("A maze holds six rewards. Erase one to add another.")
  expect squares_with(tab, ".reward") == "a1 g2 a3 b3 c3 d5"
}

test "Escape abandons a stroke" {
  tab = open_tab("/")
  tab.click("Wall")
  point_to(tab, "a3")
  tab.pointer_down()
  expect squares_with(tab, ".wall") != first_walls
  tab.press("escape")
  point_to(tab, "c3")
  tab.pointer_up()
  expect squares_with(tab, ".wall") == first_walls and tab.is_disabled("Undo")
}

test "the keyboard paints too, and the maze outlasts a reload" {
  tab = open_tab("/")
  tab.click("Penalty")
  tab.click("2 points")
  tab.focus(css("#maze"))
  for key in ["left", "left", "left", "left", "enter"] { tab.press(key) }
  tab.reload()
  expect tab.texts(css("#maze [data-square=a3] .penalty")) == ["−2"]
}

test "painting goes on when nothing can be saved" {
  tab = open_tab("/")
  tab.set_storage_full(true)
  paint(tab, "Erase", ["f1", "f2"])
  expect squares_with(tab, ".ice") == "f3"
}

test "another tab's work shows here, and can't be undone from here" {
  tab = open_tab("/")
  paint(tab, "Erase", ["f1"])
  paint(open_tab("/"), "Erase", ["f2"])
  expect squares_with(tab, ".ice") == "f3" and tab.is_disabled("Undo")
}

test "a saved design that's damaged gives way to the first example" {
  tab = open_design(`{"maze":["S . .",". ."]}`)
  tab.reload()
  expect squares_with(tab, ".wall") == first_walls
}

test "shortcuts choose a brush, undo, change the screen and open the help" {
  tab = open_tab("/")
  tab.focus(css("#maze"))
  for key in ["l", "left", "enter"] { tab.press(key) }
  expect squares_with(tab, ".ice") == "f1 f2 c3 f3"
  tab.press("ctrl+z")
  expect squares_with(tab, ".ice") == "f1 f2 f3"
  for key in ["g", "w", "?"] { tab.press(key) }
  expect tab.is_visible("Separating squares")
  tab.click("Close")
  expect tab.is_visible("Your walk") and not tab.is_visible("Separating squares")
}

test "an undo in the middle of a stroke takes back just that stroke, and ends it" {
  tab = open_tab("/")
  paint(tab, "Erase", ["f1"])
  point_to(tab, "f2")
  tab.pointer_down()
  tab.press("ctrl+z")
  point_to(tab, "f3")
  tab.pointer_up()
  expect squares_with(tab, ".ice") == "f2 f3"
}

test "two fingers don't draw a line between them" {
  tab = open_tab("/")
  tab.click("Slippery")
  tab.finger_down(css("#maze"), 50.0, 250.0, finger: 1)
  tab.finger_down(css("#maze"), 250.0, 250.0, finger: 2)
  tab.finger_move(css("#maze"), 60.0, 250.0, finger: 1)
  tab.finger_up(finger: 1)
  tab.finger_up(finger: 2)
  tab.reload()
  expect squares_with(tab, ".ice") == "f1 f2 a3 c3 f3"
}

test "a touch that's interrupted paints nothing" {
  tab = open_tab("/")
  tab.click("Wall")
  tab.finger_down(css("#maze"), 50.0, 250.0)
  expect squares_with(tab, ".wall") != first_walls
  tab.cancel_touch()
  expect squares_with(tab, ".wall") == first_walls
}

fn middle(box: BoundingBox) -> (F64, F64) { (box.x + box.width / 2.0, box.y + box.height / 2.0) }

test "a click on a column's letter doesn't paint over the reward below it" {
  tab = open_tab("/")
  tab.click("Wall")
  click_at(tab, middle(tab.bounding_box(css("#maze > g > text", text: "a"))))
  expect squares_with(tab, ".reward") == "a1 g2 d5" and tab.is_disabled("Undo")
}

test "a click paints the square that it's on, and nothing if it's beside the board" {
  set_time_limit(120s)
  tab = open_tab("/")
  tab.click("Slippery")
  for label in tab.bounding_boxes(css("#maze > g > text")) { click_at(tab, middle(label)) }
  expect tab.is_disabled("Undo")

  // Just outside each corner of the board, and then just inside.
  board = tab.bounding_box(css("#maze"))
  for inset in [-10.0, 10.0] {
    for y in [board.y + inset, board.y + board.height - inset] {
      for x in [board.x + inset, board.x + board.width - inset] { click_at(tab, (x, y)) }
    }

    expect squares_with(tab, ".ice")
      == if inset < 0.0 { "f1 f2 f3" } else { "a1 f1 g1 f2 f3 a5 g5" }
  }
}
