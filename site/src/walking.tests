import test_tabs { BrowserTab, css, open_tab }
import ./helpers/designs { fork_design }
import ./helpers/driving { load_example, open_design, point_to }
import ./helpers/reading { arrows_on, squares_with }

with test_tabs

fn walk(example: Str, keys: [Str]) -> BrowserTab {
  tab = open_tab("/")
  load_example(tab, example)
  tab.click("Walk")
  for key in keys { tab.press(key) }
  tab
}

test "a walk is scored, logged and compared with each strategy" {
  tab = walk("The toll gate", ["up", "up", "right", "right", "right", "right", "right"])
  expect tab.texts(css("dd")) == ["4", "0", "f1"] and tab.is_visible("You're out of moves.")
  expect tab.texts(css("#fit b")) == ["3 of 3", "1 of 3", "0 of 3"]
  expect (tab.attribute(css(".short_sighted .track span"), "style") else "").contains("33%")
  expect (tab.attribute(css(".walker"), "style") else "").contains("(550px, 50px)")
  expect tab.texts(css("#log td:nth-child(2)")).join(" ") == "★ a3 a2 ★ a1 b1 ★ c1 d1 e1"
  expect tab.texts(css("#log td:nth-child(4)")).join(" ") == "0 0 0 0 −5 0 9"
  expect tab.count(css("#log [aria-label='Full planner']")) == 7
  expect squares_with(tab, ".collected") == "f1"
}

test "a walk can collect every reward without making a choice that separates" {
  tab = open_design(fork_design(5))
  tab.click("Walk")
  for key in ["left", "right", "right", "right", "right"] { tab.press(key) }
  expect tab.is_visible("You collected every reward.") and tab.texts(css("dd")) == ["11", "0", "e1"]
  expect tab.texts(css("#log td:nth-child(2)")).join(" ") == "b1 a1 b1 c1 d1"
  expect tab.is_visible("You haven't made a choice that separates the strategies.")
}

test "a move that no strategy would make is best for nobody" {
  tab = open_design(fork_design(2))
  tab.click("Walk")
  tab.press("right")
  expect tab.texts(css("#log td:nth-child(5)")) == ["nobody"]
}

test "there's no way to go from a start that's walled in" {
  tab = open_design(`{"move_limit":5,"maze":["S # .","# . .",". . A+1"]}`)
  tab.click("Walk")
  expect tab.is_visible("The start is walled in.")
  for move in ["up", "right", "down", "left"] { expect tab.is_disabled("Go {move}") }
}

test "a wall, the edge and the end of the trial all stop a move" {
  tab = walk("Three roads", ["up", "down", "down", "down"])
  expect tab.texts(css("dd")) == ["3", "3", "d5"] and tab.is_disabled("Go down")
  for key in ["up", "down", "up", "down"] { tab.press(key) }
  expect tab.texts(css("dd")) == ["3", "0", "d4"]
}

test "stepping back returns a reward, and the keys work after starting over" {
  tab = walk("Three roads", ["down", "down"])
  expect tab.attribute(css(".trail"), "points") == "350,250 350,350 350,450"
  tab.click("Step back")
  expect tab.texts(css("dd")) == ["0", "4", "d4"] and squares_with(tab, ".collected") == ""
  tab.click("Start over")
  tab.press("left")
  expect tab.texts(css("dd")) == ["0", "4", "c3"]
}

test "a click steps only to a neighbor" {
  tab = walk("Three roads", [])
  for name in ["a3", "c3"] {
    point_to(tab, name)
    tab.pointer_down()
    tab.pointer_up()
  }

  expect tab.texts(css("dd")) == ["0", "4", "c3"]
}

test "predictions are hidden until asked for, and are for the walker's own situation" {
  tab = walk("Three roads", [])
  expect arrows_on(tab, "d3") == ["", "", ""]
  tab.click("Show predictions")
  expect arrows_on(tab, "d3") == ["→", "↓", "←"] and squares_with(tab, ".highlight") == "d3"
  tab.click("Go left")
  tab.click("Go right")
  expect arrows_on(tab, "d3") == ["↓", "↓", "↓"] and squares_with(tab, ".highlight") == ""
}

test "changing the maze starts the walk again" {
  tab = walk("Three roads", ["down", "down"])
  load_example(tab, "The toll gate")
  expect tab.texts(css("dd")) == ["0", "7", "a3"] and tab.is_visible("You haven't moved yet.")
  load_example(tab, "Empty floor")
  expect tab.is_visible("There's nothing to collect. Paint a reward first.")
}

test "a slip is reported" {
  tab = walk("Thin ice", ["right", "right", "right"])
  for _ in 0..40 {
    if tab.texts(css("dd"))[2] != "d2" { break }
    tab.click("Step back")
    tab.click("Go right")
  }

  expect tab.texts(css("dd"))[0] == "−4" and tab.has_text(css(".hint"), "You slipped!")
  expect tab.has_text(css("#log"), "→ slipped")
}
