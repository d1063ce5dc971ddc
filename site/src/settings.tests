import test_tabs { css, open_tab, wait }
import ./helpers/driving { drop_slider, grab_slider, load_example }
import ./helpers/reading { arrows_on, squares_with }

with test_tabs

test "the sliders say what they're set to" {
  tab = open_tab("/")
  expect tab.texts(css(".slider b")) == ["5 moves", "40%", "7", "5", "2 moves", "×2.25"]
}

test "each number changes the predictions that it should" {
  (slider, value, arrows) = each(
    ("Move limit", "2", ["↓", "↓", "↓"]),
    ("Chance of slipping", "0", ["→", "↓", "→"]),
    ("Short sight", "5", ["→", "→", "←"]),
    ("Weight of a loss", "4", ["→", "↓", "→"]),
  )
  tab = open_tab("/")
  tab.type(slider, value)
  expect arrows_on(tab, "d3").join(" ") == arrows.join(" ")
  tab.reload()
  expect tab.value(slider) == value
}

test "the cards give the sight and the weight of a loss, and the averages that go with them" {
  tab = open_tab("/")
  tab.type("Short sight", "1")
  tab.type("Weight of a loss", "10")
  expect tab.texts(css(".cards .short_sighted > p"))
    == ["Looks no more than 1 move ahead.", "2.17 on average"]
  expect tab.texts(css(".cards .loss_averse > p"))
    == ["Plans to the end, with losses felt ×2.5.", "5.00 on average"]
}

test "every slider goes to both of its ends" {
  tab = open_tab("/")
  sliders = [
    "Move limit", "Chance of slipping", "Width", "Height", "Short sight", "Weight of a loss",
  ]
  for slider in sliders { tab.type(slider, tab.attribute(slider, "min") else "") }
  expect tab.texts(css(".slider b")) == ["1 move", "0%", "3", "3", "1 move", "×1"]
  for slider in sliders { tab.type(slider, tab.attribute(slider, "max") else "") }
  expect tab.texts(css(".slider b")) == ["20 moves", "80%", "9", "9", "6 moves", "×5"]
}

test "cutting off the start moves it, and Undo brings everything back" {
  tab = open_tab("/")
  tab.type("Width", "3")
  expect squares_with(tab, ".start") == "c3" and squares_with(tab, ".reward") == "a1"
  tab.click("Undo")
  expect squares_with(tab, ".start") == "d3" and squares_with(tab, ".reward") == "a1 g2 d5"
}

test "an example replaces the design until that's undone" {
  tab = open_tab("/")
  load_example(tab, "The orchard")
  expect squares_with(tab, ".highlight.direct") == "c3 d5 e5"
  expect squares_with(tab, ".highlight.detour") == "b1 c1 a3 b3 d4 a5 b5 g5 a6 c6 g6 b7 c7"
  expect arrows_on(tab, "d4") == ["↑→", "↓←", "↑→"]
  tab.click("Undo")
  expect squares_with(tab, ".highlight") == "d3 f3"
}

test "the chart counts the squares for each limit, and a bar sets that limit" {
  tab = open_tab("/")
  wait(1s)
  expect tab.texts(css("#limits .count")).join(" ")
    == "0 0 0 3 2 5 5 6 6 8 8 9 8 9 8 10 10 10 11 10"
  tab.click("Limit of 7")
  expect tab.value("Move limit") == "7" and tab.count(css(".highlight")) == 5
  load_example(tab, "Empty floor")
  tab.click("Replace")
  expect tab.count(css("#limits .count")) == 0
  wait(1s)
  expect tab.count(css("#limits .count", text: "0")) == 20

  // The orchard has no penalties, so no limit separates this pair.
  load_example(tab, "The orchard")
  wait(1s)
  tab.click(css("#planner_vs_loss_averse"))
  wait(1s)
  expect tab.count(css("#limits .count", text: "0")) == 20
}

test "a bar's tip gives its squares and its limit" {
  tab = open_tab("/")
  wait(1s)
  expect tab.attribute("Limit of 1", "data-tip") == "0 squares with 1 move"
  expect tab.attribute("Limit of 7", "data-tip") == "5 squares with 7 moves"
}

test "squares that are cut off come back while the slider is held" {
  tab = open_tab("/")
  grab_slider(tab, "Width", 0.02)
  expect squares_with(tab, ".reward") == "a1"
  drop_slider(tab, "Width", 0.98)
  expect tab.value("Width") == "9" and squares_with(tab, ".reward") == "a1 g2 d5"
  tab.click("Undo")
  expect tab.value("Width") == "7" and tab.is_disabled("Undo")
}
