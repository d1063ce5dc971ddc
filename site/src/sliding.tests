// Key presses on a slider act as one drag.
import json
import test_tabs { BrowserTab, css, open_tab }
import ./reading { squares_with }
import ./rules/design { Design }
import ./rules/examples { Example }

with test_tabs

const three_roads = Example.three_roads.design()

fn saved(tab: BrowserTab) -> Design {
  json.decode<Design>(tab.stored(:local, "design") else return three_roads)
}

fn press_keys(tab: BrowserTab, slider: Str, keys: Str) {
  tab.focus(slider)
  for key in keys.words() { tab.press(key) }
}

test "squares that the arrow keys cut off come back, and so does the start" {
  tab = open_tab("/")
  press_keys(tab, "Width", "left left left left")
  expect tab.value("Width") == "3" and squares_with(tab, ".start") == "c3"
  press_keys(tab, "Width", "right right right right")
  expect squares_with(tab, ".start") == "d3" and squares_with(tab, ".reward") == "a1 g2 d5"
  expect saved(tab) == three_roads and tab.is_disabled("Undo")
  press_keys(tab, "Height", "left left right right")
  expect saved(tab) == three_roads and tab.is_disabled("Undo")
}

test "the presses are one step to undo, and each is saved at once" {
  tab = open_tab("/")
  press_keys(tab, "Width", "left left")
  if each(false, true) {
    tab.click("Undo")
    expect saved(tab) == three_roads and tab.is_disabled("Undo")
  } else {
    tab.reload()
    expect tab.value("Width") == "5"
  }
}

test "they end when the slider loses the focus" {
  tab = open_tab("/")
  press_keys(tab, "Width", "left")
  tab.focus("Height")
  press_keys(tab, "Width", "right")
  expect tab.value("Width") == "7" and squares_with(tab, ".reward") == "a1 d5"
  tab.click("Undo")
  expect squares_with(tab, ".reward") == "a1 d5"
  tab.click("Undo")
  expect squares_with(tab, ".reward") == "a1 g2 d5"
}
