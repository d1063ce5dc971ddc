import test_tabs { BrowserTab, css, open_tab }
import ./reading { paint, squares_with }

with test_tabs

// Slides a finger to the slider's right-hand end, and keeps it there.
fn hold_at_most(tab: BrowserTab, slider: Str) {
  box = tab.bounding_box(slider)
  tab.finger_down(slider, box.width / 2.0, box.height / 2.0)
  tab.finger_move(slider, box.width - 2.0, box.height / 2.0)
}

test "a slider's value is saved even if the touch is interrupted" {
  tab = open_tab("/")
  hold_at_most(tab, "Move limit")
  tab.cancel_touch()
  expect tab.value("Move limit") == "20"
  tab.reload()
  expect tab.value("Move limit") == "20"
}

test "painting doesn't take back a slider that was held when the screen changed" {
  tab = open_tab("/")
  box = tab.bounding_box("Move limit")
  tab.point_at("Move limit", box.width - 2.0, box.height / 2.0)
  tab.pointer_down()
  for key in ["g", "e"] { tab.press(key) }
  tab.pointer_up()
  tab.click("Design")
  expect tab.value("Move limit") == "20"
  paint(tab, "Erase", ["f1"])
  expect tab.value("Move limit") == "20" and squares_with(tab, ".ice") == "f2 f3"
}
