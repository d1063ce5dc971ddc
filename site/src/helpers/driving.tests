// What page tests do to the page.
import test_tabs { BrowserTab, css, open_tab, role }

pub const only_met = "Only what strategies meet"

pub fn open_design(design: Str) -> BrowserTab {
  tab = open_tab("/")
  tab.store(:local, "design", design)
  tab
}

pub fn load_example(tab: BrowserTab, title: Str) {
  tab.click("Examples")
  tab.click(css("[role=menuitem] strong", text: title))
}

pub fn open_file(tab: BrowserTab, contents: Str) {
  tab.add_file("maze.json", "application/json", contents.bytes)
  tab.type(css("input[type=file]"), "maze.json")
}

pub fn point_to(tab: BrowserTab, name: Str) {
  (x, y) = (F64(name[0] - 'a') + 0.5, F64(name[1] - '1') + 0.5)
  tab.point_at(css("#maze"), x * 100.0, y * 100.0)
}

// Points at a spot in the window. Unlike `point_to`, this doesn't follow the board if it moves.
pub fn move_mouse(tab: BrowserTab, spot: (F64, F64)) {
  app = tab.bounding_box(css(".app"))
  tab.point_at(css(".app"), spot.0 - app.x, spot.1 - app.y)
}

pub fn click_at(tab: BrowserTab, spot: (F64, F64)) {
  move_mouse(tab, spot)
  tab.pointer_down()
  tab.pointer_up()
}

pub fn paint(tab: BrowserTab, tool: Str, names: [Str]) {
  tab.click(role(:button, tool))
  point_to(tab, names[0])
  tab.pointer_down()
  for name in names[1..] { point_to(tab, name) }
  tab.pointer_up()
}

// Points at this part of the slider's length, from 0 at its left to 1 at its right.
fn point_along(tab: BrowserTab, slider: Str, part: F64) {
  box = tab.bounding_box(slider)
  tab.point_at(slider, box.width * part, box.height / 2.0)
}

// Presses the mouse there, and keeps it down.
pub fn grab_slider(tab: BrowserTab, slider: Str, part: F64) {
  point_along(tab, slider, part)
  tab.pointer_down()
}

// Moves the mouse there, and lets go.
pub fn drop_slider(tab: BrowserTab, slider: Str, part: F64) {
  point_along(tab, slider, part)
  tab.pointer_up()
}

// Slides a finger to the slider's right-hand end, and keeps it there.
pub fn hold_at_most(tab: BrowserTab, slider: Str) {
  box = tab.bounding_box(slider)
  tab.finger_down(slider, box.width / 2.0, box.height / 2.0)
  tab.finger_move(slider, box.width - 2.0, box.height / 2.0)
}
