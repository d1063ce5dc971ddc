// What page tests do to the page.
import test_tabs { BrowserTab, css, open_tab, role }

pub const only_met = "Only what strategies meet"

pub fn open_design(design: Str) -> BrowserTab {
  tab = open_tab("/")
  tab.store(:local, "design", design)
  tab
}

pub fn load_example(tab: BrowserTab, title: Str) {
  tab.click("Examples")
  tab.click(css("[role=menuitem] strong", text: title))
}

pub fn open_file(tab: BrowserTab, contents: Str) {
  tab.add_file("maze.json", "application/json", contents.bytes)
  tab.type(css("input[type=file]"), "maze.json")
}

pub fn point_to(tab: BrowserTab, name: Str) {
  (x, y) = (F64(name[0] - 'a') + 0.5, F64(name[1] - '1') + 0.5)
  tab.point_at(css("#maze"), x * 100.0, y * 100.0)
}

pub fn paint(tab: BrowserTab, tool: Str, names: [Str]) {
  tab.click(role(:button, tool))
  point_to(tab, names[0])
  tab.pointer_down()
  for name in names[1..] { point_to(tab, name) }
  tab.pointer_up()
}
