// Helpers for page tests, which paint on the board and read back what it shows.
import test_tabs { BrowserTab, css, open_tab, role }
import ./rules/grid { Direction }
import ./rules/strategy { Pair, Strategy }

// The board's squares that have such an element, in reading order.
pub fn squares_with(tab: BrowserTab, selector: Str, board: Str = "#maze") -> Text {
  var names = List<Text>()
  total = tab.count(css("{board} {selector}"))
  for row in 1..=9 {
    for column in "abcdefghi".chars {
      if names.size == total { break }
      name = "{column}{row}"
      if tab.count(css("{board} [data-square={name}] {selector}")) > 0 { names.push(name) }
    }
  }

  names.join(" ")
}

// The arrows of the full planner, the short-sighted strategy and the loss-averse one.
pub fn arrows_on(tab: BrowserTab, name: Str, board: Str = "#maze") -> List<Text> {
  Strategy.all.map(
    strategy => Direction.all
      .filter(
        move => tab.count(
          css("{board} [data-square={name}] [data-move={move.name}] .{strategy.name}")
        ) > 0
      )
      .map(move => move.arrow)
      .join("")
  )
}

// Each highlighted square with the moves left that it shows, as in "d3:5 f3:3".
pub fn moves_shown(tab: BrowserTab) -> Text {
  squares_with(tab, ".moves-left")
    .words()
    .map(name => "{name}:{tab.texts(css("#maze [data-square={name}] .moves-left")).join("")}")
    .join(" ")
}

// Each pair's two chances and its trials needed, as in "100% 63% 4".
pub fn chances_shown(tab: BrowserTab) -> List<Text> {
  Pair.all.map(pair => tab.texts(css("#chances-{pair.name} :is(.chance, .trials)")).join(" "))
}

pub fn point_to(tab: BrowserTab, name: Str) {
  (x, y) = (F64(name[0] - 'a') + 0.5, F64(name[1] - '1') + 0.5)
  tab.point_at(css("#maze"), x * 100.0, y * 100.0)
}

pub fn paint(tab: BrowserTab, tool: Str, names: [Str]) {
  tab.click(role(:button, tool))
  point_to(tab, names[0])
  tab.pointer_down()
  for name in names[1..] { point_to(tab, name) }
  tab.pointer_up()
}

pub fn load_example(tab: BrowserTab, title: Str) {
  tab.click("Examples")
  tab.click(css("[role=menuitem] strong", text: title))
}

pub fn open_design(design: Str) -> BrowserTab {
  tab = open_tab("/")
  tab.store(:local, "design", design)
  tab
}

pub const only_met = "Only what strategies meet"

pub fn open_file(tab: BrowserTab, contents: Str) {
  tab.add_file("maze.json", "application/json", contents.bytes)
  tab.type(css("input[type=file]"), "maze.json")
}

pub const ring_design = `{"maze":["A+5 . B+5",". # .",". S ."],`
  + `"move_limit":6,"slip_tenths":4,"lookahead":2,"loss_weight_quarters":9}`

pub const ring_file = `{"design":` + ring_design + `}`

// A small reward is in sight of the start, and a large one is beyond it.
pub fn fork_design(move_limit: Int) -> Text {
  `{"maze":["A+2 S . . B+9","# # # # #","# # # # #"],"move_limit":` + "{move_limit}" + `}`
}
