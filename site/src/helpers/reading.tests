// What page tests read back from the page.
import json
import test_tabs { BrowserTab, css }
import ../rules/design { Design }
import ../rules/examples { Example }
import ../rules/grid { Direction }
import ../rules/strategy { Pair, Strategy }

// The board's squares that have such an element, in reading order.
pub fn squares_with(tab: BrowserTab, selector: Str, board: Str = "#maze") -> Text {
  var names = List<Text>()
  total = tab.count(css("{board} {selector}"))
  for row in 1..=9 {
    for column in "abcdefghi".chars {
      if names.size == total { break }
      name = "{column}{row}"
      if tab.count(css("{board} [data-square={name}] {selector}")) > 0 { names.push(name) }
    }
  }

  names.join(" ")
}

// The arrows of the full planner, the short-sighted strategy and the loss-averse one.
pub fn arrows_on(tab: BrowserTab, name: Str, board: Str = "#maze") -> List<Text> {
  Strategy.all.map(
    strategy => Direction.all
      .filter(
        move => tab.count(
          css("{board} [data-square={name}] [data-move={move.name}] .{strategy.name}")
        ) > 0
      )
      .map(move => move.arrow)
      .join("")
  )
}

// Each highlighted square with the moves left that it shows, as in "d3:5 f3:3".
pub fn moves_shown(tab: BrowserTab) -> Text {
  squares_with(tab, ".moves-left")
    .words()
    .map(name => "{name}:{tab.texts(css("#maze [data-square={name}] .moves-left")).join("")}")
    .join(" ")
}

// Each pair's two chances and its trials needed, as in "100% 63% 4".
pub fn chances_shown(tab: BrowserTab) -> List<Text> {
  Pair.all.map(pair => tab.texts(css("#chances-{pair.name} :is(.chance, .trials)")).join(" "))
}

// Until something is saved, the page has the first example.
pub fn saved_design(tab: BrowserTab) -> Design {
  json.decode<Design>(tab.stored(:local, "design") else return Example.three_roads.design())
}

pub const unreadable =
  "The saved design couldn't be read. Your next change will be saved in its place."
