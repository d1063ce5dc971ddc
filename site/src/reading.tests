// Reads back what the page has drawn.
import test_tabs { BrowserTab, css }
import ./rules/grid { Direction }
import ./rules/strategy { Strategy }

// The board's squares that have such an element, in reading order.
pub fn squares_with(tab: BrowserTab, selector: Str) -> Text {
  var names = List<Text>()
  total = tab.count(css("#maze {selector}"))
  for row in 1..=9 {
    for column in "abcdefghi".chars {
      if names.size == total { break }
      name = "{column}{row}"
      if tab.count(css("#maze [data-square={name}] {selector}")) > 0 { names.push(name) }
    }
  }

  names.join(" ")
}

// The arrows of the full planner, the short-sighted strategy and the loss-averse one.
pub fn arrows_on(tab: BrowserTab, name: Str) -> List<Text> {
  Strategy.all.map(
    strategy => Direction.all
      .filter(
        move => tab.count(
          css("#maze [data-square={name}] [data-move={move.name}] .{strategy.name}")
        ) > 0
      )
      .map(move => move.arrow)
      .join("")
  )
}
