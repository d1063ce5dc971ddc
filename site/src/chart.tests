// The chart of what would come of each move limit.
import test_tabs { BrowserTab, css, open_tab, wait }
import ./helpers/driving { load_example, only_met }
import ./helpers/reading { chances_shown }

with test_tabs

fn bars(tab: BrowserTab) -> List<Text> { tab.texts(css("#limits .count")) }

test "the chart counts the squares for each limit, and a bar sets that limit" {
  tab = open_tab("/")
  wait(1s)
  expect bars(tab).join(" ") == "0 0 0 3 2 5 5 6 6 8 8 9 8 9 8 10 10 10 11 10"
  tab.click("Limit of 7")
  expect tab.value("Move limit") == "7" and tab.count(css(".highlight")) == 5
  load_example(tab, "Empty floor")
  tab.click("Replace")
  expect tab.count(css("#limits .count")) == 0
  wait(1s)
  expect tab.count(css("#limits .count", text: "0")) == 20

  // The orchard has no penalties, so no limit separates this pair.
  load_example(tab, "The orchard")
  wait(1s)
  tab.click(css("#planner_vs_loss_averse"))
  wait(1s)
  expect tab.count(css("#limits .count", text: "0")) == 20
}

test "a bar's tip gives its squares and its limit" {
  tab = open_tab("/")
  wait(1s)
  expect tab.attribute("Limit of 1", "data-tip") == "0 squares with 1 move"
  expect tab.attribute("Limit of 7", "data-tip") == "5 squares with 7 moves"
}

test "with the switch on, the chart gives a pair's lower chance for each limit" {
  tab = open_tab("/")
  load_example(tab, "The toll gate")
  tab.click(only_met)
  wait(1s)
  expect tab.is_visible("Full planner vs Short-sighted: lower chance, by move limit")
  expect bars(tab)[..12].join(" ") == "0% 0% 0% 0% 0% 0% 100% 100% 98% 98% 2% 2%"
  expect bars(tab)[19] == "8%"
  expect tab.attribute("Limit of 6", "data-tip") == "0% with 6 moves. Trials needed: never"
  expect tab.attribute("Limit of 11", "data-tip") == "2% with 11 moves. Trials needed: over 99"
  tab.click("Limit of 13")
  expect tab.value("Move limit") == "13" and chances_shown(tab)[0] == ">99% 4% 71"
  tab.click(css("#planner_vs_loss_averse"))
  wait(1s)
  expect tab.is_visible("Full planner vs Loss-averse: lower chance, by move limit")
  expect tab.attribute("Limit of 13", "data-tip") == "99% with 13 moves. Trials needed: 1"
}

test "the chart never keeps the bars of another design, pair or kind" {
  tab = open_tab("/")
  for control in [css("[role=switch]"), css("#planner_vs_loss_averse"), css("[role=switch]")] {
    wait(1s)
    expect bars(tab).size == 20
    tab.click(control)
    expect bars(tab) == []
  }

  wait(1s)
  expect tab.is_visible("Highlighted squares, by move limit") and bars(tab)[4] == "2"
  tab.click(only_met)
  wait(1s)
  expect bars(tab)[4] == "100%"
  tab.type("Short sight", "3")
  expect bars(tab) == []
}

test "the chart's scale is 0 to 100%, even if no bar is that tall" {
  tab = open_tab("/")
  load_example(tab, "Thin ice")
  tab.click(only_met)
  tab.click(css("#short_sighted_vs_loss_averse"))
  wait(2s)
  expect bars(tab).size == 20 and bars(tab).max() == "74%" and not bars(tab).has("100%")
  for at, box in tab.bounding_boxes(css("#limits .bar")) {
    percent = bars(tab)[at].replace("%", "").to_float() else panic("a percentage")
    expect (box.height - 2.0 - 0.56 * percent).abs() < 1.5
  }
}
