// The chances of meeting a separating choice, and the trials needed.
import test_tabs { BrowserTab, css, open_tab, wait }
import ./helpers/driving { load_example, only_met }
import ./helpers/reading { chances_shown }

with test_tabs

test "each pair has its two chances and the trials needed" {
  tab = open_tab("/")
  expect chances_shown(tab) == ["100% 100% 1", "100% 100% 1", "100% 100% 1"]
  load_example(tab, "Thin ice")
  expect chances_shown(tab) == ["100% 63% 4", "100% 100% 1", "50% 0% never"]
  load_example(tab, "The orchard")
  expect chances_shown(tab) == ["50% 62% 5", "0% 0% never", "62% 50% 5"]
  load_example(tab, "Empty floor")
  expect chances_shown(tab) == ["0% 0% never", "0% 0% never", "0% 0% never"]
}

test "the chances follow an edit, and its undoing" {
  tab = open_tab("/")
  load_example(tab, "The toll gate")
  tab.type("Move limit", "13")
  expect chances_shown(tab)[0] == ">99% 4% 71"
  tab.click("Undo")
  expect chances_shown(tab)[0] == "100% 100% 1"
}

test "each chance has its strategy's name and arrowhead" {
  tab = open_tab("/")
  load_example(tab, "Thin ice")
  row = "#chances-short_sighted_vs_loss_averse"
  expect tab.texts(css("{row} .follower:has(.head.short_sighted)")) == ["Short-sighted: 50%"]
  expect tab.texts(css("{row} .follower:has(.head.loss_averse)")) == ["Loss-averse: 0%"]
}

test "Help explains the chances" {
  tab = open_tab("/")
  tab.click("Help")
  expect tab.has_text(css("dialog"), "0% means that she can't meet one")
}

fn bars(tab: BrowserTab) -> List<Text> { tab.texts(css("#limits .count")) }

test "with the switch on, the chart gives a pair's lower chance for each limit" {
  tab = open_tab("/")
  load_example(tab, "The toll gate")
  tab.click(only_met)
  wait(1s)
  expect tab.is_visible("Full planner vs Short-sighted: lower chance, by move limit")
  expect bars(tab)[..12].join(" ") == "0% 0% 0% 0% 0% 0% 100% 100% 98% 98% 2% 2%"
  expect bars(tab)[19] == "8%"
  expect tab.attribute("Limit of 6", "data-tip") == "0% with 6 moves. Trials needed: never"
  expect tab.attribute("Limit of 11", "data-tip") == "2% with 11 moves. Trials needed: over 99"
  tab.click("Limit of 13")
  expect tab.value("Move limit") == "13" and chances_shown(tab)[0] == ">99% 4% 71"
  tab.click(css("#planner_vs_loss_averse"))
  wait(1s)
  expect tab.is_visible("Full planner vs Loss-averse: lower chance, by move limit")
  expect tab.attribute("Limit of 13", "data-tip") == "99% with 13 moves. Trials needed: 1"
}

test "the chart never keeps the bars of another design, pair or kind" {
  tab = open_tab("/")
  for control in [css("[role=switch]"), css("#planner_vs_loss_averse"), css("[role=switch]")] {
    wait(1s)
    expect bars(tab).size == 20
    tab.click(control)
    expect bars(tab) == []
  }

  wait(1s)
  expect tab.is_visible("Highlighted squares, by move limit") and bars(tab)[4] == "2"
  tab.click(only_met)
  wait(1s)
  expect bars(tab)[4] == "100%"
  tab.type("Short sight", "3")
  expect bars(tab) == []
}

test "the chart's scale is 0 to 100%, even if no bar is that tall" {
  tab = open_tab("/")
  load_example(tab, "Thin ice")
  tab.click(only_met)
  tab.click(css("#short_sighted_vs_loss_averse"))
  wait(2s)
  expect bars(tab).size == 20 and bars(tab).max() == "74%" and not bars(tab).has("100%")
  for at, box in tab.bounding_boxes(css("#limits .bar")) {
    percent = bars(tab)[at].replace("%", "").to_float() else panic("a percentage")
    expect (box.height - 2.0 - 0.56 * percent).abs() < 1.5
  }
}
