// The chances of meeting a separating choice, and the trials needed.
import test_tabs { css, open_tab }
import ./helpers/driving { load_example }
import ./helpers/reading { chances_shown }

with test_tabs

test "each pair has its two chances and the trials needed" {
  tab = open_tab("/")
  expect chances_shown(tab) == ["100% 100% 1", "100% 100% 1", "100% 100% 1"]
  load_example(tab, "Thin ice")
  expect chances_shown(tab) == ["100% 63% 4", "100% 100% 1", "50% 0% never"]
  load_example(tab, "The orchard")
  expect chances_shown(tab) == ["50% 62% 5", "0% 0% never", "62% 50% 5"]
  load_example(tab, "Empty floor")
  expect chances_shown(tab) == ["0% 0% never", "0% 0% never", "0% 0% never"]
}

test "the chances follow an edit, and its undoing" {
  tab = open_tab("/")
  load_example(tab, "The toll gate")
  tab.type("Move limit", "13")
  expect chances_shown(tab)[0] == ">99% 4% 71"
  tab.click("Undo")
  expect chances_shown(tab)[0] == "100% 100% 1"
}

test "each chance has its strategy's name and arrowhead" {
  tab = open_tab("/")
  load_example(tab, "Thin ice")
  row = "#chances-short_sighted_vs_loss_averse"
  expect tab.texts(css("{row} .follower:has(.head.short_sighted)")) == ["Short-sighted: 50%"]
  expect tab.texts(css("{row} .follower:has(.head.loss_averse)")) == ["Loss-averse: 0%"]
}

test "Help explains the chances" {
  tab = open_tab("/")
  tab.click("Help")
  expect tab.has_text(css("dialog"), "0% means that she can't meet one")
}
