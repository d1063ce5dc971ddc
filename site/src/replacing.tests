// An example or a file takes the place of her own work only if she agrees.
import test_tabs { BrowserTab, open_tab }
import ./reading { load_example, open_file, ring_file, squares_with }

with test_tabs

fn is_asking(tab: BrowserTab) -> Bool { tab.is_visible("Replace") and tab.is_visible("Keep mine") }

fn rewards_and_limit(tab: BrowserTab) -> Text {
  "{squares_with(tab, ".reward")} in {tab.value("Move limit")}"
}

test "she's asked only when there's something to lose, and what she keeps outlasts a reload" {
  tab = open_tab("/")
  load_example(tab, "The toll gate")
  expect not is_asking(tab) and rewards_and_limit(tab) == "f1 c3 f5 in 7"
  for _ in 0..2 {
    open_file(tab, ring_file)
    expect not is_asking(tab) and rewards_and_limit(tab) == "a1 c1 in 6"
  }

  load_example(tab, "Thin ice")
  expect is_asking(tab)
  tab.click("Keep mine")
  tab.reload()
  expect rewards_and_limit(tab) == "a1 c1 in 6"
}

test "a changed setting is her work too, and replacing it can be undone" {
  tab = open_tab("/")
  tab.type("Move limit", "6")
  open_file(tab, ring_file)
  expect is_asking(tab)
  tab.press("escape")
  expect rewards_and_limit(tab) == "a1 g2 d5 in 6" and not tab.screen().contains("Opened")

  open_file(tab, ring_file)
  tab.click("Replace")
  expect rewards_and_limit(tab) == "a1 c1 in 6" and tab.is_visible("Opened maze.json.")
  tab.click("Undo")
  expect rewards_and_limit(tab) == "a1 g2 d5 in 6"
}
