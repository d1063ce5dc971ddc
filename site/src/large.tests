import test_tabs { becomes_true, css, open_tab }
import ./helpers/designs { largest }
import ./helpers/reading { chances_shown }

with test_tabs

test "a large maze shows no old predictions while it's being worked out" {
  set_time_limit(120s)
  tab = open_tab("/")
  expect tab.count(css("#maze .arrow")) > 0
  tab.store(:local, "design", largest)
  expect tab.count(css("#maze .ice")) == 72 and tab.count(css("#maze .arrow")) == 0
  expect tab.is_visible("Working out the predictions…")
  expect chances_shown(tab) == ["… … …", "… … …", "… … …"]
    and tab.count(css("#maze .moves-left")) == 0
  expect becomes_true(10s, () => tab.count(css("#maze .arrow")) > 0)
  expect becomes_true(10s, () => not chances_shown(tab).join("").contains("…"))
}

test "an earlier design can't be exported or walked in the meantime" {
  set_time_limit(120s)
  (screen, control) = each(("Export", "Mazes (JSON)"), ("Walk", "Go left"))
  tab = open_tab("/")
  tab.click(screen)
  expect tab.is_visible(control)
  tab.store(:local, "design", largest)
  expect tab.is_visible("Working out the predictions…") and not tab.is_visible(control)
}

test "a large maze's routes can be downloaded" {
  set_time_limit(120s)
  tab = open_tab("/")
  tab.click("Export")
  tab.store(:local, "design", largest)
  expect becomes_true(10s, () => tab.is_visible("Routes (CSV)"))
  tab.click("Routes (CSV)")
  expect becomes_true(10s, () => tab.downloads().size == 1)
  text = tab.downloads()[0].body.utf8_lossy()
  expect text.lines().size == 25 and text.lines()[1].starts_with("original,planner,e5 ")
}
