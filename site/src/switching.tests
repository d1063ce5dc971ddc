// The switch, "Only what strategies meet".
import test_tabs { BrowserTab, becomes_true, css, open_tab, role, wait }
import ./helpers/driving { load_example, only_met, open_design, paint }
import ./helpers/reading { arrows_on, chances_shown, moves_shown, squares_with }
import ./rules/examples { Example }

with test_tabs

fn counts(tab: BrowserTab) -> Text { tab.texts(css("#disagreements b")).join(" ") }

test "a square counts for a pair only if one of its own followers gets there" {
  tab = open_tab("/")
  expect counts(tab) == "1 2 2" and arrows_on(tab, "a3") != ["", "", ""]
  tab.click(only_met)
  expect counts(tab) == "1 2 1" and moves_shown(tab) == "d3:5 f3:3"
  expect arrows_on(tab, "a3") == ["", "", ""] and squares_with(tab, ".out-of-reach") == "b5"
  tab.click(css("#short_sighted_vs_loss_averse"))
  expect squares_with(tab, ".highlight") == "d3" and arrows_on(tab, "f3") == ["→", "→", "↑"]
}

test "the switch doesn't change the chances" {
  tab = open_tab("/")
  load_example(tab, "Thin ice")
  tab.click(only_met)
  expect chances_shown(tab) == ["100% 63% 4", "100% 100% 1", "50% 0% never"]
}

test "the orchard loses three gold squares, and its start shows the opening move" {
  tab = open_tab("/")
  load_example(tab, "The orchard")
  expect squares_with(tab, ".highlight") == "b1 c1 a3 b3 c3 d4 a5 b5 d5 e5 g5 a6 c6 g6 b7 c7"
  tab.click(only_met)
  expect squares_with(tab, ".highlight") == "b1 c1 a3 b3 a5 b5 d5 e5 g5 a6 g6 b7 c7"
  expect tab.is_visible("13 squares separate strategies")
  expect tab.value("Situation") == "12 moves left, nothing collected"
  arrows = arrows_on(tab, "d4")
  tab.click("Walk")
  tab.click("Show predictions")
  expect arrows_on(tab, "d4") == arrows
}

test "a square that no follower meets loses its gold and its star, but is still explained" {
  tab = open_design(`{"move_limit":4,"maze":["# . #",". B+3 A+8",". ~ S"]}`)
  paint(tab, "Inspect", ["b3"])
  expect moves_shown(tab) == "b3:3" and tab.has_text(css("#inspector"), "★ 3 moves left")
  expect chances_shown(tab) == ["0% 0% never", "0% 0% never", "0% 0% never"]
  (situations, worths) = (tab.count(css("#inspector option")), tab.texts(css(".worth")))
  tab.click(only_met)
  expect squares_with(tab, ".highlight") == "" and counts(tab) == "0 0 0"
  expect squares_with(tab, ".arrow") == "c2 c3" and squares_with(tab, ".depends") == ""
  expect tab.value("Situation") == "3 moves left, nothing collected"
  expect tab.count(css("#inspector option")) == situations and tab.texts(css(".worth")) == worths
  expect not tab.has_text(css("#inspector"), "★")
}

test "any chance above zero will do" {
  tab = open_design(`{"move_limit":9,"maze":["~ A+9 ~ B+3","~ . # ~","S # . #"]}`)
  if each(false, true) { tab.click(only_met) }
  expect chances_shown(tab)[0] == "<1% <1% over 99"
  expect moves_shown(tab) == "a2:3" and squares_with(tab, ".highlight.detour") == "a2"
  expect tab.count(css("#maze [data-square=a2] .depends")) == 1
}

test "a gold square shows the earliest situation that counts, and is dashed by all play" {
  tab = open_design(`{"move_limit":7,"maze":["# # .","-7 ~ S","~ A+7 #"]}`)
  expect chances_shown(tab)[1] == "76% 76% 3"
  expect moves_shown(tab).contains("a2:5") and squares_with(tab, ".direct").contains("a2")
  tab.click(only_met)
  expect moves_shown(tab).contains("a2:3") and squares_with(tab, ".detour").contains("a2")
}

// The Walk screen after a move that no follower makes, and then the previews and the files.
fn other_screens(tab: BrowserTab) -> List<Text> {
  tab.click("Walk")
  tab.click("Show predictions")
  for move in ["up", "down", "up", "left"] { tab.click("Go {move}") }
  var seen: List<Text> = [tab.screen(), squares_with(tab, ".highlight")] + arrows_on(tab, "c3")
  tab.click("Export")
  expect tab.count(css("#original .highlight")) == 16 and tab.count(css(".highlight")) == 8 * 16
  seen.push(tab.screen())
  for label in ["Mazes (JSON)", "Predictions (CSV)"] { tab.click(label) }
  wait(2s)
  expect tab.downloads().size == 2
  seen + tab.downloads().map(file => file.body.utf8_lossy())
}

test "the switch isn't part of the design, changes no other screen, and lasts until a reload" {
  set_time_limit(120s)
  (tab, plain) = (open_tab("/"), open_tab("/", browser: "colleague"))
  expect not tab.is_checked(role(:switch))
  tab.click(only_met)
  expect tab.is_disabled("Undo") and tab.stored(:local, "design") is none
  load_example(tab, "The orchard")
  load_example(plain, "The orchard")
  expect other_screens(tab) == other_screens(plain)
  tab.click("Design")
  expect tab.is_checked(role(:switch)) and tab.count(css("#maze .highlight")) == 13
  tab.reload()
  expect not tab.is_checked(role(:switch)) and tab.count(css("#maze .highlight")) == 16
}

test "the board, the switch and the chances are all in view at 1280 by 800" {
  tab = open_tab("/")
  tab.resize(1280, 800)
  tab.type("Height", each("3", "5", "9"))
  tab.type("Width", each("3", "9"))
  expect_in_view(tab, "#maze, [role=switch], .chance, .trials", 11)
}

test "so are each example's table and all of its chart" {
  set_time_limit(120s)
  example = each(Example.all)
  tab = open_tab("/")
  tab.resize(1280, 800)
  load_example(tab, example.title)

  // The chart is seen with the switch off, then on, and then under its longest title.
  for control in ["Inspect", only_met, css("#short_sighted_vs_loss_averse")] {
    tab.click(control)
    expect becomes_true(5s, () => tab.count(css("#limits .count")) == 20)
    expect_in_view(tab, "h1, #maze, [role=switch], .chance, .trials, #inspector", 13)
    if example != :blank { expect_in_view(tab, "#inspector table", 1) }  // It has no predictions.
    expect_in_view(tab, "#limits, #limits :is(h2, .count, .bar, .tick)", 62)
  }
}

fn expect_in_view(tab: BrowserTab, selector: Str, count: Int) {
  boxes = tab.bounding_boxes(css(selector))
  expect boxes.size == count
  expect boxes.all(
    box => box.x >= 0.0
      and box.y >= 0.0
      and box.x + box.width <= 1280.0
      and box.y + box.height <= 800.0
  )
}
