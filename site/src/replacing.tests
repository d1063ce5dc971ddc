// An example or a file takes the place of her own work only if she agrees.
import json
import test_tabs { BrowserTab, css, open_tab }
import ./helpers/designs { ring_design, ring_file }
import ./helpers/driving { load_example, open_file }
import ./helpers/reading { arrows_on, saved_design, squares_with }
import ./rules/design { Design }
import ./rules/examples { Example }

with test_tabs

fn is_asking(tab: BrowserTab) -> Bool { tab.is_visible("Replace") and tab.is_visible("Keep mine") }

fn rewards_and_limit(tab: BrowserTab) -> Text {
  "{squares_with(tab, ".reward")} in {tab.value("Move limit")}"
}

test "an example replaces the design until that's undone" {
  tab = open_tab("/")
  load_example(tab, "The orchard")
  expect squares_with(tab, ".highlight.direct") == "c3 d5 e5"
  expect squares_with(tab, ".highlight.detour") == "b1 c1 a3 b3 d4 a5 b5 g5 a6 c6 g6 b7 c7"
  expect arrows_on(tab, "d4") == ["↑→", "↓←", "↑→"]
  tab.click("Undo")
  expect squares_with(tab, ".highlight") == "d3 f3"
}

test "she's asked only when there's something to lose, and what she keeps outlasts a reload" {
  tab = open_tab("/")
  load_example(tab, "The toll gate")
  expect not is_asking(tab) and rewards_and_limit(tab) == "f1 c3 f5 in 7"
  for _ in 0..2 {
    open_file(tab, ring_file)
    expect not is_asking(tab) and rewards_and_limit(tab) == "a1 c1 in 6"
  }

  load_example(tab, "Thin ice")
  expect is_asking(tab)
  tab.click("Keep mine")
  tab.reload()
  expect rewards_and_limit(tab) == "a1 c1 in 6"
}

test "a changed setting is her work too, and replacing it can be undone" {
  tab = open_tab("/")
  tab.type("Move limit", "6")
  open_file(tab, ring_file)
  expect is_asking(tab)
  tab.press("escape")
  expect rewards_and_limit(tab) == "a1 g2 d5 in 6" and not tab.screen().contains("Opened")

  open_file(tab, ring_file)
  tab.click("Replace")
  expect rewards_and_limit(tab) == "a1 c1 in 6" and tab.is_visible("Opened maze.json.")
  tab.click("Undo")
  expect rewards_and_limit(tab) == "a1 g2 d5 in 6"
}

// How the design on the page came to be. Only some of these leave anything of her own.
table Past     | is_her_own: Bool {
  untouched    | false
  example      | false
  changed_back | false
  painted      | true
  slip         | true
  lookahead    | true
  loss_weight  | true
  half_undone  | true
  reloaded     | true
  other_tab    | true
}

fn live_through(tab: BrowserTab, past: Past) {
  match past {
    :untouched => {}
    :example => load_example(tab, "Empty floor")
    :changed_back => for limit in ["6", "5"] { tab.click("Limit of {limit}") }
    :painted => for key in ["w", "left", "enter"] { tab.press_in(css("#maze"), key) }
    :slip => tab.type("Chance of slipping", "5")
    :lookahead => tab.type("Short sight", "3")
    :loss_weight => tab.type("Weight of a loss", "10")
    :half_undone => {
      for limit in ["3", "4"] { tab.click("Limit of {limit}") }
      tab.click("Undo")
    }
    :reloaded => {
      tab.click("Limit of 4")
      tab.reload()
    }
    :other_tab =>
      tab.store(:local, "design", json.encode(Design { ..saved_design(tab), move_limit: 4 }))
  }
}

// Each design that Redo and then Undo lead to.
fn history(tab: BrowserTab) -> List<Design> {
  var designs: List<Design> = [saved_design(tab)]
  for button in ["Redo", "Undo"] {
    while not tab.is_disabled(button) {
      tab.click(button)
      designs.push(saved_design(tab))
    }
  }

  designs
}

type Incoming = example | file | file_of_the_same
type Answer = replace | keep_mine | escape

fn bring_in(tab: BrowserTab, incoming: Incoming) -> Design {
  mine = saved_design(tab)
  match incoming {
    :example => {
      load_example(tab, "Three roads")
      Example.three_roads.design()
    }
    :file => {
      open_file(tab, ring_file)
      json.decode<Design>(ring_design)
    }
    :file_of_the_same => {
      open_file(tab, json.fill(`{"design": ?}`, mine))
      mine
    }
  }
}

test "whatever her work is and whatever comes in, it's replaced only if she agrees" {
  set_time_limit(120s)
  (past, incoming) = (each(Past.all), each(Incoming.all))
  tab = open_tab("/")
  live_through(tab, past)
  mine = saved_design(tab)
  offered = bring_in(tab, incoming)
  expect is_asking(tab) == (past.is_her_own and offered != mine)

  if is_asking(tab) {
    expect saved_design(tab) == mine
    answer = each(Answer.all)
    match answer {
      :replace => tab.click("Replace")
      :keep_mine => tab.click("Keep mine")
      :escape => tab.press("escape")
    }

    expect not is_asking(tab)
    if answer != :replace {
      expect not tab.screen().contains("Opened")
      undisturbed = open_tab("/", browser: "never asked")
      live_through(undisturbed, past)
      expect history(tab) == history(undisturbed)
      return
    }
  }

  expect saved_design(tab) == offered
  expect tab.is_visible("Opened maze.json.") == (incoming != :example)
  if offered != mine { tab.click("Undo") }
  expect saved_design(tab) == mine
}

test "no shortcut acts behind the question" {
  tab = open_tab("/")
  tab.click("Limit of 4")
  load_example(tab, "Thin ice")
  for key in ["ctrl+z", "g", "w"] { tab.press(key) }
  tab.click("Keep mine")
  expect rewards_and_limit(tab) == "a1 g2 d5 in 4"
}
