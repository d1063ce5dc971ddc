// What's saved when a change is cut short, and what happens when what's saved can't be read.
import test_tabs { BrowserTab, css, open_tab, wait }
import ./helpers/designs { ring_design }
import ./helpers/driving { hold_at_most, load_example, open_design, paint }
import ./helpers/reading { squares_with, unreadable }

with test_tabs

data Shown { sliders: List<Text>, ice: Text }

fn shown(tab: BrowserTab) -> Shown {
  Shown { sliders: tab.texts(css(".slider b")), ice: squares_with(tab, ".ice") }
}

type Hold = number | size | brush
type Ending = lifted | interrupted | screen_changed | still_held
type Next = reload | stroke | slider | example

fn hold(tab: BrowserTab, what: Hold) {
  match what {
    :number => hold_at_most(tab, "Move limit")
    :size => hold_at_most(tab, "Height")
    :brush => {
      tab.click("Slippery")
      tab.finger_down(css("#maze"), 50.0, 250.0)
    }
  }
}

fn end_hold(tab: BrowserTab, ending: Ending) {
  match ending {
    :lifted => tab.finger_up()
    :interrupted => tab.cancel_touch()
    :screen_changed => {
      for key in ["g", "e", "g", "d"] { tab.press(key) }
      tab.finger_up()
    }
    :still_held => {}
  }
}

test "however a drag ends, what it left on the screen is kept, and is one step to undo" {
  set_time_limit(120s)
  (what, ending, next) = (each(Hold.all), each(Ending.all), each(Next.all))
  tab = open_tab("/")
  first = shown(tab)
  hold(tab, what)
  end_hold(tab, ending)
  dragged = shown(tab)
  is_abandoned = what == :brush and ending == :interrupted
  expect (dragged == first) == is_abandoned

  var expected = copy dragged
  match next {
    :reload => tab.reload()
    :stroke => {
      paint(tab, "Erase", ["f1"])
      expected.ice = dragged.ice.replace("f1 ", "")
    }
    :slider => {
      tab.type("Chance of slipping", "1")
      expected.sliders[1] = "10%"
    }
    :example => {
      load_example(tab, "Empty floor")
      if not is_abandoned { tab.click("Replace") }
      expected = Shown { sliders: ["6 moves"] + first.sliders[1..], ice: "" }
    }
  }

  expect shown(tab) == expected
  if next == :reload { return }
  tab.click("Undo")
  expect shown(tab) == dragged
  if not is_abandoned { tab.click("Undo") }
  expect shown(tab) == first and tab.is_disabled("Undo")
}

test "she's told when the saved design couldn't be read, and not on a first visit" {
  tab = open_tab("/")
  expect not tab.is_visible(unreadable)
  tab.store(:local, "design", ring_design.replace(`"move_limit":6`, `"move_limit":25`))
  tab.reload()
  expect squares_with(tab, ".reward") == "a1 g2 d5" and tab.value("Move limit") == "5"
  expect tab.is_visible(unreadable)
}

test "however the saved design is damaged, she's told until a new one is saved" {
  set_time_limit(120s)
  damaged = each<Text>(
    "",
    "null",
    "\{}",
    ring_design[..40],
    ring_design.replace("S", "."),
    ring_design.replace(`"lookahead":2`, `"lookahead":"2"`),
  )
  (is_reloaded, screen) = each((true, "Design"), (false, "Export"))
  tab = open_design(ring_design)
  tab.click(screen)
  expect not tab.is_visible(unreadable)

  tab.store(:local, "design", damaged)
  if is_reloaded { tab.reload() }
  wait(1m)
  expect tab.is_visible(unreadable) and tab.stored(:local, "design") == damaged

  for control in ["Design", "Limit of 4"] { tab.click(control) }
  expect not tab.is_visible(unreadable)
  tab.reload()
  expect not tab.is_visible(unreadable)
}
