// The sliders: what they set, how a drag works, and that key presses act as one drag.
import json
import random
import test_tabs { BrowserTab, css, open_tab }
import ./helpers/driving { drop_slider, grab_slider, hold_at_most, paint }
import ./helpers/reading { arrows_on, saved_design, squares_with }
import ./rules/design { Design }
import ./rules/examples { Example }

with test_tabs

test "the sliders say what they're set to" {
  tab = open_tab("/")
  expect tab.texts(css(".slider b")) == ["5 moves", "40%", "7", "5", "2 moves", "×2.25"]
}

test "each number changes the predictions that it should" {
  (slider, value, arrows) = each(
    ("Move limit", "2", ["↓", "↓", "↓"]),
    ("Chance of slipping", "0", ["→", "↓", "→"]),
    ("Short sight", "5", ["→", "→", "←"]),
    ("Weight of a loss", "4", ["→", "↓", "→"]),
  )
  tab = open_tab("/")
  tab.type(slider, value)
  expect arrows_on(tab, "d3").join(" ") == arrows.join(" ")
  tab.reload()
  expect tab.value(slider) == value
}

test "the cards give the sight and the weight of a loss, and the averages that go with them" {
  tab = open_tab("/")
  tab.type("Short sight", "1")
  tab.type("Weight of a loss", "10")
  expect tab.texts(css(".cards .short_sighted > p"))
    == ["Looks no more than 1 move ahead.", "2.17 on average"]
  expect tab.texts(css(".cards .loss_averse > p"))
    == ["Plans to the end, with losses felt ×2.5.", "5.00 on average"]
}

test "every slider goes to both of its ends" {
  tab = open_tab("/")
  sliders = [
    "Move limit", "Chance of slipping", "Width", "Height", "Short sight", "Weight of a loss",
  ]
  for slider in sliders { tab.type(slider, tab.attribute(slider, "min") else "") }
  expect tab.texts(css(".slider b")) == ["1 move", "0%", "3", "3", "1 move", "×1"]
  for slider in sliders { tab.type(slider, tab.attribute(slider, "max") else "") }
  expect tab.texts(css(".slider b")) == ["20 moves", "80%", "9", "9", "6 moves", "×5"]
}

test "cutting off the start moves it, and Undo brings everything back" {
  tab = open_tab("/")
  tab.type("Width", "3")
  expect squares_with(tab, ".start") == "c3" and squares_with(tab, ".reward") == "a1"
  tab.click("Undo")
  expect squares_with(tab, ".start") == "d3" and squares_with(tab, ".reward") == "a1 g2 d5"
}

test "squares that are cut off come back while the slider is held" {
  tab = open_tab("/")
  grab_slider(tab, "Width", 0.02)
  expect squares_with(tab, ".reward") == "a1"
  drop_slider(tab, "Width", 0.98)
  expect tab.value("Width") == "9" and squares_with(tab, ".reward") == "a1 g2 d5"
  tab.click("Undo")
  expect tab.value("Width") == "7" and tab.is_disabled("Undo")
}

test "a slider's value is saved even if the touch is interrupted" {
  tab = open_tab("/")
  hold_at_most(tab, "Move limit")
  tab.cancel_touch()
  expect tab.value("Move limit") == "20"
  tab.reload()
  expect tab.value("Move limit") == "20"
}

test "painting doesn't take back a slider that was held when the screen changed" {
  tab = open_tab("/")
  grab_slider(tab, "Move limit", 0.98)
  for key in ["g", "e"] { tab.press(key) }
  tab.pointer_up()
  tab.click("Design")
  expect tab.value("Move limit") == "20"
  paint(tab, "Erase", ["f1"])
  expect tab.value("Move limit") == "20" and squares_with(tab, ".ice") == "f2 f3"
}

// The rest is about the keys.

const three_roads = Example.three_roads.design()

fn press_keys(tab: BrowserTab, slider: Str, keys: Str) {
  tab.focus(slider)
  for key in keys.words() { tab.press(key) }
}

test "squares that the arrow keys cut off come back, and so does the start" {
  tab = open_tab("/")
  press_keys(tab, "Width", "left left left left")
  expect tab.value("Width") == "3" and squares_with(tab, ".start") == "c3"
  press_keys(tab, "Width", "right right right right")
  expect squares_with(tab, ".start") == "d3" and squares_with(tab, ".reward") == "a1 g2 d5"
  expect saved_design(tab) == three_roads and tab.is_disabled("Undo")
  press_keys(tab, "Height", "left left right right")
  expect saved_design(tab) == three_roads and tab.is_disabled("Undo")
}

test "the presses are one step to undo, and each is saved at once" {
  tab = open_tab("/")
  press_keys(tab, "Width", "left left")
  if each(false, true) {
    tab.click("Undo")
    expect saved_design(tab) == three_roads and tab.is_disabled("Undo")
  } else {
    tab.reload()
    expect tab.value("Width") == "5"
  }
}

test "they end when the slider loses the focus" {
  tab = open_tab("/")
  press_keys(tab, "Width", "left")
  tab.focus("Height")
  press_keys(tab, "Width", "right")
  expect tab.value("Width") == "7" and squares_with(tab, ".reward") == "a1 d5"
  tab.click("Undo")
  expect squares_with(tab, ".reward") == "a1 d5"
  tab.click("Undo")
  expect squares_with(tab, ".reward") == "a1 g2 d5"
}

test "a bar of the chart ends them, and is a step of its own unless it changes nothing" {
  tab = open_tab("/")
  press_keys(tab, "Move limit", "right right")
  for limit in [10, 10, 12] { tab.click("Limit of {limit}") }
  for limit in ["10", "7", "5"] {
    tab.click("Undo")
    expect tab.value("Move limit") == limit
  }

  expect tab.is_disabled("Undo")
}

table Slider  | label: Str           | least: Int | most: Int {
  width       | "Width"              | 3          | 9
  height      | "Height"             | 3          | 9
  move_limit  | "Move limit"         | 1          | 20
  slip        | "Chance of slipping" | 0          | 8
  lookahead   | "Short sight"        | 1          | 6
  loss_weight | "Weight of a loss"   | 4          | 20
}

// What the page should have. `before_keys` is the design that the run of keys began with.
data Model {
  design: Design = three_roads,
  before_keys: Design = three_roads,
  past: List<Design> = [],
  future: List<Design> = [],
}

fn Model.end_keys(edit self) {
  if @design != @before_keys {
    @past.push(@before_keys)
    @future.clear()
  }

  @before_keys = @design
}

fn Model.can_undo(self) -> Bool { @design != @before_keys or not @past.is_empty() }

fn Model.can_redo(self) -> Bool { @design == @before_keys and not @future.is_empty() }

fn Model.press(edit self, slider: Slider, key: Str) {
  now = @design
  var numbers = [
    now.maze.width,
    now.maze.height,
    now.move_limit,
    now.slip,
    now.lookahead,
    now.loss_weight,
  ].map(number => Int(number))
  numbers[Int(slider)] = match key {
    "home" => slider.least
    "end" => slider.most
    "left" | "down" => max(numbers[Int(slider)] - 1, slider.least)
    else => min(numbers[Int(slider)] + 1, slider.most)
  }

  @design = Design {
    maze: @before_keys.maze.resized(numbers[0], numbers[1]),
    move_limit: numbers[2],
    slip: numbers[3],
    lookahead: numbers[4],
    loss_weight: numbers[5],
  }
}

type Interruption = other_slider | other_screen | brush | undo | redo | other_tab

fn interrupt(tab: BrowserTab, edit model: Model, interruption: Interruption) {
  match interruption {
    :other_slider => {
      tab.press("tab")
      model.end_keys()
    }
    :other_screen => {
      for key in ["g", "e", "g", "d"] { tab.press(key) }
      model.end_keys()
    }
    :brush => tab.press("w")
    :undo => {
      tab.press("ctrl+z")
      if not model.can_undo() { return }
      model.end_keys()
      model.future.push(model.design)
      model.design = model.past.pop() else panic("there's a step to undo")
      model.before_keys = model.design
    }
    :redo => {
      tab.press("ctrl+shift+z")
      if not model.can_redo() { return }
      model.past.push(model.design)
      model.design = model.future.pop() else panic("there's a step to redo")
      model.before_keys = model.design
    }
    :other_tab => {
      design = Design { ..three_roads, slip: (model.design.slip + 1) % 9 }
      tab.store(:local, "design", json.encode(design))
      model = Model { design, before_keys: design }
    }
  }
}

test "whatever comes between the keys, the design and its history are those of one drag for each run" {
  set_time_limit(120s)
  (slider, seed) = (each(Slider.all), each(0..2))
  var dice = random.new(2 * Int(slider) + seed), model = Model {}
  var interruptions = Interruption.all[..] + Interruption.all
  dice.shuffle(edit interruptions)
  keys = ["left", "left", "down", "right", "right", "up", "home", "end"]
  tab = open_tab("/")
  for interruption in interruptions {
    for _ in 0..=dice.below(3) {
      key = keys[dice.below(keys.size)]
      press_keys(tab, slider.label, key)
      model.press(slider, key)
      expect_shown(tab, model)
    }

    interrupt(tab, edit model, interruption)
    expect_shown(tab, model)
  }
}

fn expect_shown(tab: BrowserTab, model: Model) {
  expect saved_design(tab) == model.design
  expect tab.is_enabled("Undo") == model.can_undo() and tab.is_enabled("Redo") == model.can_redo()
}

test "a drag that follows the keys is a step of its own, and so are the keys that follow it" {
  tab = open_tab("/")
  press_keys(tab, "Width", "left")
  grab_slider(tab, "Width", 0.98)
  tab.pointer_up()
  expect tab.value("Width") == "9" and squares_with(tab, ".reward") == "a1 d5"
  press_keys(tab, "Width", "left left")
  for width in ["9", "6", "7"] {
    tab.click("Undo")
    expect tab.value("Width") == width
  }

  expect saved_design(tab) == three_roads and tab.is_disabled("Undo")
}

test "a click on the slider that changes nothing doesn't end the keys' run" {
  tab = open_tab("/")
  press_keys(tab, "Width", "left")
  grab_slider(tab, "Width", 0.5)
  tab.pointer_up()
  press_keys(tab, "Width", "right")
  expect saved_design(tab) == three_roads and tab.is_disabled("Undo")
}

test "a key that doesn't move the slider doesn't split a drag" {
  tab = open_tab("/")
  grab_slider(tab, "Width", 0.02)
  tab.press(each("shift", "ctrl+shift+z"))
  drop_slider(tab, "Width", 0.65)
  expect saved_design(tab) == three_roads and tab.is_disabled("Undo")
}
