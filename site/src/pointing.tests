// The board stays where it is under the pointer, so a brush paints only what's pointed at.
import json
import random
import test_tabs { BoundingBox, BrowserTab, becomes_true, css, open_tab, role, wait }
import ./helpers/designs { largest }
import ./helpers/driving { load_example, move_mouse, only_met, open_design, point_to }
import ./helpers/reading { saved_design, squares_with, unreadable }
import ./rules/examples { Example }
import ./rules/grid { Direction, Square }
import ./rules/samples { crowded_design, square }
import ./views/toolbox { Tool }

with test_tabs

fn board(tab: BrowserTab) -> BoundingBox { tab.bounding_box(css("#maze")) }

// Where the middle of a square is in the window.
fn middle_of(board: BoundingBox, name: Str, columns: Int = 7) -> (F64, F64) {
  side = board.width / F64(columns)
  (board.x + (F64(square(name).x) + 0.5) * side, board.y + (F64(square(name).y) + 0.5) * side)
}

// The board mustn't move, either before the figures are worked out or after.
fn drag_through(tab: BrowserTab, spots: [(F64, F64)]) {
  before = board(tab)
  for at, spot in spots {
    move_mouse(tab, spot)
    if at == 0 { tab.pointer_down() }
    expect board(tab) == before
    wait(100ms)
    expect board(tab) == before
  }

  tab.pointer_up()
  wait(300ms)
  expect board(tab) == before
}

fn shaky_click(tab: BrowserTab, spot: (F64, F64)) {
  drag_through(tab, [spot, (spot.0 + 1.0, spot.1)])
}

fn scroll_to_bottom(tab: BrowserTab) {
  top = board(tab).y
  tab.scroll_by(css("#maze"), 0.0, 5000.0)
  expect board(tab).y < top
}

fn open_in_window(width: Int, height: Int) -> BrowserTab {
  tab = open_tab("/")
  tab.resize(width, height)
  tab
}

type Gesture = shaky_click | two_clicks | level_drag

test "on a laptop that's scrolled to the chart, Wall paints just what's pointed at" {
  set_time_limit(120s)
  (width, height) = each((1366, 650), (1280, 720), (1536, 730))
  gesture = each(Gesture.all)
  tab = open_in_window(width, height)
  load_example(tab, "The orchard")
  tab.click("Wall")
  scroll_to_bottom(tab)
  before = board(tab)
  match gesture {
    :shaky_click => shaky_click(tab, middle_of(before, "a2"))
    :two_clicks => for _ in 0..2 { drag_through(tab, [middle_of(before, "a2")]) }
    :level_drag => drag_through(tab, ["b3", "d3", "f3"].map(name => middle_of(before, name)))
  }

  expect squares_with(tab, ".wall")
    == if gesture == :level_drag {
      "b2 d2 f2 b3 c3 d3 e3 f3 b4 f4 b6 d6 f6"
    } else {
      "a2 b2 d2 f2 b4 f4 b6 d6 f6"
    }

  expect tab.texts(css("#maze [data-square=a1] .reward text")) == ["A", "+4"]
  expect board(tab) == before
}

test "so it does with the switch on" {
  set_time_limit(120s)
  tab = open_in_window(1366, 650)
  for control in [only_met, "Wall"] { tab.click(control) }
  scroll_to_bottom(tab)
  shaky_click(tab, middle_of(board(tab), "c2"))
  expect squares_with(tab, ".wall") == "d1 a2 b2 c2 d2 b4 c4 e4 g4 c5"
}

test "inspecting a wall, and then the start, leaves the board where it was" {
  set_time_limit(120s)
  tab = open_in_window(1366, 650)
  load_example(tab, "The orchard")
  scroll_to_bottom(tab)
  before = board(tab)
  for name in ["b2", "d4"] {
    shaky_click(tab, middle_of(before, name))
    expect tab.is_visible("Square {name}") and board(tab) == before
  }
}

// Each of the page's three layouts is here.
const windows = [(320, 1600), (390, 700), (800, 480), (1089, 560), (1366, 620), (1920, 500)]

test "in any window, however it's scrolled, a stroke changes just its squares and moves nothing" {
  set_time_limit(120s)
  (at, is_crowded) = (each(0..windows.size), each(false, true))
  (width, height) = windows[at]
  var dice = random.new(2 * at + Int(is_crowded))
  var design = if is_crowded { crowded_design(u32(at)) } else { Example.orchard.design() }
  tab = open_design(json.encode(design))
  tab.set_frame_rate(10)
  tab.resize(width, height)
  if is_crowded { tab.click(only_met) }

  for tool in Tool.all {
    tab.click(role(:button, tool.label))

    // This goes as far down as it can, with some of the board still in view.
    tab.scroll_by(css("#maze"), 0.0, 5000.0)
    lowest = board(tab)
    lost = F64(40 + dice.below(200)) - (lowest.y + lowest.height)
    if lost > 0.0 { tab.scroll_by(css(".app"), 0.0, -lost) }

    (box, columns) = (board(tab), design.maze.width)
    in_view = design.maze.squares()
      .filter(square => 0.0 < middle_of(box, square.name(), columns).1 < F64(height))
    var pointed: List<Square> = [in_view[dice.below(in_view.size)]]
    for _ in 0..dice.below(3) {
      next = pointed[pointed.size - 1].toward(Direction.all[dice.below(4)]) else continue
      if in_view.has(next) { pointed.push(next) }
    }

    drag_through(tab, pointed.map(square => middle_of(box, square.name(), columns)))
    if tool.brush is some(brush) {
      is_carried = brush is :reward | :start
      for square in pointed[if is_carried { pointed.size - 1 } else { 0 }..] {
        design.maze.paint(square, brush, 5) catch _ { continue }
      }
    }

    expect saved_design(tab) == design
  }
}

// The inspector is short for a wall, so the page grows after the press, and shrinks on Escape.
test "nor does the board move if she has scrolled further since she pressed" {
  set_time_limit(120s)
  tab = open_in_window(1366, 650)
  load_example(tab, "The orchard")
  drag_through(tab, [middle_of(board(tab), "b4")])
  tab.press("p")
  tab.pointer_down()
  wait(100ms)
  scroll_to_bottom(tab)
  before = board(tab)
  move_mouse(tab, middle_of(before, "b6"))
  tab.press("escape")
  wait(100ms)
  expect tab.is_visible("This is a wall.") and board(tab) == before
}

test "the room that's kept goes when she scrolls up, or changes the screen" {
  set_time_limit(120s)
  tab = open_in_window(1366, 650)
  load_example(tab, "The orchard")
  scroll_to_bottom(tab)
  shaky_click(tab, middle_of(board(tab), "b2"))
  expect spare_room(tab) > 0.0
  if each(false, true) {
    tab.scroll_by(css("#maze"), 0.0, -5000.0)
  } else {
    for key in ["g", "w"] { tab.press(key) }
  }

  expect spare_room(tab) == 0.0
}

fn spare_room(tab: BrowserTab) -> F64 {
  tab.bounding_box(css("#steady")).height - tab.bounding_box(css(".bench")).height
}

test "a click on the Walk screen's board doesn't move it, even as the trial ends" {
  set_time_limit(120s)
  tab = open_in_window(1366, 400)
  for control in ["Walk", "Show predictions"] { tab.click(control) }
  scroll_to_bottom(tab)
  for name in ["d4", "d5", "d4", "d5", "d4"] {
    drag_through(tab, [middle_of(board(tab), name)])
    tab.scroll_by(css("#maze"), 0.0, 5000.0)
  }

  expect tab.is_visible("You're out of moves.")
}

test "the board doesn't move under the brush when the warning of a damaged save goes" {
  tab = open_design("null")
  tab.click("Wall")
  point_to(tab, "a3")
  expect tab.is_visible(unreadable)
  top = board(tab).y
  tab.pointer_down()
  expect becomes_true(2s, () => not tab.is_visible(unreadable))
  expect board(tab).y == top
}

// In a window this narrow, the brush's hint takes more lines than the message does.
test "the board is in the same place while a large maze is being worked out" {
  set_time_limit(120s)
  tab = open_in_window(200, 700)
  tab.store(:local, "design", largest)
  expect tab.is_visible("Working out the predictions…")
  before = board(tab)
  expect becomes_true(10s, () => not tab.is_visible("Working out the predictions…"))
  expect board(tab) == before
}
