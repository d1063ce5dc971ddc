// The board stays where it is under the pointer, so a brush paints only what's pointed at.
import test_tabs { BoundingBox, BrowserTab, css, open_tab, role, wait }
import ./reading { load_example, only_met, squares_with }

with test_tabs

fn board(tab: BrowserTab) -> BoundingBox { tab.bounding_box(css("#maze")) }

// Where the middle of a square is in the window, for a maze that's seven squares wide.
fn middle_of(board: BoundingBox, name: Str) -> (F64, F64) {
  side = board.width / 7.0
  (board.x + (F64(name[0] - 'a') + 0.5) * side, board.y + (F64(name[1] - '1') + 0.5) * side)
}

// Unlike `point_to`, this doesn't follow the board if it moves.
fn move_mouse(tab: BrowserTab, spot: (F64, F64)) {
  app = tab.bounding_box(css(".app"))
  tab.point_at(css(".app"), spot.0 - app.x, spot.1 - app.y)
}

// There's time for the figures to be worked out at each spot.
fn drag_through(tab: BrowserTab, spots: [(F64, F64)]) {
  for at, spot in spots {
    move_mouse(tab, spot)
    if at == 0 { tab.pointer_down() }
    wait(100ms)
  }

  tab.pointer_up()
  wait(100ms)
}

fn shaky_click(tab: BrowserTab, spot: (F64, F64)) {
  drag_through(tab, [spot, (spot.0 + 1.0, spot.1)])
}

fn scroll_to_bottom(tab: BrowserTab) {
  top = board(tab).y
  tab.scroll_by(css("#maze"), 0.0, 5000.0)
  expect board(tab).y < top
}

fn open_in_window(width: Int, height: Int, controls: [Str]) -> BrowserTab {
  tab = open_tab("/")
  tab.resize(width, height)
  for control in controls {
    if control == "The orchard" { load_example(tab, control) } else { tab.click(control) }
  }

  tab
}

type Gesture = shaky_click | two_clicks | level_drag

test "on a laptop that's scrolled to the chart, Wall paints just what's pointed at" {
  set_time_limit(120s)
  (width, height) = each((1366, 650), (1280, 720), (1536, 730))
  gesture = each(Gesture.all)
  tab = open_in_window(width, height, ["The orchard", "Wall"])
  scroll_to_bottom(tab)
  before = board(tab)
  match gesture {
    :shaky_click => shaky_click(tab, middle_of(before, "a2"))
    :two_clicks => for _ in 0..2 { drag_through(tab, [middle_of(before, "a2")]) }
    :level_drag => drag_through(tab, ["b3", "d3", "f3"].map(name => middle_of(before, name)))
  }

  expect squares_with(tab, ".wall")
    == if gesture == :level_drag {
      "b2 d2 f2 b3 c3 d3 e3 f3 b4 f4 b6 d6 f6"
    } else {
      "a2 b2 d2 f2 b4 f4 b6 d6 f6"
    }

  expect tab.texts(css("#maze [data-square=a1] .reward text")) == ["A", "+4"]
  expect board(tab) == before
}

test "so it does with the switch on" {
  tab = open_in_window(1366, 650, [only_met, "Wall"])
  scroll_to_bottom(tab)
  shaky_click(tab, middle_of(board(tab), "c2"))
  expect squares_with(tab, ".wall") == "d1 a2 b2 c2 d2 b4 c4 e4 g4 c5"
}

test "inspecting a wall, and then the start, leaves the board where it was" {
  tab = open_in_window(1366, 650, ["The orchard"])
  scroll_to_bottom(tab)
  before = board(tab)
  for name in ["b2", "d4"] {
    shaky_click(tab, middle_of(before, name))
    expect tab.is_visible("Square {name}") and board(tab) == before
  }
}
