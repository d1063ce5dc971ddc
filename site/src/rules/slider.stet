// The design's numbers that have a slider.
import ./design { Design, as_factor, max_lookahead, max_weight, min_lookahead, min_weight }
import ./grid { max_side, min_side }
import ./trial { max_moves, max_slip, min_moves, min_slip }

pub table Slider | label: Str           | least: Int    | most: Int {
  move_limit     | "Move limit"         | min_moves     | max_moves
  slip           | "Chance of slipping" | min_slip      | max_slip
  width          | "Width"              | min_side      | max_side
  height         | "Height"             | min_side      | max_side
  lookahead      | "Short sight"        | min_lookahead | max_lookahead
  loss_weight    | "Weight of a loss"   | min_weight    | max_weight
}

pub fn Slider.value_in(self, design: Design) -> Int {
  match self {
    :move_limit => design.move_limit
    :slip => design.slip
    :width => design.maze.width
    :height => design.maze.height
    :lookahead => design.lookahead
    :loss_weight => design.loss_weight
  }
}

pub fn Slider.set_in(self, edit design: Design, value: Int) {
  match self {
    :move_limit => design.move_limit = value
    :slip => design.slip = value
    :width => design.maze = design.maze.resized(value, design.maze.height)
    :height => design.maze = design.maze.resized(design.maze.width, value)
    :lookahead => design.lookahead = value
    :loss_weight => design.loss_weight = value
  }
}

pub fn Slider.describe(self, value: Int) -> Text {
  match self {
    :move_limit | :lookahead => value.with_noun("move", "moves")
    :slip => "{value * 10}%"
    :width | :height => "{value}"
    :loss_weight => "×{as_factor(value)}"
  }
}
