// Reads the design in a JSON file, or says what to correct.
import json { Json }
import ./design { Design, Lookahead, Weight, max_lookahead, max_weight, min_lookahead, min_weight }
import ./maze { Maze }
import ./trial { MoveLimit, Slip, max_moves, max_slip, min_moves, min_slip }

// Unlike a Design, this has no defaults, so a setting that's left out can't be guessed.
data Stated {
  maze: Maze,
  move_limit: MoveLimit,
  slip_tenths: Slip,
  lookahead: Lookahead,
  loss_weight_quarters: Weight,
}

data Reopened is Json { design: Stated }

// Each is named as a file spells it.
pub table Setting      | least: Int    | most: Int {
  move_limit           | min_moves     | max_moves
  slip_tenths          | min_slip      | max_slip
  lookahead            | min_lookahead | max_lookahead
  loss_weight_quarters | min_weight    | max_weight
}

pub type Refusal = not_exported | wrong_maze | wrong_setting(Setting)

pub fn design_in(file: Str) -> Design fails Refusal {
  stated = json.decode<Reopened>(file).design catch error { fail refusal_at(error.path) }
  Design {
    maze: stated.maze,
    move_limit: stated.move_limit,
    slip: stated.slip_tenths,
    lookahead: stated.lookahead,
    loss_weight: stated.loss_weight_quarters,
  }
}

// The path is such as design.lookahead or design.maze[2], and is empty if the text isn't JSON.
fn refusal_at(path: Str) -> Refusal {
  field = path.strip_prefix("design.") else return :not_exported
  if Setting.from_name(field) is some(setting) { return :wrong_setting(setting) }
  if field.starts_with("maze") { :wrong_maze } else { :not_exported }
}
