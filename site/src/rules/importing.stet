// Reads the design in a JSON file, or says what to correct.
import json { Json }
import ./design { Design, Lookahead, Weight }
import ./maze { Maze }
import ./trial { MoveLimit, Slip, max_moves }

// Unlike a Design, this has no defaults, so a setting that's left out can't be guessed.
data Stated {
  maze: Maze,
  move_limit: MoveLimit,
  slip_tenths: Slip,
  lookahead: Lookahead,
  loss_weight_quarters: Weight,
}

data Reopened is Json { design: Stated }

// Each is named as a file spells it.
pub table Setting      | least: Int | most: Int {
  move_limit           | 1          | max_moves
  slip_tenths          | 0          | 8
  lookahead            | 1          | 6
  loss_weight_quarters | 4          | 20
}

pub type Refusal = not_exported | wrong_maze | wrong_setting(Setting)

pub fn design_in(file: Str) -> Design fails Refusal {
  stated = json.decode<Reopened>(file).design catch error { fail refusal_at(error.path) }
  Design {
    maze: stated.maze,
    move_limit: stated.move_limit,
    slip: stated.slip_tenths,
    lookahead: stated.lookahead,
    loss_weight: stated.loss_weight_quarters,
  }
}

// The path is such as design.lookahead or design.maze[2], and is empty if the text isn't JSON.
fn refusal_at(path: Str) -> Refusal {
  field = path.strip_prefix("design.") else return :not_exported
  if Setting.from_name(field) is some(setting) { return :wrong_setting(setting) }
  if field.starts_with("maze") { :wrong_maze } else { :not_exported }
}
