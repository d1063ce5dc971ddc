// How numbers and situations are put into words.
import ../rules/choice { Compass, Moves, listed }
import ../rules/grid { Direction }
import ../rules/maze { Maze }
import ../rules/rounding { rounded }
import ../rules/trial { Situation }

pub fn moves_left(count: Int) -> Text { "{count.with_noun("move", "moves")} left" }

pub fn situation(maze: Maze, now: Situation) -> Text {
  letters = now.collected(maze).map(letter => letter.label).join(" ")
  "{moves_left(now.moves_left)}, {if letters.is_empty() { "nothing" } else { letters }} collected"
}

pub fn points(amount: F64, places: Int = 2) -> Text { rounded(amount, places).replace("-", "−") }

// Whether a move isn't among the best, though its worth is the same to this many places.
fn looks_tied(worths: Compass<F64?>, best: Moves, move: Direction, places: Int) -> Bool {
  top = worths.at(listed(best).first() else return false) else return false
  not best.at(move) and worths.at(move) is some(own) and points(own, places) == points(top, places)
}

const most_places = 6

// Two decimal places, or as many more as tell a near miss from the best move.
fn places_for(worths: Compass<F64?>, best: Moves) -> Int {
  distinct = Direction.all.filter(move => not looks_tied(worths, best, move, most_places))
  for places in 2..most_places {
    if not distinct.any(move => looks_tied(worths, best, move, places)) { return places }
  }

  most_places
}

// Whether a move falls short of the best by too little to show.
pub fn is_too_close(worths: Compass<F64?>, best: Moves, move: Direction) -> Bool {
  looks_tied(worths, best, move, places_for(worths, best))
}

// What a move is worth, which reads like the best move's worth only if they tie.
pub fn worth(worths: Compass<F64?>, best: Moves, move: Direction) -> Text? {
  number = points(try worths.at(move), places_for(worths, best))
  if is_too_close(worths, best, move) { "≈{number}" } else { number }
}

test "a near miss gets enough places to show it, and a tie gets no more" {
  best = Moves { up: true, right: true, down: false, left: false }
  expect places_for(Compass<F64?> { up: 5.0, right: 5.0, down: 4.9, left: none }, best) == 2
  expect places_for(Compass<F64?> { up: 5.0, right: 5.0, down: 4.9998, left: none }, best) == 4
}
