// How numbers and situations are put into words.
import ../rules/choice { Compass, Moves, listed }
import ../rules/grid { Direction }
import ../rules/maze { Maze }
import ../rules/trial { Situation }

pub fn moves_left(count: Int) -> Text { "{count.with_noun("move", "moves")} left" }

pub fn situation(maze: Maze, now: Situation) -> Text {
  letters = now.collected(maze).map(letter => letter.label).join(" ")
  "{moves_left(now.moves_left)}, {if letters.is_empty() { "nothing" } else { letters }} collected"
}

pub fn points(amount: F64, places: Int = 2) -> Text { amount.to_fixed(places).replace("-", "−") }

// Two decimal places, or up to six if a move would look tied with the best when it isn't.
pub fn places_for(worths: Compass<F64?>, best: Moves) -> Int {
  top = worths.at(listed(best).first() else return 2) else return 2
  others = Direction.all.filter(move => not best.at(move)).filter_map(move => worths.at(move))
  for places in 2..6 {
    if others.all(other => other.to_fixed(places) != top.to_fixed(places)) { return places }
  }

  6
}

test "a near miss gets enough places to show it, and a tie gets no more" {
  best = Moves { up: true, right: true, down: false, left: false }
  expect places_for(Compass<F64?> { up: 5.0, right: 5.0, down: 4.9, left: none }, best) == 2
  expect places_for(Compass<F64?> { up: 5.0, right: 5.0, down: 4.9998, left: none }, best) == 4
}
