fn moves(directions: [Direction]) -> Moves { Compass.of(direction => directions.has(direction)) }

test "every move that ties for the best is kept, even when all of them lose" {
  expect best_moves(Worths { up: -2, right: none, down: -7, left: -2 }) == moves([:up, :left])
  expect best_moves(Worths { up: none, right: none, down: none, left: none }) == moves([])
}

test "sets that differ don't separate if they share a move" {
  expect separate(moves([:up, :left]), moves([:down]))
  expect not separate(moves([:up, :left]), moves([:left, :down]))
  expect not separate(moves([:up]), moves([:up, :down]))
}

test "having no move separates nothing" {
  expect not separate(moves([]), moves([]))
  expect not separate(moves([:up]), moves([]))
}
