import ./notation { drawn }
import ./samples { square }

const yard = drawn("S B+5 .\n-2 ~ #\n. . E+1")

test "a reward pays once, and a penalty every time" {
  var situation = opening(yard, 8), paid = List<Int>()
  for direction in [Direction.right, :left, :right, :left, :down, :up, :down] {
    landing = land(yard, situation, direction)
    paid.push(landing.points)
    situation = landing.situation
  }

  expect paid == [5, 0, 0, 0, -2, 0, -2]
  expect situation.moves_left == 1 and situation.still_has(:e) and not situation.still_has(:b)
}

test "a wall can't be chosen, and a slip into one wastes the move" {
  on_ice = Situation { ..opening(yard, 3), square: square("b2") }
  expect Direction.all.map(way => can_move(yard, on_ice, way)) == [true, false, true, true]
  expect land(yard, on_ice, :right)
    == Landing { situation: Situation { ..on_ice, moves_left: 2 }, points: 0 }
}

test "only a move off slippery floor can veer" {
  expect Direction.all.map(way => chance(yard, 3, square("b2"), :up, way)) == [14, 3, 0, 3]
  expect Direction.all.map(way => chance(yard, 3, square("b3"), :up, way)) == [20, 0, 0, 0]
}

test "a trial ends with the last move or the last reward, or if there's nowhere to go" {
  start = opening(yard, 3)
  expect not is_over(yard, start)
  expect is_over(yard, Situation { ..start, moves_left: 0 })
  expect is_over(yard, Situation { ..start, remaining: 0 })
  expect is_over(drawn("S # .\n# . .\n. . B+1"), start)
}
