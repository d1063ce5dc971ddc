import ./choice { listed }
import ./notation { drawn }
import ./trial { opening }

fn first_moves(design: Design) -> List<List<Direction>> {
  var planner = Planner(design)
  prediction = planner.predict(opening(design.maze, design.move_limit))
  Strategy.all.map(strategy => listed(prediction.of(strategy)))
}

fn first_points(design: Design, strategy: Strategy) -> Compass<F64?> {
  var planner = Planner(design)
  planner.points(strategy, opening(design.maze, design.move_limit))
}

const fork = drawn("A+2 S . . B+9\n# # # # #\n# # # # #")

test "the short-sighted strategy takes the near reward, and the others the far one" {
  expect first_moves(Design { maze: fork, move_limit: 3 }) == [[:right], [:left], [:right]]
}

test "the limit and the lookahead decide what's in reach" {
  expect first_moves(Design { maze: fork, move_limit: 2, lookahead: 6 })
    == [[:left], [:left], [:left]]
  expect first_moves(Design { maze: fork, move_limit: 3, lookahead: 3 })
    == [[:right], [:right], [:right]]
  expect first_moves(Design { maze: fork, move_limit: 5 })[0] == [:left]
}

test "the short-sighted strategy sees as far as its lookahead, and not a square further" {
  lookahead = each(1..7)
  for distance in [lookahead, lookahead + 1] {
    walls = "# ".repeat(distance + 2)
    maze = drawn(". S {". ".repeat(distance - 1)}A+9\n{walls}\n{walls}")
    sighted: List<Direction> = if distance == lookahead { [:right] } else { [:right, :left] }
    expect first_moves(Design { maze, move_limit: lookahead + 1, lookahead })
      == [[:right], sighted, [:right]]
  }
}

test "with moves to spare, both orders tie" {
  expect first_moves(Design { maze: fork, move_limit: 7 })[0] == [:right, :left]
}

// Going right wins 9 six times in ten, and otherwise loses 5.
const gamble = Design { maze: drawn("# # # -5 #\nA+3 . S ~ B+9\n# # # -5 #"), move_limit: 2 }

test "the loss-averse strategy turns down a gamble that pays on average" {
  expect first_points(gamble, :planner)
    == Compass<F64?> { up: none, right: 3.4, down: none, left: 3.0 }
  expect first_points(gamble, :loss_averse).right == 0.9
  expect first_moves(gamble) == [[:right], [:right], [:left]]
  expect first_moves(Design { ..gamble, loss_weight: 4 })[2] == [:right]
}

// In floating point, 0.8 * 4 - 0.1 * 3 - 0.1 * 9 is a little more than 2.
test "a tie between a gamble and a sure thing isn't lost to rounding" {
  maze = drawn("# # # -3 #\nA+2 . S ~ B+4\n# # # -9 #")
  expect first_moves(Design { maze, move_limit: 2, slip: 2 })[0] == [:right, :left]
}

test "the heaviest losses over the most moves don't overflow" {
  maze = drawn("S -9 #\n# # #\n# # A+9")
  expect first_points(Design { maze, move_limit: 20, loss_weight: 20 }, :loss_averse).right
    == -450.0
}
