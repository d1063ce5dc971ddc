// Checks the planner against a slow model that tries every path. The model shares no rules with it:
// it has its own board, from which it rubs out the rewards that it collects.
import ./choice { listed }
import ./design { Design, Lookahead, Weight }
import ./grid { Direction }
import ./maze { Tile }
import ./planner { Planner }
import ./samples { Sketch }
import ./strategy { Strategy }
import ./trial { Slip, opening }

data Walker { rows: List<List<Tile>>, x: Int, y: Int, moves: Int, slip: F64, fear: F64 }

fn Walker.tile(self, dx: Int, dy: Int) -> Tile { @rows.get(@y + dy)?.get(@x + dx) else :wall }

fn Walker.options(self) -> List<(Direction, F64)> {
  if @moves == 0 or not @rows.any(row => row.any(tile => tile is :reward(_, _))) { return [] }
  [(Direction.up, 0, -1), (Direction.right, 1, 0), (Direction.down, 0, 1), (Direction.left, -1, 0)]
    .filter(((_, dx, dy)) => @tile(dx, dy) != :wall)
    .map(((direction, dx, dy)) => (direction, @aim(dx, dy)))
}

fn Walker.aim(self, dx: Int, dy: Int) -> F64 {
  if @tile(0, 0) != :ice { return @go(dx, dy) }
  (1.0 - @slip) * @go(dx, dy) + @slip * (@go(dy, dx) + @go(-dy, -dx)) / 2.0
}

fn Walker.go(self, dx: Int, dy: Int) -> F64 {
  var next = Walker { ..self, moves: @moves - 1 }, points = 0.0
  if @tile(dx, dy) != :wall { (next.x, next.y) = (@x + dx, @y + dy) }
  if @tile(dx, dy) is :penalty(lost) { points = -F64(lost) * @fear }
  if @tile(dx, dy) is :reward(_, won) {
    points = F64(won)
    next.rows[next.y][next.x] = :floor
  }

  points + (next.options().map(option => option.1).max() else 0.0)
}

type FewMoves = Int where 1 <= it <= 4

test "the planner agrees with the model" (
  sketch: Sketch,
  strategy: Strategy,
  move_limit: FewMoves,
  slip: Slip,
  lookahead: Lookahead,
  loss_weight: Weight,
) {
  maze = sketch.maze()
  options = Walker {
    rows: maze.rows,
    x: maze.start.x,
    y: maze.start.y,
    moves: if strategy == :short_sighted { min(lookahead, move_limit) } else { move_limit },
    slip: F64(slip) / 10.0,
    fear: if strategy == :loss_averse { F64(loss_weight) / 4.0 } else { 1.0 },
  }.options()

  // After four moves, worths that differ at all differ by far more than this.
  rounding = 1e-9
  var planner = Planner(Design { maze, move_limit, slip, lookahead, loss_weight })
  points = planner.points(strategy, opening(maze, move_limit))
  for (move, worth) in options {
    expect ((points.at(move) else 999.0) - worth).abs() < rounding
  }

  best = options.filter(option => options.all(other => other.1 < option.1 + rounding))
  prediction = planner.predict(opening(maze, move_limit))
  expect listed(prediction.of(strategy)) == best.map(option => option.0)
}
