// Works out what strategy.stet defines, and remembers each situation that it has solved.
import ./choice { Compass, Worths, best_moves, has_any, highest }
import ./design { Design, Weight, face_value }
import ./grid { Direction }
import ./strategy {
  Prediction, Strategy, best_worth, is_right, move_worth, scales, share, worth_to,
}
import ./trial { Situation, can_move, certain, chance, is_over, land }

pub type Planner { pub readonly design: Design, solved: Map<(Weight, Situation), i128> }
  claim every question, worth in @solved { worth == best_worth(@design, question.0, question.1) }

pub fn Planner.new(take design: Design) -> Planner { Planner { design, solved: Map() } }

pub fn Planner.predict(edit self, from: Situation) -> Prediction {
  claim is_right(@design, from, result)
  claim identical(@design, old @design)

  // No strategy is sent into a wall, or left without a move while the trial goes on.
  claim every strategy: Strategy {
    every move: Direction {
      if result.of(strategy).at(move) {
        from.square.toward(move) is some(next) and @design.maze.tile(next) != :wall
      }
    }
  }

  claim every strategy: Strategy { has_any(result.of(strategy)) != is_over(@design.maze, from) }

  Prediction {
    planner: best_moves(@worths(:planner, from)),
    short_sighted: best_moves(@worths(:short_sighted, from)),
    loss_averse: best_moves(@worths(:loss_averse, from)),
  }
}

// What a strategy thinks that each move is worth, in points. These are rounded, so they're only for
// showing.
pub fn Planner.points(edit self, strategy: Strategy, from: Situation) -> Compass<F64?> {
  worths = @worths(strategy, from)
  one_point = F64(scales[@as_seen(strategy, from).moves_left] * face_value)
  Compass.of(move => worths.at(move).map(worth => F64(worth) / one_point))
}

fn Planner.as_seen(self, strategy: Strategy, from: Situation) -> Situation {
  if strategy != :short_sighted { return from }
  Situation { ..from, moves_left: min(from.moves_left, @design.lookahead) }
}

fn Planner.worths(edit self, strategy: Strategy, from: Situation) -> Worths {
  loss_weight = if strategy == :loss_averse { @design.loss_weight } else { face_value }
  @weigh_moves(loss_weight, @as_seen(strategy, from))
}

fn Planner.weigh_moves(edit self, loss_weight: Weight, from: Situation) -> Worths {
  claim every move: Direction { is_worth(@design, loss_weight, from, move, result.at(move)) }
  claim identical(@design, old @design)

  Worths {
    up: @weigh_move(loss_weight, from, :up),
    right: @weigh_move(loss_weight, from, :right),
    down: @weigh_move(loss_weight, from, :down),
    left: @weigh_move(loss_weight, from, :left),
  }
}

spec fn is_worth(
  design: Design,
  loss_weight: Weight,
  from: Situation,
  move: Direction,
  worth: i128?,
) -> Bool {
  if worth is some(amount) {
    can_move(design.maze, from, move) and amount == move_worth(design, loss_weight, from, move)
  } else {
    not can_move(design.maze, from, move)
  }
}

fn Planner.weigh_move(edit self, loss_weight: Weight, from: Situation, move: Direction) -> i128? {
  claim is_worth(@design, loss_weight, from, move, result)
  claim identical(@design, old @design)

  if not can_move(@design.maze, from, move) { return none }
  @weigh_way(loss_weight, from, move, :up)
    + @weigh_way(loss_weight, from, move, :right)
    + @weigh_way(loss_weight, from, move, :down)
    + @weigh_way(loss_weight, from, move, :left)
}

fn Planner.weigh_way(
  edit self,
  loss_weight: Weight,
  from: Situation,
  move: Direction,
  way: Direction,
) -> i128 {
  require from.moves_left > 0
  claim result == share(@design, loss_weight, from, move, way)
  claim identical(@design, old @design)

  odds = chance(@design.maze, @design.slip, from.square, move, way)
  if odds == 0 { return 0 }
  landing = land(@design.maze, from, way)
  felt = landing.points * if landing.points < 0 { loss_weight } else { face_value }
  now = i128(felt) * scales[landing.situation.moves_left]
  i128(odds) * (now + @solve(loss_weight, landing.situation))
}

fn Planner.solve(edit self, loss_weight: Weight, from: Situation) -> i128 {
  claim result == best_worth(@design, loss_weight, from)
  claim identical(@design, old @design)

  if @solved.get((loss_weight, from)) is some(known) { return known }
  worth = highest(@weigh_moves(loss_weight, from)) else 0
  @solved[(loss_weight, from)] = worth
  worth
}
