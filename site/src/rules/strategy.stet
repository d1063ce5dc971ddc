// The three strategies, and the definition of what each one chooses. The spec functions here are
// never run. planner.stet is proved to give the same answers, and much faster.
import ./choice { Moves, has_any, separate }
import ./design { Design, Weight, face_value }
import ./grid { Direction }
import ./trial { Situation, can_move, certain, chance, land, max_moves }

pub table Strategy | label: Str {
  planner          | "Full planner"
  short_sighted    | "Short-sighted"
  loss_averse      | "Loss-averse"
}

pub table Pair                 | first: Strategy | second: Strategy {
  planner_vs_short_sighted     | :planner        | :short_sighted
  planner_vs_loss_averse       | :planner        | :loss_averse
  short_sighted_vs_loss_averse | :short_sighted  | :loss_averse
}

// Every two strategies are compared, and none with itself.
claim every one: Strategy {
  every other: Strategy {
    (one != other) == any pair: Pair {
      (pair.first == one and pair.second == other) or (pair.first == other and pair.second == one)
    }
  }
}

// Each strategy's best moves in one situation.
pub data Prediction { planner: Moves, short_sighted: Moves, loss_averse: Moves }

pub fn Prediction.of(self, strategy: Strategy) -> Moves {
  match strategy {
    :planner => @planner
    :short_sighted => @short_sighted
    :loss_averse => @loss_averse
  }
}

pub fn Prediction.separates(self, pair: Pair) -> Bool {
  separate(@of(pair.first), @of(pair.second))
}

pub fn Prediction.separated_pairs(self) -> List<Pair> {
  claim every pair: Pair { result.has(pair) == @separates(pair) }

  Pair.all.filter(pair => @separates(pair))
}

// The powers of `certain`. A worth is multiplied by the one for the moves that are left, which
// keeps it a whole number, so that a tie is exactly a tie.
pub const scales: [i128; 21] = powers_of_certain()

fn powers_of_certain() -> [i128; 21] {
  var powers = [i128(1); 21]
  for moves in 1..=max_moves { powers[moves] = powers[moves - 1] * certain }
  powers
}

// The prediction has every best move of every strategy, and no other move.
pub spec fn is_right(design: Design, from: Situation, prediction: Prediction) -> Bool {
  every strategy: Strategy {
    every move: Direction {
      prediction.of(strategy).at(move) == is_best(design, strategy, from, move)
    }
  }
}

// There's a move to choose, and none is among the best for both of the pair's strategies.
pub spec fn tells_apart(design: Design, from: Situation, pair: Pair) -> Bool {
  (any move: Direction { can_move(design.maze, from, move) }) and every move: Direction {
    not (is_best(design, pair.first, from, move) and is_best(design, pair.second, from, move))
  }
}

// A right prediction separates just the pairs that its situation tells apart.
pub proof fn separates_rightly(design: Design, from: Situation, prediction: Prediction) {
  require is_right(design, from, prediction)
  claim every pair: Pair {
    prediction.separates(pair) == tells_apart(design, from, pair)
  }

  claim has_any(prediction.planner) == any move: Direction { can_move(design.maze, from, move) }
}

pub spec fn is_best(design: Design, strategy: Strategy, from: Situation, move: Direction) -> Bool {
  can_move(design.maze, from, move) and every other: Direction {
    if can_move(design.maze, from, other) {
      worth_to(design, strategy, from, other) <= worth_to(design, strategy, from, move)
    }
  }
}

// The short-sighted strategy plans as if the trial ended where its sight does, and the loss-averse
// one gives penalties more weight than rewards.
pub spec fn worth_to(design: Design, strategy: Strategy, from: Situation, move: Direction) -> Int {
  in_sight = Situation { ..from, moves_left: min(from.moves_left, design.lookahead) }
  match strategy {
    :planner => move_worth(design, face_value, from, move)
    :short_sighted => move_worth(design, face_value, in_sight, move)
    :loss_averse => move_worth(design, design.loss_weight, from, move)
  }
}

// The weighted points to expect from this move and the best ones after it.
pub spec fn move_worth(
  design: Design,
  loss_weight: Weight,
  from: Situation,
  move: Direction,
) -> Int {
  decreases (from.moves_left, 1)

  share(design, loss_weight, from, move, :up)
    + share(design, loss_weight, from, move, :right)
    + share(design, loss_weight, from, move, :down)
    + share(design, loss_weight, from, move, :left)
}

// The part of a move's worth that comes from actually going this way.
pub spec fn share(
  design: Design,
  loss_weight: Weight,
  from: Situation,
  move: Direction,
  way: Direction,
) -> Int {
  decreases (from.moves_left, 0)

  if from.moves_left == 0 { return 0 }
  landing = land(design.maze, from, way)
  weight = if landing.points < 0 { loss_weight } else { face_value }
  now = landing.points * weight * scales[landing.situation.moves_left]
  later = best_worth(design, loss_weight, landing.situation)
  chance(design.maze, design.slip, from.square, move, way) * (now + later)
}

pub spec fn best_worth(design: Design, loss_weight: Weight, from: Situation) -> Int {
  decreases (from.moves_left, 2)

  var best: Int? = none
  for move in Direction.all {
    if not can_move(design.maze, from, move) { continue }
    worth = move_worth(design, loss_weight, from, move)
    best = max(best else worth, worth)
  }

  best else 0
}
