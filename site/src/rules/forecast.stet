// What happens to someone who follows a strategy, and picks evenly among tied moves.
import ./follower { Follower, Transition }
import ./grid { Square }
import ./trial { Situation }

// `lines` has what the board draws: how often she goes from one square to the next, on average. It
// leaves out the moves that are only used up, once no more rewards will come.
pub data Forecast { score: F64, lines: Map<(Square, Square), F64> }

pub fn Forecast.new(follower: Follower) -> Forecast {
  Forecast {
    score: follower.transitions.sum(
      transition => transition.likelihood * F64(transition.landing.points)
    ),
    lines: lines_of(follower.transitions),
  }
}

fn lines_of(transitions: [Transition]) -> Map<(Square, Square), F64> {
  var promising = Set<Situation>(), lines = Map<(Square, Square), F64>()
  for transition in reverse transitions {
    if transition.landing.points <= 0 and not promising.has(transition.landing.situation) {
      continue
    }

    promising.add(transition.from)
    (from, to) = (transition.from.square, transition.landing.situation.square)
    if from != to {
      lines.get_or_insert((from, to), 0.0) += transition.likelihood
    }
  }

  lines
}
