// What happens to someone who follows a strategy, and picks evenly among tied moves.
import ./follower { Follower, Transition }
import ./grid { Square }
import ./trial { Situation }

// `route` says how often each transition is taken, on average. It leaves out the transitions that
// only use up the moves, once no more rewards will come.
pub data Forecast { score: F64, route: Map<(Square, Square), F64> }

pub fn Forecast.new(follower: Follower) -> Forecast {
  Forecast {
    score: follower.transitions.sum(
      transition => transition.likelihood * F64(transition.landing.points)
    ),
    route: route_of(follower.transitions),
  }
}

// How points are written, on the page and in the routes' file. Rounding first keeps a tiny loss
// from being written as -0.00.
pub fn rounded(points: F64, places: Int = 2) -> Text { points.round_to(places).to_fixed(places) }

fn route_of(transitions: [Transition]) -> Map<(Square, Square), F64> {
  var promising = Set<Situation>(), route = Map<(Square, Square), F64>()
  for transition in reverse transitions {
    if transition.landing.points <= 0 and not promising.has(transition.landing.situation) {
      continue
    }

    promising.add(transition.from)
    (from, to) = (transition.from.square, transition.landing.situation.square)
    if from != to {
      route.get_or_insert((from, to), 0.0) += transition.likelihood
    }
  }

  route
}
