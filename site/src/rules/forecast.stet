// What happens to someone who follows a strategy, and picks evenly among tied moves.
import ./follower { Follower, Step }
import ./grid { Square }
import ./trial { Situation }

// `route` says how often each step is taken, on average. It leaves out the steps that only use up
// the moves, once no more rewards will come.
pub data Forecast { score: F64, route: Map<(Square, Square), F64> }

pub fn Forecast.new(follower: Follower) -> Forecast {
  Forecast {
    score: follower.steps.sum(step => step.likelihood * F64(step.landing.points)),
    route: route_of(follower.steps),
  }
}

// How points are written, on the page and in the routes' file. Rounding first keeps a tiny loss
// from being written as -0.00.
pub fn rounded(points: F64, places: Int = 2) -> Text { points.round_to(places).to_fixed(places) }

fn route_of(steps: [Step]) -> Map<(Square, Square), F64> {
  var promising = Set<Situation>(), route = Map<(Square, Square), F64>()
  for step in reverse steps {
    if step.landing.points <= 0 and not promising.has(step.landing.situation) { continue }
    promising.add(step.from)
    (from, to) = (step.from.square, step.landing.situation.square)
    if from != to { route.get_or_insert((from, to), 0.0) += step.likelihood }
  }

  route
}
