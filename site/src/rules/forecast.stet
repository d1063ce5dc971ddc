// What happens to someone who follows a strategy, and picks evenly among tied moves.
import ./follower { Step, steps_from }
import ./grid { Square }
import ./strategy { Strategy }
import ./survey { Survey }
import ./trial { Situation, opening }

// `route` says how often each step is taken, on average. It leaves out the steps that only use up
// the moves, once no more rewards will come.
pub data Forecast { score: F64, route: Map<(Square, Square), F64> }

pub fn Forecast.new(survey: Survey, strategy: Strategy) -> Forecast {
  var likelihoods = Map<Situation, F64>(), steps = List<Step>()
  likelihoods[opening(survey.design.maze, survey.design.move_limit)] = 1.0
  for finding in survey.findings {
    likelihood = likelihoods.get(finding.situation) else continue
    for step in steps_from(survey.design, finding, strategy, likelihood) {
      likelihoods.get_or_insert(step.landing.situation, 0.0) += step.likelihood
      steps.push(step)
    }
  }

  Forecast {
    score: steps.sum(step => step.likelihood * F64(step.landing.points)),
    route: route_of(steps),
  }
}

fn route_of(steps: [Step]) -> Map<(Square, Square), F64> {
  var promising = Set<Situation>(), route = Map<(Square, Square), F64>()
  for step in reverse steps {
    if step.landing.points <= 0 and not promising.has(step.landing.situation) { continue }
    promising.add(step.from)
    (from, to) = (step.from.square, step.landing.situation.square)
    if from != to { route.get_or_insert((from, to), 0.0) += step.likelihood }
  }

  route
}
