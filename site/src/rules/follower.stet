// Where a strategy's follower gets to. She plays from the start, picks evenly among that strategy's
// best moves, and slips as usual.
import ./choice { listed }
import ./design { Design }
import ./grid { Direction }
import ./strategy { Pair, Strategy }
import ./survey { Finding, Survey }
import ./trial { Landing, Situation, certain, chance, land, opening }

pub data Step { from: Situation, landing: Landing, likelihood: F64 }

// `likelihoods` has each situation that she can get into, and `steps` has the earliest first.
pub data Follower { likelihoods: Map<Situation, F64>, steps: List<Step> }

// She's followed no further than the first situation that separates `until`, if that's given.
pub fn Follower.new(survey: Survey, strategy: Strategy, until: Pair? = none) -> Follower {
  var likelihoods = Map<Situation, F64>(), steps = List<Step>()
  likelihoods[opening(survey.design.maze, survey.design.move_limit)] = 1.0
  for finding in survey.findings {
    likelihood = likelihoods.get(finding.situation) else continue
    if until is some(pair) and finding.prediction.separates(pair) { continue }
    for step in steps_from(survey.design, finding, strategy, likelihood) {
      likelihoods.get_or_insert(step.landing.situation, 0.0) += step.likelihood
      steps.push(step)
    }
  }

  Follower { likelihoods, steps }
}

// Shares out the likelihood of being in the finding's situation among the ways on from it.
fn steps_from(
  design: Design,
  finding: Finding,
  strategy: Strategy,
  likelihood: F64,
) -> List<Step> {
  (from, moves) = (finding.situation, listed(finding.prediction.of(strategy)))
  var steps = List<Step>()
  for way in Direction.all {
    odds = moves.sum(move => chance(design.maze, design.slip, from.square, move, way))
    if odds == 0 { continue }
    share = F64(odds) / F64(certain * moves.size)
    steps.push(Step { from, landing: land(design.maze, from, way), likelihood: likelihood * share })
  }

  steps
}

// A follower for each strategy, through the whole trial.
pub type Followers { planner: Follower, short_sighted: Follower, loss_averse: Follower }

pub fn Followers.new(survey: Survey) -> Followers {
  Followers {
    planner: Follower(survey, :planner),
    short_sighted: Follower(survey, :short_sighted),
    loss_averse: Follower(survey, :loss_averse),
  }
}

pub fn Followers.of(self, strategy: Strategy) -> read Follower {
  match strategy {
    :planner => @planner
    :short_sighted => @short_sighted
    :loss_averse => @loss_averse
  }
}
