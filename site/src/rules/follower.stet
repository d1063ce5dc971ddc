// Where a strategy's follower gets to. She plays from the start, picks evenly among that strategy's
// best moves, and slips as usual.
import ./choice { listed }
import ./design { Design }
import ./grid { Direction }
import ./strategy { Pair, Strategy }
import ./survey { Finding, Survey }
import ./trial { Landing, Situation, certain, chance, land, opening }

pub data Step { from: Situation, landing: Landing, likelihood: F64 }

// Shares out the likelihood of being in the finding's situation among the ways on from it.
pub fn steps_from(
  design: Design,
  finding: Finding,
  strategy: Strategy,
  likelihood: F64,
) -> List<Step> {
  (from, moves) = (finding.situation, listed(finding.prediction.of(strategy)))
  var steps = List<Step>()
  for way in Direction.all {
    odds = moves.sum(move => chance(design.maze, design.slip, from.square, move, way))
    if odds == 0 { continue }
    share = F64(odds) / F64(certain * moves.size)
    steps.push(Step { from, landing: land(design.maze, from, way), likelihood: likelihood * share })
  }

  steps
}

// Each situation that the follower can get into, with how likely that is. She's followed no further
// than the first that separates the pair `until`, if there is one.
pub fn arrivals(survey: Survey, strategy: Strategy, until: Pair? = none) -> Map<Situation, F64> {
  var likelihoods = Map<Situation, F64>()
  likelihoods[opening(survey.design.maze, survey.design.move_limit)] = 1.0
  for finding in survey.findings {
    likelihood = likelihoods.get(finding.situation) else continue
    if until is some(pair) and finding.prediction.separates(pair) { continue }
    for step in steps_from(survey.design, finding, strategy, likelihood) {
      likelihoods.get_or_insert(step.landing.situation, 0.0) += step.likelihood
    }
  }

  likelihoods
}
