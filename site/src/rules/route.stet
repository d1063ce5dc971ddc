// One way through a trial for a strategy, if no move veers. Where best moves tie there are others,
// so each step keeps all the moves that were as good.
import ./choice { Moves, listed }
import ./grid { Direction }
import ./maze { Maze }
import ./strategy { Strategy }
import ./survey { Survey }
import ./symmetry { Symmetry }
import ./trial { Situation, land, opening }

pub data Step { from: Situation, move: Direction, best: Moves }

pub fn Step.is_tie(self) -> Bool { listed(@best).size > 1 }

pub fn Step.turned(self, symmetry: Symmetry, maze: Maze) -> Step {
  Step {
    from: symmetry.situation(maze, @from),
    move: symmetry.direction(@move),
    best: symmetry.compass(@best),
  }
}

// It ends on its last reward, and has no steps if there's none.
pub fn route(survey: Survey, strategy: Strategy) -> List<Step> {
  leads = leads_to_rewards(survey, strategy)
  var steps = List<Step>(), now = opening(survey.design.maze, survey.design.move_limit)
  while leads.get(now) is some(lead) {
    steps.push(lead.step)
    now = land(survey.design.maze, now, lead.step.move).situation
  }

  steps
}

// The first step toward a reward, and how many more it takes to collect it.
data Lead { step: Step, wait: Int }

// Each situation from which best moves can collect a reward, with the one that does so soonest.
fn leads_to_rewards(survey: Survey, strategy: Strategy) -> Map<Situation, Lead> {
  var leads = Map<Situation, Lead>()
  for finding in reverse survey.findings {
    (from, best) = (finding.situation, finding.prediction.of(strategy))
    options = listed(best).filter_map(move => {
      landing = land(survey.design.maze, from, move)
      wait = if landing.points > 0 { 0 } else { (try leads.get(landing.situation)).wait + 1 }
      Lead { step: Step { from, move, best }, wait }
    })

    if options.min_by(lead => lead.wait) is some(soonest) { leads[from] = soonest }
  }

  leads
}
