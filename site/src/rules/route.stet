// One way through a trial for a strategy, if no move veers. Where best moves tie there are others,
// so each step keeps all the moves that were as good.
import ./choice { Moves, listed }
import ./design { Design }
import ./grid { Direction }
import ./maze { Maze }
import ./reach { leads_to }
import ./strategy { Strategy, is_best }
import ./survey { Survey }
import ./symmetry { Symmetry, best_moves_turn, landings_turn, openings_turn }
import ./trial { Situation, land, opening }

part proofs/route

pub data Step { from: Situation, move: Direction, best: Moves }

// Each step is a best move from where the one before ended, and hides no other. The last collects
// a reward, and no best moves after it could collect another.
pub spec fn is_route(design: Design, strategy: Strategy, steps: [Step]) -> Bool {
  are_best_steps(design, strategy, steps)
    and (steps.is_empty() or steps[steps.size - 1].collects(design.maze))
    and not can_collect(design, strategy, reached(design, steps, steps.size))
}

spec fn are_best_steps(design: Design, strategy: Strategy, steps: [Step]) -> Bool {
  every at, step in steps {
    step.from == reached(design, steps, at) and step.is_right(design, strategy)
  }
}

spec fn Step.is_right(self, design: Design, strategy: Strategy) -> Bool {
  is_best(design, strategy, @from, @move)
    and every move: Direction { @best.at(move) == is_best(design, strategy, @from, move) }
}

spec fn Step.collects(self, maze: Maze) -> Bool { land(maze, @from, @move).points > 0 }

// The situation after this many of the steps.
spec fn reached(design: Design, steps: [Step], count: Int) -> Situation {
  if count == 0 { return opening(design.maze, design.move_limit) }
  land(design.maze, steps[count - 1].from, steps[count - 1].move).situation
}

// Some run of best moves from here collects a reward, if none of them veers.
spec fn can_collect(design: Design, strategy: Strategy, from: Situation) -> Bool {
  decreases from.moves_left

  from.moves_left > 0 and any move: Direction {
    landing = land(design.maze, from, move)
    is_best(design, strategy, from, move)
      and (landing.points > 0 or can_collect(design, strategy, landing.situation))
  }
}

pub fn Step.is_tie(self) -> Bool {
  claim result == any one: Direction {
    any other: Direction { one != other and @best.at(one) and @best.at(other) }
  }

  listed(@best).size > 1
}

fn Step.turned(self, symmetry: Symmetry, maze: Maze) -> Step {
  Step {
    from: symmetry.situation(maze, @from),
    move: symmetry.direction(@move),
    best: symmetry.compass(@best),
  }
}

// It ends on its last reward, and has no steps if there's none.
pub fn route(survey: Survey, strategy: Strategy) -> List<Step> {
  claim is_route(survey.design, strategy, result)

  leads = leads_to_rewards(survey, strategy)
  var steps = List<Step>(), now = opening(survey.design.maze, survey.design.move_limit)
  while leads.get(now) is some(lead) {
    invariant are_best_steps(survey.design, strategy, steps)
    invariant now == reached(survey.design, steps, steps.size)
    invariant any finding in survey.findings { finding.situation == now }
    invariant steps.is_empty()
      or steps[steps.size - 1].collects(survey.design.maze)
      or leads.has(now)

    proof leads_on(survey, strategy, now, lead.step.move)
    steps.push(lead.step)
    now = land(survey.design.maze, now, lead.step.move).situation
  }

  steps
}

// What the steps win, with losses at face value.
pub fn points(maze: Maze, steps: [Step]) -> Int {
  proved require every step in steps { step.from.moves_left > 0 }
  claim never panics

  steps.sum(step => land(maze, step.from, step.move).points)
}

// Turning a route gives one that's true of the turned maze, as if that had been solved afresh.
pub fn turned(
  design: Design,
  strategy: Strategy,
  steps: [Step],
  symmetry: Symmetry,
  maze: Maze,
) -> List<Step> {
  proved require is_route(design, strategy, steps), symmetry.carries(design.maze, maze)
  claim is_route(Design { ..design, maze }, strategy, result)
  claim result.map(step => step.move) == steps.map(step => symmetry.direction(step.move))
  claim points(maze, result) == points(design.maze, steps)

  there = steps.map(step => step.turned(symmetry, design.maze))
  proof routes_turn(symmetry, design, maze, strategy, steps, there)
  there
}

// The first step toward a reward, and how many more it takes to collect it.
data Lead { step: Step, wait: Int }

// Each situation from which best moves can collect a reward, with the one that does so soonest.
fn leads_to_rewards(survey: Survey, strategy: Strategy) -> Map<Situation, Lead> {
  claim are_right_from(survey, strategy, result, 0)

  var leads = Map<Situation, Lead>()
  for at, finding in reverse survey.findings {
    invariant are_right_from(survey, strategy, leads, at + 1)

    proof is_settled_in_time(survey, strategy, leads, at)
    (from, best) = (finding.situation, finding.prediction.of(strategy))
    options = listed(best).filter_map(move => {
      landing = land(survey.design.maze, from, move)
      wait = if landing.points > 0 { 0 } else { (try leads.get(landing.situation)).wait + 1 }
      Lead { step: Step { from, move, best }, wait }
    })

    if options.min_by(lead => lead.wait) is some(soonest) { leads[from] = soonest }
  }

  leads
}
