// The lemmas behind the claims on routes.
part of route

// Every lead is a best move toward a reward, and no finding from `first` on lacks one that it could
// have.
spec fn are_right_from(
  survey: Survey,
  strategy: Strategy,
  leads: Map<Situation, Lead>,
  first: Int,
) -> Bool {
  (every from, lead in leads {
    lead.step.from == from and is_lead(survey.design, strategy, lead.step)
  })
    and 0 <= first
    and every at in first..survey.findings.size {
      from = survey.findings[at].situation
      leads.has(from) == can_collect(survey.design, strategy, from)
    }
}

spec fn is_lead(design: Design, strategy: Strategy, step: Step) -> Bool {
  step.is_right(design, strategy)
    and (step.collects(design.maze)
      or can_collect(design, strategy, land(design.maze, step.from, step.move).situation))
}

// A survey has the situation after any best move.
proof fn leads_on(survey: Survey, strategy: Strategy, from: Situation, move: Direction) {
  require any finding in survey.findings { finding.situation == from }
  require is_best(survey.design, strategy, from, move)

  spec to = land(survey.design.maze, from, move).situation
  claim any finding in survey.findings { finding.situation == to }

  spec situations = survey.findings.map(finding => finding.situation)
  prove leads_to(survey.design, from, to)
  prove situations.has(to)
}

// A survey has the earliest first, so going backward settles where a move leads before the move.
proof fn is_settled_in_time(
  survey: Survey,
  strategy: Strategy,
  leads: Map<Situation, Lead>,
  at: Int,
) {
  require 0 <= at < survey.findings.size, are_right_from(survey, strategy, leads, at + 1)

  spec from = survey.findings[at].situation
  claim every move: Direction {
    if is_best(survey.design, strategy, from, move) {
      to = land(survey.design.maze, from, move).situation
      leads.has(to) == can_collect(survey.design, strategy, to)
    }
  } by {
    leads_on(survey, strategy, from, move)
  }
}

proof fn collecting_turns(
  symmetry: Symmetry,
  design: Design,
  maze: Maze,
  strategy: Strategy,
  from: Situation,
) {
  require symmetry.carries(design.maze, maze), design.maze.has(from.square)
  decreases from.moves_left

  spec version = Design { ..design, maze }
  spec there = symmetry.situation(design.maze, from)
  claim can_collect(version, strategy, there) == can_collect(design, strategy, from)

  if from.moves_left == 0 { return }
  prove every move: Direction {
    (here, turned) = (land(design.maze, from, move), land(maze, there, symmetry.direction(move)))
    is_best(version, strategy, there, symmetry.direction(move))
        == is_best(design, strategy, from, move)
      and turned.points == here.points
      and can_collect(version, strategy, turned.situation)
        == can_collect(design, strategy, here.situation)
  } by {
    best_moves_turn(symmetry, design, version, strategy, from, move)
    landings_turn(symmetry, design.maze, maze, from, move)
    collecting_turns(symmetry, design, maze, strategy, land(design.maze, from, move).situation)
  }
}

proof fn stays_inside(design: Design, strategy: Strategy, steps: [Step], count: Int) {
  require are_best_steps(design, strategy, steps), 0 <= count <= steps.size
  claim design.maze.has(reached(design, steps, count).square)

  if count > 0 { stays_inside(design, strategy, steps, count - 1) }
}

proof fn steps_turn(
  symmetry: Symmetry,
  design: Design,
  maze: Maze,
  strategy: Strategy,
  step: Step,
) {
  require symmetry.carries(design.maze, maze), design.maze.has(step.from.square)
  require step.is_right(design, strategy)

  spec version = Design { ..design, maze }
  spec there = step.turned(symmetry, design.maze)
  claim there.is_right(version, strategy)
  claim land(maze, there.from, there.move).points == land(design.maze, step.from, step.move).points
  claim land(maze, there.from, there.move).situation
    == symmetry.situation(design.maze, land(design.maze, step.from, step.move).situation)

  landings_turn(symmetry, design.maze, maze, step.from, step.move)
  prove every move: Direction {
    is_best(version, strategy, there.from, symmetry.direction(move))
        == is_best(design, strategy, step.from, move)
      and there.best.at(symmetry.direction(move)) == step.best.at(move)
  } by {
    best_moves_turn(symmetry, design, version, strategy, step.from, move)
  }
}

// Steps that pay the same, one for one, win the same.
proof fn win_alike(maze: Maze, here: [Step], other: Maze, there: [Step], count: Int) {
  require there.size == here.size, 0 <= count <= here.size
  require every at, step in here {
    step.from.moves_left > 0
      and there[at].from.moves_left > 0
      and land(other, there[at].from, there[at].move).points
        == land(maze, step.from, step.move).points
  }

  claim points(other, there[..count]) == points(maze, here[..count])

  if count > 0 { win_alike(maze, here, other, there, count - 1) }
}

proof fn routes_turn(
  symmetry: Symmetry,
  design: Design,
  maze: Maze,
  strategy: Strategy,
  here: [Step],
  there: [Step],
) {
  require symmetry.carries(design.maze, maze), is_route(design, strategy, here)
  require there.size == here.size and every at, step in here {
    design.maze.has(step.from.square) and there[at] == step.turned(symmetry, design.maze)
  }

  spec version = Design { ..design, maze }
  claim is_route(version, strategy, there)
  claim points(maze, there) == points(design.maze, here)

  openings_turn(symmetry, design.maze, maze, design.move_limit)
  prove every at, step in here {
    there[at].is_right(version, strategy)
      and land(maze, there[at].from, there[at].move).points
        == land(design.maze, step.from, step.move).points
      and reached(version, there, at + 1)
        == symmetry.situation(design.maze, reached(design, here, at + 1))
  } by {
    steps_turn(symmetry, design, maze, strategy, step)
  }

  win_alike(design.maze, here, maze, there, here.size)
  stays_inside(design, strategy, here, here.size)
  collecting_turns(symmetry, design, maze, strategy, reached(design, here, here.size))
}
