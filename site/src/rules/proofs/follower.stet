// The lemmas behind the claims on where a follower gets to.
part of follower

// The map has only situations that she gets into, and all that follow from the first `count`.
spec fn are_right_up_to(
  survey: Survey,
  strategy: Strategy,
  until: Pair?,
  found: Map<Situation, F64>,
  count: Int,
) -> Bool {
  found.has(opening(survey.design.maze, survey.design.move_limit))
    and (every to: Situation {
      not found.has(to) or gets_into(survey.design, strategy, until, to)
    })
    and count <= survey.findings.size
    and every at in 0..count {
      from = survey.findings[at].situation
      if gets_into(survey.design, strategy, until, from) and not stops(survey.design, until, from) {
        every to: Situation {
          not follows(survey.design, strategy, from, to) or found.has(to)
        }
      }
    }
}

// A survey has the earliest first, so every way into a situation is tried before its own turn.
proof fn is_found_in_time(
  survey: Survey,
  strategy: Strategy,
  until: Pair?,
  found: Map<Situation, F64>,
  count: Int,
  to: Situation,
) {
  require 0 <= count, are_right_up_to(survey, strategy, until, found, count)
  require count == survey.findings.size or survey.findings[count].situation == to
  claim found.has(to) == gets_into(survey.design, strategy, until, to)

  prove every from: Situation {
    if from.moves_left > to.moves_left and gets_into(survey.design, strategy, until, from) {
      any at in 0..count { survey.findings[at].situation == from }
    }
  } by {
    is_surveyed(survey, strategy, until, from)
  }
}

pub proof fn is_surveyed(survey: Survey, strategy: Strategy, until: Pair?, to: Situation) {
  require gets_into(survey.design, strategy, until, to)
  claim any finding in survey.findings { finding.situation == to }
  decreases max_moves - to.moves_left

  spec situations = survey.findings.map(finding => finding.situation)
  prove every from: Situation {
    if from.moves_left > to.moves_left
        and gets_into(survey.design, strategy, until, from)
        and follows(survey.design, strategy, from, to) {
      situations.has(to)
    }
  } by {
    is_surveyed(survey, strategy, until, from)
    prove leads_to(survey.design, from, to)
    prove situations.has(from)
  }
}

// Stopping at the first separating situation only takes away what comes after one.
proof fn stops_at_first(design: Design, strategy: Strategy, pair: Pair, to: Situation) {
  claim if gets_into(design, strategy, pair, to) { gets_into(design, strategy, none, to) }
  claim if gets_into(design, strategy, none, to) and not gets_into(design, strategy, pair, to) {
    any first: Situation {
      gets_into(design, strategy, pair, first) and tells_apart(design, first, pair)
    }
  }

  decreases max_moves - to.moves_left

  prove every from: Situation {
    if from.moves_left > to.moves_left {
      (not gets_into(design, strategy, pair, from) or gets_into(design, strategy, none, from))
        and (not gets_into(design, strategy, none, from)
          or gets_into(design, strategy, pair, from)
          or any first: Situation {
            gets_into(design, strategy, pair, first) and tells_apart(design, first, pair)
          })
    }
  } by {
    stops_at_first(design, strategy, pair, from)
  }
}

// Every trial comes to a separating situation, or to its end without one.
proof fn meets_or_avoids(design: Design, strategy: Strategy, pair: Pair, from: Situation) {
  require gets_into(design, strategy, pair, from)
  claim can_meet(design, strategy, pair) or can_avoid(design, strategy, pair)
  decreases from.moves_left

  stops_at_first(design, strategy, pair, from)
  if tells_apart(design, from, pair) or is_over(design.maze, from) { return }
  prove every move: Direction {
    if is_best(design, strategy, from, move) {
      can_meet(design, strategy, pair) or can_avoid(design, strategy, pair)
    }
  } by {
    spec to = land(design.maze, from, move).situation
    prove may_follow(design, strategy, from, move)
    meets_or_avoids(design, strategy, pair, to)
  }
}

// To know whether she can meet or avoid one, it's enough to look through a survey.
pub proof fn survey_settles(survey: Survey, strategy: Strategy, pair: Pair) {
  spec design = survey.design
  claim can_meet(design, strategy, pair) == any finding in survey.findings {
    gets_into(design, strategy, pair, finding.situation)
      and tells_apart(design, finding.situation, pair)
  }

  claim can_avoid(design, strategy, pair) == any finding in survey.findings {
    gets_into(design, strategy, pair, finding.situation) and is_over(design.maze, finding.situation)
  }

  claim can_meet(design, strategy, pair) or can_avoid(design, strategy, pair)

  prove every to: Situation {
    if gets_into(design, strategy, pair, to) {
      gets_into(design, strategy, none, to)
        and any finding in survey.findings { finding.situation == to }
    }
  } by {
    stops_at_first(design, strategy, pair, to)
    is_surveyed(survey, strategy, pair, to)
  }

  prove every to: Situation {
    if gets_into(design, strategy, none, to) and tells_apart(design, to, pair) {
      any first: Situation {
        gets_into(design, strategy, pair, first) and tells_apart(design, first, pair)
      }
    }
  }

  meets_or_avoids(design, strategy, pair, opening(design.maze, design.move_limit))
}
