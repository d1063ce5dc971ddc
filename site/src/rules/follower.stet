// Where a strategy's follower gets to. She plays from the start, picks evenly among that strategy's
// best moves, and slips as usual.
import ./choice { listed }
import ./design { Design }
import ./grid { Direction }
import ./reach { leads_to }
import ./strategy { Pair, Strategy, is_best, is_right, separates_rightly, tells_apart }
import ./survey { Finding, Survey }
import ./trial { Landing, Situation, certain, chance, is_over, land, max_moves, opening }

part proofs/follower

// One of the strategy's best moves has some chance of going this way.
spec fn may_follow(design: Design, strategy: Strategy, from: Situation, way: Direction) -> Bool {
  from.moves_left > 0 and any move: Direction {
    is_best(design, strategy, from, move)
      and chance(design.maze, design.slip, from.square, move, way) > 0
  }
}

spec fn follows(design: Design, strategy: Strategy, from: Situation, to: Situation) -> Bool {
  any way: Direction {
    may_follow(design, strategy, from, way) and land(design.maze, from, way).situation == to
  }
}

spec fn stops(design: Design, until: Pair?, at: Situation) -> Bool {
  until is some(pair) and tells_apart(design, at, pair)
}

// She has some chance of getting there, with no situation on the way that separates `until`.
pub spec fn gets_into(design: Design, strategy: Strategy, until: Pair?, to: Situation) -> Bool {
  decreases max_moves - to.moves_left

  to == opening(design.maze, design.move_limit) or any from: Situation {
    from.moves_left > to.moves_left
      and gets_into(design, strategy, until, from)
      and not stops(design, until, from)
      and follows(design, strategy, from, to)
  }
}

pub spec fn can_meet(design: Design, strategy: Strategy, pair: Pair) -> Bool {
  any at: Situation {
    gets_into(design, strategy, none, at) and tells_apart(design, at, pair)
  }
}

// She can get to the end of a trial with no situation on the way that separates the pair.
pub spec fn can_avoid(design: Design, strategy: Strategy, pair: Pair) -> Bool {
  any end: Situation {
    gets_into(design, strategy, pair, end) and is_over(design.maze, end)
  }
}

// One way on from a situation, and how likely it is that a trial goes that way.
pub data Transition { from: Situation, landing: Landing, likelihood: F64 }

// `likelihoods` has each situation that she can get into, and `transitions` has the earliest first.
pub data Follower { likelihoods: Map<Situation, F64>, transitions: List<Transition> }

// She's followed no further than the first situation that separates `until`, if that's given.
pub fn Follower.new(survey: Survey, strategy: Strategy, until: Pair? = none) -> Follower {
  claim every situation: Situation {
    result.likelihoods.has(situation) == gets_into(survey.design, strategy, until, situation)
  }

  var likelihoods = Map<Situation, F64>(), transitions = List<Transition>()
  likelihoods[opening(survey.design.maze, survey.design.move_limit)] = 1.0
  for at, finding in survey.findings {
    invariant are_right_up_to(survey, strategy, until, likelihoods, at)

    proof is_found_in_time(survey, strategy, until, likelihoods, at, finding.situation)
    proof separates_rightly(survey.design, finding.situation, finding.prediction)
    likelihood = likelihoods.get(finding.situation) else continue
    if until is some(pair) and finding.prediction.separates(pair) { continue }
    next = transitions_from(survey.design, finding, strategy, likelihood)
    spec before = likelihoods
    for done, transition in next {
      invariant every to: Situation {
        likelihoods.has(to)
          == (before.has(to) or any taken in next[..done] { taken.landing.situation == to })
      }

      likelihoods.get_or_insert(transition.landing.situation, 0.0) += transition.likelihood
      transitions.push(transition)
    }
  }

  prove every situation: Situation {
    likelihoods.has(situation) == gets_into(survey.design, strategy, until, situation)
  } by {
    is_found_in_time(survey, strategy, until, likelihoods, survey.findings.size, situation)
  }

  Follower { likelihoods, transitions }
}

// Shares out the likelihood of being in the finding's situation among the ways on from it.
fn transitions_from(
  design: Design,
  finding: Finding,
  strategy: Strategy,
  likelihood: F64,
) -> List<Transition> {
  proved require is_right(design, finding.situation, finding.prediction)
  claim every to: Situation {
    (any transition in result { transition.landing.situation == to })
      == follows(design, strategy, finding.situation, to)
  }

  (from, moves) = (finding.situation, listed(finding.prediction.of(strategy)))
  var transitions = List<Transition>()
  for done, way in Direction.all {
    invariant every to: Situation {
      (any transition in transitions { transition.landing.situation == to })
        == any tried: Direction {
          Int(tried) < done
            and may_follow(design, strategy, from, tried)
            and land(design.maze, from, tried).situation == to
        }
    }

    odds = moves.sum(move => chance(design.maze, design.slip, from.square, move, way))
    prove (odds > 0) == may_follow(design, strategy, from, way)
    if odds == 0 { continue }
    share = F64(odds) / F64(certain * moves.size)
    transitions.push(Transition {
      from,
      landing: land(design.maze, from, way),
      likelihood: likelihood * share,
    })
  }

  transitions
}

// A follower for each strategy, through the whole trial.
pub type Followers { planner: Follower, short_sighted: Follower, loss_averse: Follower }

pub fn Followers.new(survey: Survey) -> Followers {
  claim result.are_of(survey.design)

  Followers {
    planner: Follower(survey, :planner),
    short_sighted: Follower(survey, :short_sighted),
    loss_averse: Follower(survey, :loss_averse),
  }
}

pub spec fn Followers.are_of(self, design: Design) -> Bool {
  every strategy: Strategy {
    every situation: Situation {
      @of(strategy).likelihoods.has(situation) == gets_into(design, strategy, none, situation)
    }
  }
}

pub fn Followers.of(self, strategy: Strategy) -> read Follower {
  match strategy {
    :planner => @planner
    :short_sighted => @short_sighted
    :loss_averse => @loss_averse
  }
}
