// What the board shows on each square.
import ./design { Design }
import ./follower { Followers, gets_into, is_surveyed }
import ./grid { Square }
import ./maze { Maze }
import ./reach { lists_all_reachable }
import ./scope { Scope }
import ./strategy { Pair, Strategy, separates_rightly, tells_apart }
import ./survey { Finding, Survey, findings_turn }
import ./symmetry { Symmetry }
import ./trial { Situation }

part proofs/overlay

// A square may separate strategies as soon as it can be reached, or only after a detour.
pub type Highlight = plain | direct | detour

// The arrows and the highlight come from the same finding, so they can't contradict each other.
// A mark that has no arrows only says that its square can be reached.
pub data Mark {
  finding: Finding,
  highlight: Highlight,
  has_arrows: Bool = true,
  depends_on_rewards: Bool = false,
}

spec fn Mark.could_show(self, finding: Finding, pairs: [Pair], scope: Scope) -> Bool {
  if @highlight == :plain { scope.has_choice(finding) } else { scope.counts(finding, pairs) }
}

spec fn is_choice_at(finding: Finding, square: Square, moves_left: Int) -> Bool {
  finding.situation.square == square
    and finding.situation.moves_left == moves_left
    and finding.is_choice()
}

spec fn differ_at(survey: Survey, square: Square, moves_left: Int) -> Bool {
  opaque

  any one in survey.findings {
    is_choice_at(one, square, moves_left) and any other in survey.findings {
      is_choice_at(other, square, moves_left)
        and any strategy: Strategy { one.prediction.of(strategy) != other.prediction.of(strategy) }
    }
  }
}

// A mark for each square that can be reached.
pub fn marks(survey: Survey, pairs: [Pair], scope: Scope = :all_play) -> Map<Square, Mark> {
  // No square is missed where a separating situation counts.
  claim every finding in survey.findings {
    if scope.counts(finding, pairs) {
      result.get(finding.situation.square) is some(mark) and mark.highlight != :plain
    }
  }

  // No other square is highlighted.
  claim every _, mark in result {
    if mark.highlight != :plain { scope.counts(mark.finding, pairs) }
  }

  // Just the reachable squares have marks, so just the others are drawn as out of reach, and each
  // has its own arrows.
  claim every finding in survey.findings { result.has(finding.situation.square) }
  claim every square, mark in result { survey.has_at(mark.finding, square) }

  // A highlighted square shows the earliest situation that counts, and any other square the
  // earliest choice that's in scope. It's without arrows just when there's no such choice.
  claim every _, mark in result { mark.has_arrows == scope.has_choice(mark.finding) }
  claim every finding in survey.findings {
    if result.get(finding.situation.square) is some(mark)
        and mark.could_show(finding, pairs, scope) {
      mark.could_show(mark.finding, pairs, scope)
        and mark.finding.situation.moves_left >= finding.situation.moves_left
    }
  }

  // A highlight is dashed just when its square can be reached sooner.
  claim every square, mark in result {
    if mark.highlight != :plain {
      (mark.highlight == :detour) == any sooner in survey.findings {
        sooner.situation.square == square
          and sooner.situation.moves_left > mark.finding.situation.moves_left
      }
    }
  }

  // A square's arrows depend on the rewards collected just when some strategy's best moves aren't
  // the same in all of its choices, in scope or not, that have as many moves left as the one shown.
  claim every square, mark in result {
    mark.depends_on_rewards
      == (mark.has_arrows and differ_at(survey, square, mark.finding.situation.moves_left))
  }

  arrivals = survey.earliest(_ => true)
  choices = survey.earliest(finding => scope.has_choice(finding))
  separating = scope.separating(survey, pairs)
  prove every _, finding in separating { scope.has_choice(finding) } by {
    separates_rightly(survey.design, finding.situation, finding.prediction)
  }

  var marks = Map<Square, Mark>()
  for square, arrival in arrivals {
    invariant every other: Square {
      if arrivals.get(other) is some(first) and not _rest.has(other) {
        marks.get(other) is some(mark)
          and identical(mark, mark_for(survey, first, choices.get(other), separating.get(other)))
      } else {
        not marks.has(other)
      }
    }

    marks[square] = mark_for(survey, arrival, choices.get(square), separating.get(square))
  }

  marks
}

// One square's mark, from its earliest situation, its earliest choice that's in scope, and its
// earliest situation that counts, which makes it gold.
fn mark_for(survey: Survey, arrival: Finding, choice: read Finding?, gold: read Finding?) -> Mark {
  shown = gold
    else choice
    else return Mark { finding: arrival, highlight: :plain, has_arrows: false }
  is_direct = shown.situation.moves_left == arrival.situation.moves_left
  Mark {
    finding: shown,
    highlight: if gold is none { :plain } else if is_direct { :direct } else { :detour },
    depends_on_rewards: hides_other_arrows(survey, shown),
  }
}

// Some choice on the same square, with as many moves left, has other arrows than the one shown.
fn hides_other_arrows(survey: Survey, shown: Finding) -> Bool {
  claim if survey.has_at(shown, shown.situation.square) and shown.is_choice() {
    result == differ_at(survey, shown.situation.square, shown.situation.moves_left)
  }

  survey.with_moves_left(shown.situation.moves_left).any(
    other => other.situation.square == shown.situation.square
      and other.is_choice()
      and other.prediction != shown.prediction
  )
}

// What the switch, "Only what strategies meet", does to the gold.
pub proof fn gold_is_met(
  survey: Survey,
  pairs: [Pair],
  followers: Frozen<Followers>,
  square: Square,
) {
  require followers.value.are_of(survey.design)

  spec on = marks(survey, pairs, scope: :followed(followers))
  spec off = marks(survey, pairs)

  // It never adds a gold square.
  claim if is_gold(on, square) { is_gold(off, square) }

  // It keeps just those where a situation counts.
  claim is_gold(on, square) == any situation: Situation {
    situation.square == square and counts(survey.design, situation, pairs)
  }

  prove every finding in survey.findings {
    Scope.followed(followers).counts(finding, pairs)
      == counts(survey.design, finding.situation, pairs)
  } by {
    separates_rightly(survey.design, finding.situation, finding.prediction)
  }

  prove every situation: Situation {
    if counts(survey.design, situation, pairs) {
      any finding in survey.findings { finding.situation == situation }
    }
  } by {
    prove every strategy: Strategy {
      if gets_into(survey.design, strategy, none, situation) {
        any finding in survey.findings { finding.situation == situation }
      }
    } by {
      is_surveyed(survey, strategy, none, situation)
    }
  }
}

spec fn is_gold(marks: Map<Square, Mark>, square: Square) -> Bool {
  marks.get(square) is some(mark) and mark.highlight != :plain
}

// It separates one of the pairs, and a follower of one of that pair's strategies can get into it.
spec fn counts(design: Design, situation: Situation, pairs: [Pair]) -> Bool {
  any pair in pairs {
    tells_apart(design, situation, pair)
      and (gets_into(design, pair.first, none, situation)
        or gets_into(design, pair.second, none, situation))
  }
}

// Solving a rotated or mirrored maze afresh marks just the correspondingly turned squares, even
// where it shows another of several equally early situations.
pub proof fn marks_turn(
  survey: Survey,
  symmetry: Symmetry,
  turned: Survey,
  pairs: [Pair],
  square: Square,
) {
  require is_version(survey, symmetry, turned), survey.design.maze.has(square)

  spec there = symmetry.square(survey.design.maze, square)
  claim marks(turned, pairs).get(there)?.depends_on_rewards
    == marks(survey, pairs).get(square)?.depends_on_rewards

  // On either board, the candidates settle the moves left that a square shows.
  shows_a_candidate(survey, pairs, square)
  shows_a_candidate(turned, pairs, there)
  prove every moves_left: Int {
    differ_at(survey, square, moves_left) == differ_at(turned, there, moves_left)
  } by {
    differences_turn(survey, symmetry, turned, square, moves_left)
  }

  // Both squares have the same candidates, so they show as many moves left.
  prove every moves_left: Int {
    every for_gold: Bool {
      has_candidate(survey, pairs, square, for_gold, moves_left)
        == has_candidate(turned, pairs, there, for_gold, moves_left)
    }
  } by {
    candidates_turn(survey, symmetry, turned, pairs, square, moves_left)
  }

  prove marks(turned, pairs).has(there) == marks(survey, pairs).has(square) by {
    surveys_turn(survey, symmetry, turned)
  }
}

spec fn is_version(survey: Survey, symmetry: Symmetry, turned: Survey) -> Bool {
  symmetry.carries(survey.design.maze, turned.design.maze)
    and identical(turned.design, Design { ..survey.design, maze: turned.design.maze })
}
