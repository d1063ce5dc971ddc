// The lemmas behind the claims on which squares depend on the rewards collected.
part of overlay

// Each of the one survey's findings is in the other, turned, and the other has no more.
proof fn surveys_turn(survey: Survey, symmetry: Symmetry, turned: Survey) {
  require is_version(survey, symmetry, turned)
  claim every here in survey.findings {
    any there in turned.findings { is_turned(here, symmetry, survey.design.maze, there) }
  }

  claim every there in turned.findings {
    any here in survey.findings { is_turned(here, symmetry, survey.design.maze, there) }
  }

  findings_turn(survey, symmetry, turned.design.maze)
  lists_all_reachable(turned.design, turned.findings.map(finding => finding.situation))
  prove every here in survey.findings {
    any there in turned.findings { is_turned(here, symmetry, survey.design.maze, there) }
  } by {
    spec situation = symmetry.situation(survey.design.maze, here.situation)
    prove turned.findings.map(finding => finding.situation).has(situation)
    prove every there in turned.findings {
      if there.situation == situation { is_turned(here, symmetry, survey.design.maze, there) }
    }
  }
}

spec fn is_turned(here: Finding, symmetry: Symmetry, maze: Maze, there: Finding) -> Bool {
  maze.has(here.situation.square)
    and there.situation == symmetry.situation(maze, here.situation)
    and there.prediction == symmetry.prediction(here.prediction)
}

proof fn differences_turn(
  survey: Survey,
  symmetry: Symmetry,
  turned: Survey,
  square: Square,
  moves_left: Int,
) {
  require is_version(survey, symmetry, turned), survey.design.maze.has(square)
  claim differ_at(survey, square, moves_left)
    == differ_at(turned, symmetry.square(survey.design.maze, square), moves_left)

  surveys_turn(survey, symmetry, turned)
}

// The square has a situation with this many moves left that a gold mark, or a plain one, could
// show.
spec fn has_candidate(
  survey: Survey,
  pairs: [Pair],
  square: Square,
  for_gold: Bool,
  moves_left: Int,
) -> Bool {
  opaque

  any finding in survey.findings {
    finding.situation.square == square
      and finding.situation.moves_left == moves_left
      and if for_gold { finding.separates_any(pairs) } else { finding.is_choice() }
  }
}

proof fn candidates_turn(
  survey: Survey,
  symmetry: Symmetry,
  turned: Survey,
  pairs: [Pair],
  square: Square,
  moves_left: Int,
) {
  require is_version(survey, symmetry, turned), survey.design.maze.has(square)
  claim every for_gold: Bool {
    has_candidate(survey, pairs, square, for_gold, moves_left) == has_candidate(
      turned,
      pairs,
      symmetry.square(survey.design.maze, square),
      for_gold,
      moves_left,
    )
  }

  surveys_turn(survey, symmetry, turned)
}

// With all play in scope, a square's candidates settle the moves left that it shows.
proof fn shows_a_candidate(survey: Survey, pairs: [Pair], square: Square) {
  claim if marks(survey, pairs).get(square) is some(mark) {
    (for_gold, shown) = (mark.highlight != :plain, mark.finding.situation.moves_left)
    (has_candidate(survey, pairs, square, for_gold, shown) or not (for_gold or mark.has_arrows))
      and every moves_left: Int {
        (for_gold or not has_candidate(survey, pairs, square, true, moves_left))
          and if has_candidate(survey, pairs, square, for_gold, moves_left) {
            mark.has_arrows and moves_left <= shown
          }
      }
  }

  prove every finding in survey.findings {
    if finding.separates_any(pairs) { finding.is_choice() }
  } by {
    separates_rightly(survey.design, finding.situation, finding.prediction)
  }
}
