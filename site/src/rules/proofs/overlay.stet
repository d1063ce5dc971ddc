// The lemmas behind the claims on which squares depend on the rewards collected.
part of overlay

// It's enough to compare each choice with the one that's shown.
proof fn hides_if_they_differ(survey: Survey, square: Square, mark: Mark) {
  require survey.has_at(mark.finding, square)
  require not mark.has_arrows or mark.finding.is_choice()

  claim (any finding in survey.findings { mark.hides(finding) })
    == (mark.has_arrows and differ_at(survey, square, mark.finding.situation.moves_left))
}

// Each of the one survey's findings is in the other, turned, and the other has no more.
proof fn surveys_turn(survey: Survey, symmetry: Symmetry, turned: Survey) {
  require is_version(survey, symmetry, turned)
  claim every here in survey.findings {
    any there in turned.findings { is_turned(here, symmetry, survey.design.maze, there) }
  }

  claim every there in turned.findings {
    any here in survey.findings { is_turned(here, symmetry, survey.design.maze, there) }
  }

  findings_turn(survey, symmetry, turned.design.maze)
  lists_all_reachable(turned.design, turned.findings.map(finding => finding.situation))
  prove every here in survey.findings {
    any there in turned.findings { is_turned(here, symmetry, survey.design.maze, there) }
  } by {
    spec situation = symmetry.situation(survey.design.maze, here.situation)
    prove turned.findings.map(finding => finding.situation).has(situation)
    prove every there in turned.findings {
      if there.situation == situation { is_turned(here, symmetry, survey.design.maze, there) }
    }
  }
}

spec fn is_turned(here: Finding, symmetry: Symmetry, maze: Maze, there: Finding) -> Bool {
  maze.has(here.situation.square)
    and there.situation == symmetry.situation(maze, here.situation)
    and there.prediction == symmetry.prediction(here.prediction)
}
