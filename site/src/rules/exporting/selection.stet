// Which versions and situations are exported. Each version's predictions are the original's,
// turned, and are proved to be what solving that version's own maze would give.
import ../design { Design }
import ../grid { Direction }
import ../maze { Maze }
import ../reach { is_reachable }
import ../strategy { Pair, is_right, separates_rightly, tells_apart }
import ../survey { Finding, Survey, findings_turn }
import ../symmetry { Symmetry }
import ../trial { Situation, can_move }

pub data Selection { versions: List<Symmetry>, only_separating: Bool = false }

pub fn Selection.includes(self, finding: Finding) -> Bool {
  if @only_separating { finding.separates_any(Pair.all) } else { finding.is_choice() }
}

// The situations that a version's predictions have to cover.
pub spec fn Selection.asks_for(self, design: Design, situation: Situation) -> Bool {
  if @only_separating { return is_telling(design, situation) }
  is_reachable(design, situation) and any move: Direction { can_move(design.maze, situation, move) }
}

pub spec fn is_telling(design: Design, situation: Situation) -> Bool {
  is_reachable(design, situation) and any pair: Pair { tells_apart(design, situation, pair) }
}

pub fn turned_findings(
  survey: Survey,
  selection: Selection,
  symmetry: Symmetry,
  maze: Maze,
) -> List<Finding> {
  proved require symmetry.carries(survey.design.maze, maze)
  spec design = Design { ..survey.design, maze }
  claim every finding in result {
    selection.asks_for(design, finding.situation)
      and is_right(design, finding.situation, finding.prediction)
  }

  claim every situation: Situation {
    if selection.asks_for(design, situation) {
      any finding in result { finding.situation == situation }
    }
  }

  proof findings_turn(survey, symmetry, maze)
  proof choices_turn(survey, symmetry, maze, selection)
  survey.findings
    .filter(finding => selection.includes(finding))
    .map(finding => finding.turned(symmetry, survey.design.maze))
}

// Choosing among the original's findings picks out the situations that are asked for in a version.
pub proof fn choices_turn(survey: Survey, symmetry: Symmetry, maze: Maze, selection: Selection) {
  require symmetry.carries(survey.design.maze, maze)
  claim every finding in survey.findings {
    selection.includes(finding) == selection.asks_for(
      Design { ..survey.design, maze },
      symmetry.situation(survey.design.maze, finding.situation),
    )
  }

  findings_turn(survey, symmetry, maze)
  prove every finding in survey.findings {
    selection.includes(finding) == selection.asks_for(
      Design { ..survey.design, maze },
      symmetry.situation(survey.design.maze, finding.situation),
    )
  } by {
    separates_rightly(
      Design { ..survey.design, maze },
      symmetry.situation(survey.design.maze, finding.situation),
      symmetry.prediction(finding.prediction),
    )
  }
}
