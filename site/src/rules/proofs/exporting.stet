// The lemma behind the claims on the files.
part of exporting

// Choosing among the original's findings picks out the situations that are asked for in a version.
proof fn choices_turn(survey: Survey, symmetry: Symmetry, maze: Maze, selection: Selection) {
  require symmetry.carries(survey.design.maze, maze)
  claim every finding in survey.findings {
    selection.includes(finding) == selection.asks_for(
      Design { ..survey.design, maze },
      symmetry.situation(survey.design.maze, finding.situation),
    )
  }

  findings_turn(survey, symmetry, maze)
  prove every finding in survey.findings {
    selection.includes(finding) == selection.asks_for(
      Design { ..survey.design, maze },
      symmetry.situation(survey.design.maze, finding.situation),
    )
  } by {
    separates_rightly(
      Design { ..survey.design, maze },
      symmetry.situation(survey.design.maze, finding.situation),
      symmetry.prediction(finding.prediction),
    )
  }
}
