import ./notation { drawn }
import ./samples { Sketch, square }
import ./symmetry { Symmetry }

fn separating_names(survey: Survey, pairs: [Pair]) -> List<Text> {
  survey.separating(pairs).keys().map(found => found.name()).sorted()
}

const fork = Design { maze: drawn("A+2 S . . B+9\n# # # # #\n# # # # #"), move_limit: 3 }

test "a square separates only the pairs that part there" {
  survey = Survey(fork)
  expect separating_names(survey, [:planner_vs_short_sighted]) == ["b1"]
  expect separating_names(survey, [:short_sighted_vs_loss_averse]) == ["b1"]
  expect separating_names(survey, [:planner_vs_loss_averse]) == []
}

test "a square is judged each time that it can be reached" {
  expect Survey(fork).choices_at(square("b1")).map(finding => finding.situation.moves_left)
    == [3, 1, 1]
}

test "a fork that's walled off, or too far away, separates nothing" {
  walled_off = drawn("A+2 . . . B+9\n# # # # #\n. S # # #")
  expect separating_names(Survey(Design { maze: walled_off, move_limit: 5 }), Pair.all) == []

  open = drawn("A+2 . . . B+9\n# . # # #\n. S # # #")
  expect separating_names(Survey(Design { maze: open, move_limit: 5 }), Pair.all) == ["b1"]
  expect separating_names(Survey(Design { maze: open, move_limit: 2 }), Pair.all) == []
}

test "a start with no way out separates nothing" {
  survey = Survey(Design { maze: drawn("S # .\n# . .\n. . A+1") })
  expect survey.findings.size == 1 and survey.separating(Pair.all).size == 0
}

test "surveying a version finds the same as turning the survey" (
  sketch: Sketch,
  symmetry: Symmetry,
) {
  maze = sketch.maze()
  findings = Survey(Design { maze, move_limit: 5 }).findings
  solved = Survey(Design { maze: symmetry.maze(maze), move_limit: 5 }).findings
  expect solved.size == findings.size
  for finding in findings { expect solved.has(finding.turned(symmetry, maze)) }
}

test "each situation is listed once, with the earliest first" (sketch: Sketch) {
  situations = reachable(Design { maze: sketch.maze(), move_limit: 5 })
  expect Set.of(situations).size == situations.size
  expect situations == situations.sorted_by(situation => -situation.moves_left)
}
