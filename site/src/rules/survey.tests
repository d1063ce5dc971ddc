import ./notation { drawn }
import ./samples { Sketch, square }
import ./symmetry { Symmetry }

test "a square is judged each time that it can be reached" {
  fork = Design { maze: drawn("A+2 S . . B+9\n# # # # #\n# # # # #"), move_limit: 3 }
  expect Survey(fork).choices_at(square("b1")).map(finding => finding.situation.moves_left)
    == [3, 1, 1]
}

test "surveying a version finds the same as turning the survey" (
  sketch: Sketch,
  symmetry: Symmetry,
) {
  maze = sketch.maze()
  findings = Survey(Design { maze, move_limit: 5 }).findings
  solved = Survey(Design { maze: symmetry.maze(maze), move_limit: 5 }).findings
  expect solved.size == findings.size
  for finding in findings { expect solved.has(finding.turned(symmetry, maze)) }
}

test "each situation is listed once, with the earliest first" (sketch: Sketch) {
  situations = reachable(Design { maze: sketch.maze(), move_limit: 5 })
  expect Set.of(situations).size == situations.size
  expect situations == situations.sorted_by(situation => -situation.moves_left)
}
