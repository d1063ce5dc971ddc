import ./notation { drawn, write }
import ./planner { Planner }
import ./samples { Sketch }

test "each version is the one that its name says" {
  maze = drawn("S # . A+5\n. . . .\n-2 . ~ .")
  expect Symmetry.all.map(symmetry => write(symmetry.maze(maze)).join(" / ")) == [
    "S # . A+5 / . . . . / -2 . ~ .",
    "-2 . S / . . # / ~ . . / . . A+5",
    ". ~ . -2 / . . . . / A+5 . # S",
    "A+5 . . / . . ~ / # . . / S . -2",
    "A+5 . # S / . . . . / . ~ . -2",
    ". . A+5 / ~ . . / . . # / -2 . S",
    "-2 . ~ . / . . . . / S # . A+5",
    "S . -2 / # . . / . . ~ / A+5 . .",
  ]
}

expect Direction.all.map(way => Symmetry.rotated_90.direction(way)) == [:right, :down, :left, :up]
expect Direction.all.map(way => Symmetry.mirrored.direction(way)) == [:up, :left, :down, :right]

test "a turned prediction is what solving the turned maze gives" (
  sketch: Sketch,
  symmetry: Symmetry,
) {
  maze = sketch.maze()
  turned = symmetry.maze(maze)
  var here = Planner(Design { maze }), there = Planner(Design { maze: turned })
  predicted = here.predict(opening(maze, 6))
  solved = there.predict(opening(turned, 6))
  expect symmetry.prediction(predicted) == solved
}
