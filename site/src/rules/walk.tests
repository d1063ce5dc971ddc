import ./notation { drawn }
import ./samples { Sketch }

test "a walk slips as often as the planner thinks, and is judged by what was chosen" {
  maze = drawn("# # # -5 #\nA+3 . S ~ B+9\n# # # -4 #")
  var walk = Walk(Frozen.of(Survey(Design { maze, move_limit: 2 }))), scores = List<Int>()
  walk.go(:right, 0)
  for roll in 0..certain {
    walk.go(:right, roll)
    scores.push(walk.score())
    expect walk.footsteps[1].fits(:planner)
    walk.step_back()
  }

  expect [9, -5, -4].map(score => scores.count(other => other == score)) == [12, 4, 4]
}

test "no walk leaves the survey or outlasts the limit" (
  sketch: Sketch,
  moves: List<(Direction, Roll)>,
) {
  var walk = Walk(Frozen.of(Survey(Design { maze: sketch.maze(), move_limit: 5 })))
  for (move, roll) in moves { walk.go(move, roll) }
  expect walk.footsteps.size + walk.now().situation.moves_left == 5
}
