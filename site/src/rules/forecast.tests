import ./design { Design }
import ./grid { Direction }
import ./notation { drawn }
import ./samples { Sketch, square }
import ./strategy { Strategy }
import ./survey { Survey }

test "a gamble's lines end at the reward, and its score counts the falls too" {
  survey = Survey(Design { maze: drawn("# # # -5 #\nA+3 . S ~ B+9\n# # # -5 #"), move_limit: 2 })
  forecast = Forecast(Follower(survey, :planner))
  expect forecast.score.to_fixed(6) == "3.400000" and forecast.lines.size == 2
  expect forecast.lines.get((square("c2"), square("d2"))) == 1.0
  expect forecast.lines.get((square("d2"), square("e2"))) == 0.6
}

test "a tie splits the lines" {
  survey = Survey(Design { maze: drawn("S . #\n. A+4 #\n# # #"), move_limit: 2 })
  forecast = Forecast(Follower(survey, :planner))
  expect forecast.score == 4.0 and forecast.lines.values() == [0.5, 0.5, 0.5, 0.5]
}

test "the full planner scores what it expects to, and nobody does better" (
  sketch: Sketch,
  other: Strategy,
) {
  survey = Survey(Design { maze: sketch.maze(), move_limit: 6 })
  expected = Direction.all.filter_map(move => survey.findings[0].points[0].at(move)).max() else 0.0
  expect (Forecast(Follower(survey, :planner)).score - expected).abs() < 1e-9
  expect Forecast(Follower(survey, other)).score < expected + 1e-9
}
