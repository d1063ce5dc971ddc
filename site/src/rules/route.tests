import ./design { Design }
import ./examples { Example }
import ./model { Stride, strides, verdicts }
import ./notation { drawn }
import ./samples { Sketch, crowded_design }
import ./trial { Slip }

fn strides_of(survey: Survey, strategy: Strategy) -> List<Stride> {
  maze = survey.design.maze
  route(survey, strategy).map(step => Stride {
    square: land(maze, step.from, step.move).situation.square.name(),
    best: listed(step.best).map(move => land(maze, step.from, move).situation.square.name()),
  })
}

// The squares after the start.
fn squares(design: Design, strategy: Strategy) -> Text {
  strides_of(Survey(design), strategy).map(stride => stride.square).join(" ")
}

test "no move veers, but the strategy chooses knowing that one might" {
  design = Example.three_roads.design()
  expect squares(design, :planner) == "e3 f3 g3 g2"
  expect squares(Design { ..design, slip: 5 }, :planner) == "c3 c2 c1 b1 a1"
}

test "a route doesn't dawdle, though with moves to spare that's just as good" {
  design = Design { maze: drawn(". . .\n. S .\n. A+1 ."), move_limit: 20 }
  expect strides_of(Survey(design), :planner)
    == [Stride { square: "b3", best: ["b1", "c2", "b3", "a2"] }]
}

test "a route goes on through a tie if one of its branches leads to a reward" {
  design = Design { maze: drawn("A+1 . S . .\n# # # # #\n# # # # #"), move_limit: 2, lookahead: 1 }
  expect squares(design, :short_sighted) == "b1 a1"
}

test "a route has no steps if no reward is worth having, or can be had" {
  corridor = each("S -5 A+1", "S # A+1", "S . .")
  expect squares(Design { maze: drawn("{corridor}\n. # #\n# # #") }, each(Strategy.all)) == ""
}

fn expect_model_routes(design: Design) {
  (survey, solved) = (Survey(design), verdicts(design))
  for strategy in Strategy.all {
    expect strides_of(survey, strategy) == strides(design, solved, strategy)
  }
}

test "the examples' routes are the model's" { expect_model_routes(each(Example.all).design()) }

test "so are a crowded maze's" (seed: u32) { expect_model_routes(crowded_design(seed)) }

test "so are a bare maze's, which has more ties" (sketch: Sketch, slip: Slip) {
  expect_model_routes(Design { maze: sketch.maze(), move_limit: 6, slip })
}
