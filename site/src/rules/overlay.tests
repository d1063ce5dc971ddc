import ./design { Design }
import ./examples { Example }
import ./model { Place, Verdict, verdicts }
import ./notation { drawn }
import ./samples { crowded_design }
import ./symmetry { Symmetry }

fn shown(design: Design, pairs: [Pair]) -> List<Text> {
  marks(Survey(design), pairs)
    .map(
      (square, mark) => "{square.name()} {mark.highlight.name} {mark.finding.situation.moves_left}"
    )
    .sorted()
}

test "each square within reach has a mark, even one where the trial is over" {
  design = Design { maze: drawn("A+2 S . . B+9 .\n# # # # # #\n. . . . . ."), move_limit: 3 }
  expect shown(design, Pair.all)
    == ["a1 plain 2", "b1 direct 3", "c1 plain 2", "d1 plain 1", "e1 plain 0"]
  expect shown(design, [:planner_vs_loss_averse])[1] == "b1 plain 3"
}

// With five moves, everyone takes A first. Someone who wastes two has to choose between A and B.
test "a square that separates only on a later visit is dashed, and shows that visit" {
  design = Design { maze: drawn("A+2 S . . B+9\n# # # # #\n# # # # #"), move_limit: 5 }
  expect shown(design, Pair.all)[1] == "b1 detour 3"
}

// Whether the slow model has more than one set of arrows for this square and number of moves left.
fn model_differs(solved: Map<Place, Verdict>, square: Square, moves_left: Int) -> Bool {
  arrows = solved.keys()
    .filter(place => place.square == square.name() and place.moves_left == moves_left)
    .filter(place => solved[place].is_choice())
    .map(place => solved[place].opinions().map(opinion => opinion.best))
  Set.of(arrows).size > 1
}

fn expect_dependence(design: Design, pairs: [Pair], symmetry: Symmetry) {
  solved = verdicts(design)
  turned = marks(Survey(Design { ..design, maze: symmetry.maze(design.maze) }), pairs)
  for square, mark in marks(Survey(design), pairs) {
    differs = model_differs(solved, square, mark.finding.situation.moves_left)
    expect mark.depends_on_rewards == differs
    expect turned[symmetry.square(design.maze, square)].depends_on_rewards == differs
  }
}

test "a square depends on the rewards just when the model's arrows do, in any version" (
  seed: u32,
  only_pair: Pair?,
  symmetry: Symmetry,
) {
  pairs = Pair.all.filter(pair => only_pair is none or only_pair == pair)
  expect_dependence(crowded_design(seed), pairs, symmetry)
}

test "so it does in each version of the orchard" {
  expect_dependence(Example.orchard.design(), Pair.all, each(Symmetry.all))
}
