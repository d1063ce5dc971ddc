import ./design { Design }
import ./examples { Example }
import ./model { Place, Verdict, follow, verdicts }
import ./notation { drawn }
import ./samples { crowded_design }
import ./symmetry { Symmetry }

fn shown(design: Design, pairs: [Pair]) -> List<Text> {
  marks(Survey(design), pairs)
    .map(
      (square, mark) => "{square.name()} {mark.highlight.name} {mark.finding.situation.moves_left}"
    )
    .sorted()
}

test "each square within reach has a mark, even one where the trial is over" {
  design = Design { maze: drawn("A+2 S . . B+9 .\n# # # # # #\n. . . . . ."), move_limit: 3 }
  expect shown(design, Pair.all)
    == ["a1 plain 2", "b1 direct 3", "c1 plain 2", "d1 plain 1", "e1 plain 0"]
  expect shown(design, [:planner_vs_loss_averse])[1] == "b1 plain 3"
}

// With five moves, everyone takes A first. Someone who wastes two has to choose between A and B.
test "a square that separates only on a later visit is dashed, and shows that visit" {
  design = Design { maze: drawn("A+2 S . . B+9\n# # # # #\n# # # # #"), move_limit: 5 }
  expect shown(design, Pair.all)[1] == "b1 detour 3"
}

// Whether the slow model has more than one set of arrows for this square and number of moves left.
fn model_differs(solved: Map<Place, Verdict>, square: Square, moves_left: Int) -> Bool {
  arrows = solved.keys()
    .filter(place => place.square == square.name() and place.moves_left == moves_left)
    .filter(place => solved[place].is_choice())
    .map(place => solved[place].opinions().map(opinion => opinion.best))
  Set.of(arrows).size > 1
}

fn expect_dependence(design: Design, pairs: [Pair], symmetry: Symmetry) {
  solved = verdicts(design)
  turned = marks(Survey(Design { ..design, maze: symmetry.maze(design.maze) }), pairs)
  for square, mark in marks(Survey(design), pairs) {
    differs = model_differs(solved, square, mark.finding.situation.moves_left)
    expect mark.depends_on_rewards == differs
    expect turned[symmetry.square(design.maze, square)].depends_on_rewards == differs
  }
}

test "a square depends on the rewards just when the model's arrows do, in any version" (
  seed: u32,
  only_pair: Pair?,
  symmetry: Symmetry,
) {
  pairs = Pair.all.filter(pair => only_pair is none or only_pair == pair)
  expect_dependence(crowded_design(seed), pairs, symmetry)
}

test "so it does in each version of the orchard" {
  expect_dependence(Example.orchard.design(), Pair.all, each(Symmetry.all))
}

// Checks every mark against the model, with only what strategies meet in scope.
fn expect_only_met(design: Design, pairs: [Pair]) {
  (survey, solved) = (Survey(design), verdicts(design))
  met = Strategy.all.map(strategy => follow(design, solved, strategy).places)
  all_play = marks(survey, pairs)
  followed = marks(survey, pairs, scope: :followed(Frozen.of(Followers(survey))))
  expect Set.of(followed.keys().map(square => square.name()))
    == Set.of(solved.keys().map(place => place.square))
  for square, mark in followed {
    here = solved.keys().filter(place => place.square == square.name())
    counting = here.filter(
      place => pairs.any(
        pair => solved[place].separates().has(pair.name)
          and (met[Int(pair.first)].has(place) or met[Int(pair.second)].has(place))
      )
    )
    choices =
      here.filter(place => solved[place].is_choice() and met.any(places => places.has(place)))
    candidates = if counting.is_empty() { choices } else { counting }
    place = Place.of(design, mark.finding.situation)

    expect (mark.highlight == :plain) == counting.is_empty()
    expect mark.highlight == :plain or all_play[square].highlight != :plain
    expect mark.has_arrows == not candidates.is_empty()
    expect not mark.has_arrows or candidates.has(place)
    expect candidates.all(other => other.moves_left <= place.moves_left)
    expect (mark.highlight == :detour)
      == (not counting.is_empty() and here.any(other => other.moves_left > place.moves_left))
    expect mark.depends_on_rewards
      == (mark.has_arrows and model_differs(solved, square, place.moves_left))
  }
}

test "the marks of only what strategies meet agree with the model" (seed: u32, only_pair: Pair?) {
  pairs = Pair.all.filter(pair => only_pair is none or only_pair == pair)
  expect_only_met(crowded_design(seed), pairs)
}

test "they agree on the examples" { expect_only_met(each(Example.all).design(), Pair.all) }
