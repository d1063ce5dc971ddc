import ./design { Design }
import ./notation { drawn }

fn shown(design: Design, pairs: [Pair]) -> List<Text> {
  marks(Survey(design), pairs)
    .map(
      (square, mark) => "{square.name()} {mark.highlight.name} {mark.finding.situation.moves_left}"
    )
    .sorted()
}

test "each square within reach has a mark, even one where the trial is over" {
  design = Design { maze: drawn("A+2 S . . B+9 .\n# # # # # #\n. . . . . ."), move_limit: 3 }
  expect shown(design, Pair.all)
    == ["a1 plain 2", "b1 direct 3", "c1 plain 2", "d1 plain 1", "e1 plain 0"]
  expect shown(design, [:planner_vs_loss_averse])[1] == "b1 plain 3"
}

// With five moves, everyone takes A first. Someone who wastes two has to choose between A and B.
test "a square that separates only on a later visit is dashed, and shows that visit" {
  design = Design { maze: drawn("A+2 S . . B+9\n# # # # #\n# # # # #"), move_limit: 5 }
  expect shown(design, Pair.all)[1] == "b1 detour 3"
}
