import ./notation { drawn }

fn separating_names(survey: Survey, pairs: [Pair]) -> List<Text> {
  Scope.all_play.separating(survey, pairs).keys().map(found => found.name()).sorted()
}

test "a square separates only the pairs that part there" {
  fork = Design { maze: drawn("A+2 S . . B+9\n# # # # #\n# # # # #"), move_limit: 3 }
  survey = Survey(fork)
  expect separating_names(survey, [:planner_vs_short_sighted]) == ["b1"]
  expect separating_names(survey, [:short_sighted_vs_loss_averse]) == ["b1"]
  expect separating_names(survey, [:planner_vs_loss_averse]) == []
}

test "a fork that's walled off, or too far away, separates nothing" {
  walled_off = drawn("A+2 . . . B+9\n# # # # #\n. S # # #")
  expect separating_names(Survey(Design { maze: walled_off, move_limit: 5 }), Pair.all) == []

  open = drawn("A+2 . . . B+9\n# . # # #\n. S # # #")
  expect separating_names(Survey(Design { maze: open, move_limit: 5 }), Pair.all) == ["b1"]
  expect separating_names(Survey(Design { maze: open, move_limit: 2 }), Pair.all) == []
}

test "a start with no way out separates nothing" {
  survey = Survey(Design { maze: drawn("S # .\n# . .\n. . A+1") })
  expect survey.findings.size == 1 and Scope.all_play.separating(survey, Pair.all).size == 0
}
