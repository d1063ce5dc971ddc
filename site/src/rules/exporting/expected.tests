// What the tests of mazes.json and predictions.csv share: two designs, and a check of a file's
// rows against the model.
import ../design { Design }
import ../model { Place, Verdict }
import ../notation { drawn }

pub const fork = Design { maze: drawn("A+2 S . .\n# # . .\n# # # B+9"), move_limit: 4 }

// Four moves tie at the start, and three on b1.
pub const many_ties = Design { maze: drawn(". . . .\n. S . .\n. . . A+1"), move_limit: 2 }

pub data Row {
  square: Text,
  moves_left: Int,
  collected: List<Text>,
  planner: List<Text>,
  short_sighted: List<Text>,
  loss_averse: List<Text>,
  separates: List<Text>,
}

pub fn Row.place(self) -> Place {
  Place { square: @square, moves_left: @moves_left, collected: @collected }
}

pub fn expect_rows(rows: [Row], solved: Map<Place, Verdict>, only_separating: Bool) {
  var due = copy solved
  due.retain((_, verdict) => verdict.is_choice())
  if only_separating {
    due.retain((_, verdict) => not verdict.separates().is_empty())
  }

  for row in rows {
    expect due.has(row.place())
    verdict = due.swap_remove(row.place()) else continue
    expect row.separates == verdict.separates()
    expect verdict.opinions().map(opinion => opinion.best.map(move => "{move.name}"))
      == [row.planner, row.short_sighted, row.loss_averse]
  }

  expect due.keys() == []
}

pub fn words_of(cell: Str?) -> List<Text> {
  (cell else panic("a column is missing")).words().list().map(word => "{word}")
}
