import csv
import ../examples { Example }
import ../model { verdicts }
import ../notation { drawn }
import ../samples { crowded_design }
import ./expected { Row, expect_rows, fork, many_ties, words_of }

test "the CSV's moves and worths are under the right headings" {
  gamble = Design {
    maze: drawn("# # # -5 #\nA+3 . S ~ B+9\n# # # -5 #"),
    move_limit: 2,
    lookahead: 1,
  }

  rows = csv.rows(write(Survey(gamble), Selection { versions: [:rotated_270] }), ',')
  expect rows.size == 4
  filled = List
    .filled_by(rows[0].size, at => "{rows[0][at]}={rows[1][at]}")
    .filter(cell => not cell.ends_with("="))
  expect filled == [
    "version=rotated_270",
    "square=b3",
    "moves_left=2",
    "planner=up",
    "short_sighted=up down",
    "loss_averse=down",
    "separates=planner_vs_loss_averse",
    "planner_up=3.400000",
    "planner_down=3.000000",
    "short_sighted_up=0.000000",
    "short_sighted_down=0.000000",
    "loss_averse_up=0.900000",
    "loss_averse_down=3.000000",
  ]
}

expect write(Survey(fork), Selection { versions: [:mirrored] }).contains("mirrored,d1,3,A,left,")

test "a tie of three or four moves is written in full" {
  file = write(Survey(many_ties), Selection { versions: [:original] })
  (four, three) = ("up right down left", "right down left")
  expect file.contains("original,b2,2,,{four},{four},{four},,")
  expect file.contains("original,b1,1,,{three},{three},{three},,")
}

// The rest reads the file as an experiment would, and has the model solve each version afresh.

fn expect_true_csv(design: Design, selection: Selection) {
  solved = Map.of(
    selection.versions,
    symmetry => (
      "{symmetry.name}",
      verdicts(Design { ..design, maze: symmetry.maze(design.maze) }),
    ),
  )
  var rows = Map.of(selection.versions, symmetry => ("{symmetry.name}", List<Row>()))
  text = write(Survey(design), selection)
  var sheet = csv.named_reader(text, ',')
  while sheet.next() {
    name = words_of(sheet.get("version"))[0]
    row = Row {
      square: words_of(sheet.get("square"))[0],
      moves_left: sheet.get("moves_left")?.to_int() else panic("that isn't a number"),
      collected: words_of(sheet.get("collected")),
      planner: words_of(sheet.get("planner")),
      short_sighted: words_of(sheet.get("short_sighted")),
      loss_averse: words_of(sheet.get("loss_averse")),
      separates: words_of(sheet.get("separates")),
    }

    for at, opinion in solved[name][row.place()].opinions() {
      points =
        Direction.all.map(move => sheet.get("{Strategy.all[at].name}_{move.name}")?.to_float())
      expect opinion.has_points(points, 0.51e-6)  // The CSV rounds to six places.
    }

    rows[name].push(row)
  }

  for name, written in rows {
    expect_rows(written, solved[name], selection.only_separating)
  }
}

test "all eight versions of an example are what the model makes of them" {
  design = each(Example.three_roads, Example.toll_gate, Example.thin_ice, Example.blank).design()
  selection = Selection { versions: Symmetry.all, only_separating: each(false, true) }
  expect_true_csv(design, selection)
}

test "so are any versions of a crowded maze" (
  seed: u32,
  is_chosen: [Bool; 8],
  only_separating: Bool,
) {
  selection = Selection {
    versions: Symmetry.all.filter(symmetry => is_chosen[Int(symmetry)]),
    only_separating,
  }

  expect_true_csv(crowded_design(seed), selection)
}
