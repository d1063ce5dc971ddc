import csv
import ./examples { Example }
import ./importing { design_in }
import ./model { Place, Verdict, verdicts }
import ./notation { drawn }
import ./samples { Sketch, crowded_design, square }

const fork = Design { maze: drawn("A+2 S . .\n# # . .\n# # # B+9"), move_limit: 4 }

test "the JSON has a version's maze, rewards and turned predictions" {
  exported = to_json(Survey(fork), Selection { versions: [:rotated_90], only_separating: true })
  expect exported
    == [
      `{"design":{"maze":["A+2 S . .","# # . .","# # # B+9"],`,
      `"move_limit":4,"slip_tenths":4,"lookahead":2,"loss_weight_quarters":9},`,
      `"only_separating":true,`,
      `"versions":[{"name":"rotated_90","maze":["# # A+2","# # S","# . .","B+9 . ."],"start":"c2",`,
      `"rewards":[{"letter":"A","square":"c1","points":2},{"letter":"B","square":"a4","points":9}],`,
      `"separating_squares":["c2","c3"],"predictions":[`,
      `{"square":"c2","moves_left":4,"collected":[],`,
      `"planner":["down"],"short_sighted":["up"],"loss_averse":["down"],`,
      `"separates":["planner_vs_short_sighted","short_sighted_vs_loss_averse"]},`,
      `{"square":"c3","moves_left":3,"collected":[],`,
      `"planner":["down","left"],"short_sighted":["up"],"loss_averse":["down","left"],`,
      `"separates":["planner_vs_short_sighted","short_sighted_vs_loss_averse"]}]}]}`,
    ].join("")
}

test "the CSV's moves and worths are under the right headings" {
  gamble = Design {
    maze: drawn("# # # -5 #\nA+3 . S ~ B+9\n# # # -5 #"),
    move_limit: 2,
    lookahead: 1,
  }

  rows = csv.rows(to_csv(Survey(gamble), Selection { versions: [:rotated_270] }), ',')
  expect rows.size == 4
  filled = List
    .filled_by(rows[0].size, at => "{rows[0][at]}={rows[1][at]}")
    .filter(cell => not cell.ends_with("="))
  expect filled == [
    "version=rotated_270",
    "square=b3",
    "moves_left=2",
    "planner=up",
    "short_sighted=up down",
    "loss_averse=down",
    "separates=planner_vs_loss_averse",
    "planner_up=3.400000",
    "planner_down=3.000000",
    "short_sighted_up=0.000000",
    "short_sighted_down=0.000000",
    "loss_averse_up=0.900000",
    "loss_averse_down=3.000000",
  ]
}

expect to_csv(Survey(fork), Selection { versions: [:mirrored] }).contains("mirrored,d1,3,A,left,")

test "an exported design opens again, even without its original version" (sketch: Sketch) {
  design = Design { maze: sketch.maze(), move_limit: 2, slip: 7, lookahead: 3, loss_weight: 13 }
  expect design_in(to_json(Survey(design), Selection { versions: [:mirrored] })) == design
}

test "a file opens whatever its only_separating says, and so does an older one that has none" {
  file = to_json(Survey(fork), Selection { versions: [:original] })
  field = `"only_separating":false,`
  expect file.contains(field)
  stated = each("", `"only_separating":true,`, `"only_separating":"some",`)
  expect design_in(file.replace(field, stated)) == fork
}

test "a tie of three or four moves is written in full" {
  survey = Survey(Design { maze: drawn(". . . .\n. S . .\n. . . A+1"), move_limit: 2 })
  selection = Selection { versions: [:original] }
  (four, three) = ("up right down left", "right down left")
  expect to_csv(survey, selection).contains("original,b2,2,,{four},{four},{four},,")
  expect to_csv(survey, selection).contains("original,b1,1,,{three},{three},{three},,")
  for strategy in Strategy.all {
    expect to_json(survey, selection)
      .contains("\"{strategy.name}" + `":["up","right","down","left"]`)
  }
}

test "a square is listed even if it separates only one pair" {
  (pair, corridor) = each(
    (Pair.planner_vs_short_sighted, "# A+3 S -4 B+8 C+4"),
    (Pair.planner_vs_loss_averse, "A+3 . S . -4 B+9"),
    (Pair.short_sighted_vs_loss_averse, "A+6 . S B+1 -4 C+9"),
  )
  maze = drawn("{corridor}\n# # # # # #\n# # # # # #")
  survey = Survey(Design { maze, move_limit: 3, lookahead: 1 })
  expect Pair.all.filter(other => survey.separating([other]).has(maze.start)) == [pair]

  file = json.decode<JsonFile>(to_json(survey, Selection { versions: [:original] }))
  expect file.versions[0].separating_squares.has(maze.start.name())
}

// The rest reads the files as an experiment would, and has the model solve each version afresh.

data JsonFile is Json { design: Design, only_separating: Bool, versions: List<JsonVersion> }
data JsonReward { letter: Text, square: Text, points: Int }

data JsonVersion {
  name: Text,
  maze: List<Text>,
  start: Text,
  rewards: List<JsonReward>,
  separating_squares: List<Text>,
  predictions: List<Row>,
}

data Row {
  square: Text,
  moves_left: Int,
  collected: List<Text>,
  planner: List<Text>,
  short_sighted: List<Text>,
  loss_averse: List<Text>,
  separates: List<Text>,
}

fn Row.place(self) -> Place {
  Place { square: @square, moves_left: @moves_left, collected: @collected }
}

fn JsonVersion.word_at(self, name: Str) -> Text {
  @maze[square(name).y].words().list()[square(name).x]
}

fn expect_rows(rows: [Row], solved: Map<Place, Verdict>, only_separating: Bool) {
  var due = copy solved
  due.retain((_, verdict) => verdict.is_choice())
  if only_separating {
    due.retain((_, verdict) => not verdict.separates().is_empty())
  }

  for row in rows {
    expect due.has(row.place())
    verdict = due.swap_remove(row.place()) else continue
    expect row.separates == verdict.separates()
    expect verdict.opinions().map(opinion => opinion.best.map(move => "{move.name}"))
      == [row.planner, row.short_sighted, row.loss_averse]
  }

  expect due.keys() == []
}

fn expect_true_json(design: Design, selection: Selection) {
  file = json.decode<JsonFile>(to_json(Survey(design), selection))
  expect file.design == design and file.only_separating == selection.only_separating
  expect file.versions.map(written => written.name)
    == selection.versions.map(symmetry => "{symmetry.name}")

  rewards = notation.write(design.maze)
    .flat_map(line => words_of(line))
    .filter(word => word.has('+'))
    .sorted()
  for at, written in file.versions {
    maze = drawn(written.maze.join("\n"))
    expect maze == selection.versions[at].maze(design.maze)
    expect written.word_at(written.start) == "S"
    expect written.rewards.map(reward => "{reward.letter}+{reward.points}") == rewards
    expect written.rewards.map(reward => written.word_at(reward.square)) == rewards

    var solved = verdicts(Design { ..design, maze })
    expect_rows(written.predictions, solved, selection.only_separating)
    solved.retain((_, verdict) => not verdict.separates().is_empty())
    var separating = List<Text>()
    for place, _ in solved {
      if not separating.has(place.square) { separating.push(place.square) }
    }

    expect written.separating_squares == separating.sorted()
  }
}

fn words_of(cell: Str?) -> List<Text> {
  (cell else panic("a column is missing")).words().list().map(word => "{word}")
}

fn expect_true_csv(design: Design, selection: Selection) {
  solved = Map.of(
    selection.versions,
    symmetry => (
      "{symmetry.name}",
      verdicts(Design { ..design, maze: symmetry.maze(design.maze) }),
    ),
  )
  var rows = Map.of(selection.versions, symmetry => ("{symmetry.name}", List<Row>()))
  text = to_csv(Survey(design), selection)
  var sheet = csv.named_reader(text, ',')
  while sheet.next() {
    name = words_of(sheet.get("version"))[0]
    row = Row {
      square: words_of(sheet.get("square"))[0],
      moves_left: sheet.get("moves_left")?.to_int() else panic("that isn't a number"),
      collected: words_of(sheet.get("collected")),
      planner: words_of(sheet.get("planner")),
      short_sighted: words_of(sheet.get("short_sighted")),
      loss_averse: words_of(sheet.get("loss_averse")),
      separates: words_of(sheet.get("separates")),
    }

    for at, opinion in solved[name][row.place()].opinions() {
      points =
        Direction.all.map(move => sheet.get("{Strategy.all[at].name}_{move.name}")?.to_float())
      expect opinion.has_points(points, 0.51e-6)  // The CSV rounds to six places.
    }

    rows[name].push(row)
  }

  for name, written in rows {
    expect_rows(written, solved[name], selection.only_separating)
  }
}

test "all eight versions of an example are what the model makes of them" {
  design = each(Example.three_roads, Example.toll_gate, Example.thin_ice, Example.blank).design()
  selection = Selection { versions: Symmetry.all, only_separating: each(false, true) }
  expect_true_json(design, selection)
  expect_true_csv(design, selection)
}

test "so are any versions of a crowded maze" (
  seed: u32,
  is_chosen: [Bool; 8],
  only_separating: Bool,
) {
  selection = Selection {
    versions: Symmetry.all.filter(symmetry => is_chosen[Int(symmetry)]),
    only_separating,
  }

  expect_true_json(crowded_design(seed), selection)
  expect_true_csv(crowded_design(seed), selection)
}
