import ../examples { Example }
import ../importing { design_in }
import ../model { verdicts }
import ../notation { drawn }
import ../samples { Sketch, crowded_design, square }
import ../strategy { Strategy }
import ./expected { Row, expect_rows, fork, many_ties, words_of }

test "the JSON has a version's maze, rewards and turned predictions" {
  exported = write(Survey(fork), Selection { versions: [:rotated_90], only_separating: true })
  expect exported
    == [
      `{"design":{"maze":["A+2 S . .","# # . .","# # # B+9"],`,
      `"move_limit":4,"slip_tenths":4,"lookahead":2,"loss_weight_quarters":9},`,
      `"only_separating":true,`,
      `"versions":[{"name":"rotated_90","maze":["# # A+2","# # S","# . .","B+9 . ."],"start":"c2",`,
      `"rewards":[{"letter":"A","square":"c1","points":2},{"letter":"B","square":"a4","points":9}],`,
      `"separating_squares":["c2","c3"],"predictions":[`,
      `{"square":"c2","moves_left":4,"collected":[],`,
      `"planner":["down"],"short_sighted":["up"],"loss_averse":["down"],`,
      `"separates":["planner_vs_short_sighted","short_sighted_vs_loss_averse"]},`,
      `{"square":"c3","moves_left":3,"collected":[],`,
      `"planner":["down","left"],"short_sighted":["up"],"loss_averse":["down","left"],`,
      `"separates":["planner_vs_short_sighted","short_sighted_vs_loss_averse"]}]}]}`,
    ].join("")
}

test "an exported design opens again, even without its original version" (sketch: Sketch) {
  design = Design { maze: sketch.maze(), move_limit: 2, slip: 7, lookahead: 3, loss_weight: 13 }
  expect design_in(write(Survey(design), Selection { versions: [:mirrored] })) == design
}

test "a file opens whatever its only_separating says, and so does an older one that has none" {
  file = write(Survey(fork), Selection { versions: [:original] })
  field = `"only_separating":false,`
  expect file.contains(field)
  stated = each("", `"only_separating":true,`, `"only_separating":"some",`)
  expect design_in(file.replace(field, stated)) == fork
}

test "a tie of four moves is written in full" {
  file = write(Survey(many_ties), Selection { versions: [:original] })
  for strategy in Strategy.all {
    expect file.contains("\"{strategy.name}" + `":["up","right","down","left"]`)
  }
}

test "a square is listed even if it separates only one pair" {
  (pair, corridor) = each(
    (Pair.planner_vs_short_sighted, "# A+3 S -4 B+8 C+4"),
    (Pair.planner_vs_loss_averse, "A+3 . S . -4 B+9"),
    (Pair.short_sighted_vs_loss_averse, "A+6 . S B+1 -4 C+9"),
  )
  maze = drawn("{corridor}\n# # # # # #\n# # # # # #")
  survey = Survey(Design { maze, move_limit: 3, lookahead: 1 })
  expect Pair.all.filter(other => Scope.all_play.separating(survey, [other]).has(maze.start))
    == [pair]

  file = json.decode<JsonFile>(write(survey, Selection { versions: [:original] }))
  expect file.versions[0].separating_squares.has(maze.start.name())
}

// The rest reads the file as an experiment would, and has the model solve each version afresh.

data JsonFile is Json { design: Design, only_separating: Bool, versions: List<JsonVersion> }
data JsonReward { letter: Text, square: Text, points: Int }

data JsonVersion {
  name: Text,
  maze: List<Text>,
  start: Text,
  rewards: List<JsonReward>,
  separating_squares: List<Text>,
  predictions: List<Row>,
}

fn JsonVersion.word_at(self, name: Str) -> Text {
  @maze[square(name).y].words().list()[square(name).x]
}

fn expect_true_json(design: Design, selection: Selection) {
  file = json.decode<JsonFile>(write(Survey(design), selection))
  expect file.design == design and file.only_separating == selection.only_separating
  expect file.versions.map(written => written.name)
    == selection.versions.map(symmetry => "{symmetry.name}")

  rewards = notation.write(design.maze)
    .flat_map(line => words_of(line))
    .filter(word => word.has('+'))
    .sorted()
  for at, written in file.versions {
    maze = drawn(written.maze.join("\n"))
    expect maze == selection.versions[at].maze(design.maze)
    expect written.word_at(written.start) == "S"
    expect written.rewards.map(reward => "{reward.letter}+{reward.points}") == rewards
    expect written.rewards.map(reward => written.word_at(reward.square)) == rewards

    var solved = verdicts(Design { ..design, maze })
    expect_rows(written.predictions, solved, selection.only_separating)
    solved.retain((_, verdict) => not verdict.separates().is_empty())
    var separating = List<Text>()
    for place, _ in solved {
      if not separating.has(place.square) { separating.push(place.square) }
    }

    expect written.separating_squares == separating.sorted()
  }
}

test "all eight versions of an example are what the model makes of them" {
  design = each(Example.three_roads, Example.toll_gate, Example.thin_ice, Example.blank).design()
  selection = Selection { versions: Symmetry.all, only_separating: each(false, true) }
  expect_true_json(design, selection)
}

test "so are any versions of a crowded maze" (
  seed: u32,
  is_chosen: [Bool; 8],
  only_separating: Bool,
) {
  selection = Selection {
    versions: Symmetry.all.filter(symmetry => is_chosen[Int(symmetry)]),
    only_separating,
  }

  expect_true_json(crowded_design(seed), selection)
}
