// No claim says what a view draws, so these read whole boards back, and compare them with the
// proved marks.
import test_tabs { BrowserTab, css, open_tab }
import ./helpers/driving { load_example, only_met, open_design, paint }
import ./helpers/reading { arrows_on, squares_with }
import ./rules/choice { listed }
import ./rules/design { Design }
import ./rules/examples { Example }
import ./rules/follower { Followers }
import ./rules/grid { Square }
import ./rules/maze { Maze }
import ./rules/overlay { Mark }
import ./rules/strategy { Pair, Strategy }
import ./rules/survey { Survey }
import ./rules/symmetry { Symmetry }
import ./views/wording

with test_tabs

fn names_where(maze: Maze, passes: fn(Square) -> Bool) -> Text {
  maze.squares().filter(passes).map(square => square.name()).join(" ")
}

fn expect_drawn(tab: BrowserTab, board: Str, maze: Maze, marks: Map<Square, Mark>) {
  expect squares_with(tab, ".start", board) == maze.start.name()
  expect squares_with(tab, ".wall", board)
    == names_where(maze, square => maze.tile(square) == :wall)
  expect squares_with(tab, ".ice", board) == names_where(maze, square => maze.tile(square) == :ice)
  for highlight in [overlay.Highlight.direct, :detour] {
    expect squares_with(tab, ".highlight.{highlight.name}", board)
      == names_where(maze, square => marks.get(square)?.highlight == highlight)
  }

  expect tab.count(css("{board} .highlight")) == marks.count((_, mark) => mark.highlight != :plain)
  expect squares_with(tab, ".depends", board)
    == names_where(maze, square => marks.get(square)?.depends_on_rewards == true)

  var arrows = 0
  for square, mark in marks {
    if not mark.has_arrows { continue }
    best = Strategy.all.map(strategy => listed(mark.finding.prediction.of(strategy)))
    expect arrows_on(tab, square.name(), board)
      == best.map(moves => moves.map(move => move.arrow).join(""))
    arrows += best.sum(moves => moves.size)
  }

  expect tab.count(css("{board} .arrow")) == arrows
}

test "the board has every square's arrows and highlight, and hatches just those out of reach" {
  (example, only_pair) = each<(Example, Pair?)>(
    (Example.three_roads, none),
    (Example.orchard, none),
    (Example.toll_gate, Pair.planner_vs_loss_averse),
    (Example.thin_ice, Pair.short_sighted_vs_loss_averse),
  )
  tab = open_tab("/")
  load_example(tab, example.title)
  var pairs: List<Pair> = Pair.all
  if only_pair is some(pair) {
    tab.click(css("#{pair.name}"))
    pairs = [pair]
  }

  maze = example.design().maze
  marks = overlay.marks(Survey(example.design()), pairs)
  expect_drawn(tab, "#maze", maze, marks)
  expect squares_with(tab, ".out-of-reach")
    == names_where(maze, square => maze.tile(square) != :wall and not marks.has(square))
}

test "with the switch on, the board and the inspector show the marks of what strategies meet" {
  set_time_limit(120s)
  (example, only_pair) = each<(Example, Pair?)>(
    (Example.three_roads, none),
    (Example.orchard, none),
    (Example.toll_gate, Pair.short_sighted_vs_loss_averse),
  )
  tab = open_tab("/")
  tab.click(only_met)
  load_example(tab, example.title)
  if only_pair is some(pair) { tab.click(css("#{pair.name}")) }

  (maze, survey) = (example.design().maze, Survey(example.design()))
  pairs = Pair.all.filter(pair => only_pair is none or only_pair == pair)
  marks = overlay.marks(survey, pairs, scope: :followed(Frozen.of(Followers(survey))))
  expect_drawn(tab, "#maze", maze, marks)
  expect squares_with(tab, ".out-of-reach")
    == names_where(maze, square => maze.tile(square) != :wall and not marks.has(square))
  for square, mark in marks {
    if not mark.has_arrows { continue }
    situation = mark.finding.situation
    paint(tab, "Inspect", [square.name()])
    expect tab.value("Situation") == wording.situation(maze, situation)
    expect tab.count(css("#inspector option")) == survey.choices_at(square).size
    expect tab.has_text(css("#inspector"), "★") == (mark.highlight != :plain)
    expect tab.texts(css("#maze [data-square={square.name()}] .moves-left")).join("")
      == if mark.highlight == :plain { "" } else { "{situation.moves_left}" }
  }
}

test "each preview has what solving its own maze would highlight" {
  tab = open_tab("/")
  load_example(tab, Example.toll_gate.title)
  tab.click("Export")
  design = Example.toll_gate.design()
  for symmetry in Symmetry.all {
    maze = symmetry.maze(design.maze)
    var marks = overlay.marks(Survey(Design { ..design, maze }), Pair.all)
    marks.retain((_, mark) => mark.highlight != :plain)
    expect_drawn(tab, "#{symmetry.name}", maze, marks)
  }
}

// Where a strategy's four arrows are on c2, and how far each is turned from pointing up.
fn placements(tab: BrowserTab, strategy: Strategy) -> Text {
  transforms = ["up", "right", "down", "left"].map(move => {
    arrow = css("#maze [data-square=c2] [data-move={move}]:has(.{strategy.name})")
    tab.attribute(arrow, "transform") else ""
  })

  transforms.join(", ").replace("translate", "").replace(" rotate", "")
}

test "in a four-way tie, each arrow points its own way and has its own place" {
  tab = open_design(`{"move_limit":1,"maze":[". . . A+1",". . S .",". . . ."]}`)
  expect Strategy.all.map(strategy => placements(tab, strategy)) == [
    "(-18 -36)(0), (36 -18)(90), (-18 36)(180), (-36 -18)(270)",
    "(0 -36)(0), (36 0)(90), (0 36)(180), (-36 0)(270)",
    "(18 -36)(0), (36 18)(90), (18 36)(180), (-36 18)(270)",
  ]
  expect tab.count(css("#maze [data-square=c2][transform='translate(250 150)'] .arrow")) == 12
  expect tab.count(css("#inspector mark")) == 12 and tab.count(css(".tie")) == 3
}
