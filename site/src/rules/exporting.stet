// The JSON and the predictions CSV. Each version's predictions are the original's, turned, and are
// proved to be what solving that version's own maze would give.
import json { Json }
import ./design { Design }
import ./exporting/cells { as_line, csv_line, has_word, spaced }
import ./exporting/entry { Entry }
import ./exporting/selection { Selection, choices_turn, is_telling, turned_findings }
import ./grid { Direction, Square }
import ./maze { Letter, Maze }
import ./strategy { Pair, Strategy, is_right }
import ./survey { Finding, Survey, findings_turn }
import ./symmetry { Symmetry }
import ./trial { Situation }

data Bundle is Json { design: Design, only_separating: Bool, versions: List<Version> }
data Reward { letter: Text, square: Text, points: Int }

data Version {
  name: Text,
  maze: Maze,
  start: Text,
  rewards: List<Reward>,
  separating_squares: List<Text>,
  predictions: List<Entry>,
}

pub fn to_json(survey: Survey, selection: Selection) -> Text {
  claim any bundle: Bundle {
    bundle.is_true(survey.design, selection) and result == json.encode(bundle)
  }

  versions = selection.versions.map(symmetry => version(survey, selection, symmetry))
  json.encode(Bundle {
    design: survey.design,
    only_separating: selection.only_separating,
    versions,
  })
}

fn version(survey: Survey, selection: Selection, symmetry: Symmetry) -> Version {
  claim result.is_true(survey.design, selection, symmetry)

  maze = symmetry.maze(survey.design.maze)
  Version {
    name: symmetry.name,
    maze,
    start: maze.start.name(),
    rewards: rewards_in(maze),
    separating_squares: separating_names(survey, symmetry, maze),
    predictions: turned_findings(survey, selection, symmetry, maze)
      .map(finding => Entry(maze, finding)),
  }
}

fn separating_names(survey: Survey, symmetry: Symmetry, maze: Maze) -> List<Text> {
  proved require symmetry.carries(survey.design.maze, maze)
  claim are_the_separating(Design { ..survey.design, maze }, result)

  proof findings_turn(survey, symmetry, maze)
  proof choices_turn(survey, symmetry, maze, Selection { versions: [], only_separating: true })
  survey.separating(Pair.all)
    .map((square, _) => symmetry.square(survey.design.maze, square).name())
    .sorted()
}

fn rewards_in(maze: Maze) -> List<Reward> {
  claim are_the_rewards(maze, result)

  maze.squares().filter_map(square => reward_at(maze, square)).sorted_by(reward => reward.letter)
}

fn reward_at(maze: Maze, square: Square) -> Reward? {
  :reward(letter, points) = maze.tile(square) else return none
  Reward { letter: letter.label, square: square.name(), points }
}

// A row for each version and situation, which also has what every move is worth.
pub fn to_csv(survey: Survey, selection: Selection) -> Text {
  claim any blocks: List<Text> {
    are_true_blocks(survey.design, selection, blocks)
      and result == csv_line(csv_header()) + blocks.join("")
  }

  blocks = selection.versions.map(symmetry => csv_block(survey, selection, symmetry))
  csv_line(csv_header()) + blocks.join("")
}

// One version's rows.
fn csv_block(survey: Survey, selection: Selection, symmetry: Symmetry) -> Text {
  claim is_true_block(survey.design, selection, symmetry, result)

  maze = symmetry.maze(survey.design.maze)
  lines = turned_findings(survey, selection, symmetry, maze)
    .map(finding => csv_row(symmetry, maze, finding))
  prove are_the_lines(Design { ..survey.design, maze }, selection, symmetry, lines)
  lines.join("")
}

fn csv_row(symmetry: Symmetry, maze: Maze, finding: Finding) -> Text {
  claim every design: Design {
    if identical(design.maze, maze) and is_right(design, finding.situation, finding.prediction) {
      line_describes(result, symmetry, design, finding.situation)
    }
  }

  row = Entry(maze, finding)
  cells = csv_cells(symmetry, row) + worth_cells(finding)
  prove spells(cells, row)
  csv_line(cells)
}

fn csv_header() -> List<Text> {
  names: List<Text> = [
    "version", "square", "moves_left", "collected", "planner", "short_sighted", "loss_averse",
    "separates",
  ]
  names
    + Strategy.all.flat_map(strategy => Direction.all.map(move => "{strategy.name}_{move.name}"))
}

fn csv_cells(symmetry: Symmetry, row: Entry) -> List<Text> {
  proved require every label in row.collected { not label.bytes.has(' ') }
  claim spells(result, row) and result[0] == symmetry.name

  [
    symmetry.name,
    row.square,
    "{row.moves_left}",
    spaced(row.collected),
    spelled(row.planner),
    spelled(row.short_sighted),
    spelled(row.loss_averse),
    spaced(row.separates.map(pair => "{pair.name}")),
  ]
}

fn spelled(moves: [Direction]) -> Text {
  // However many moves tie, each is there.
  claim every move: Direction { has_word(result, move.name) == moves.has(move) }

  spaced(moves.map(move => "{move.name}"))
}

fn worth_cells(finding: Finding) -> List<Text> {
  finding.points.flat_map(worths => Direction.all.map(move => worths.at(move)?.to_fixed(6) else ""))
}

// The rest says what it means for a file to be true. None of it is run.

spec fn Bundle.is_true(self, design: Design, selection: Selection) -> Bool {
  @design == design
    and @only_separating == selection.only_separating
    and @versions.size == selection.versions.size
    and every at, symmetry in selection.versions {
      @versions[at].is_true(design, selection, symmetry)
    }
}

// All that a version says is true of its own maze, as if that had been solved afresh.
spec fn Version.is_true(self, original: Design, selection: Selection, symmetry: Symmetry) -> Bool {
  opaque

  design = Design { ..original, maze: @maze }
  @name == symmetry.name
    and symmetry.carries(original.maze, @maze)
    and @start == @maze.start.name()
    and are_the_rewards(@maze, @rewards)
    and are_the_separating(design, @separating_squares)
    and are_the_entries(design, selection, @predictions)
}

spec fn are_the_rewards(maze: Maze, rewards: [Reward]) -> Bool {
  every reward: Reward {
    rewards.has(reward) == any square: Square {
      maze.tile(square) is :reward(letter, points)
        and reward.letter == letter.label
        and reward.square == square.name()
        and reward.points == points
    }
  }
}

spec fn are_the_separating(design: Design, names: [Text]) -> Bool {
  (every name in names {
    any situation: Situation {
      is_telling(design, situation) and situation.square.name() == name
    }
  })
    and every situation: Situation {
      if is_telling(design, situation) { names.has(situation.square.name()) }
    }
}

spec fn are_the_entries(design: Design, selection: Selection, entries: [Entry]) -> Bool {
  (every row in entries {
    any situation: Situation {
      selection.asks_for(design, situation) and row.describes(design, situation)
    }
  })
    and every situation: Situation {
      if selection.asks_for(design, situation) {
        any row in entries { row.describes(design, situation) }
      }
    }
}

spec fn are_true_blocks(design: Design, selection: Selection, blocks: [Text]) -> Bool {
  blocks.size == selection.versions.size and every at, symmetry in selection.versions {
    is_true_block(design, selection, symmetry, blocks[at])
  }
}

spec fn is_true_block(
  original: Design,
  selection: Selection,
  symmetry: Symmetry,
  block: [u8],
) -> Bool {
  opaque

  any maze: Maze {
    symmetry.carries(original.maze, maze) and any lines: List<Text> {
      are_the_lines(Design { ..original, maze }, selection, symmetry, lines)
        and block == lines.join("")
    }
  }
}

spec fn are_the_lines(
  design: Design,
  selection: Selection,
  symmetry: Symmetry,
  lines: [Text],
) -> Bool {
  (every line in lines {
    any situation: Situation {
      selection.asks_for(design, situation) and line_describes(line, symmetry, design, situation)
    }
  })
    and every situation: Situation {
      if selection.asks_for(design, situation) {
        any line in lines { line_describes(line, symmetry, design, situation) }
      }
    }
}

spec fn line_describes(
  line: [u8],
  symmetry: Symmetry,
  design: Design,
  situation: Situation,
) -> Bool {
  opaque

  any cells: List<Text> {
    line == as_line(cells) and any row: Entry {
      row.describes(design, situation) and spells(cells, row) and cells[0] == symmetry.name
    }
  }
}

// This says nothing of the later cells, which have the rounded worths.
spec fn spells(cells: [Text], row: Entry) -> Bool {
  cells.size >= 8
    and cells[1] == row.square
    and cells[2] == signed_decimal(row.moves_left)
    and (every letter: Letter {
      has_word(cells[3], letter.label) == row.collected.has(letter.label)
    })
    and (every move: Direction {
      has_word(cells[4], move.name) == row.planner.has(move)
        and has_word(cells[5], move.name) == row.short_sighted.has(move)
        and has_word(cells[6], move.name) == row.loss_averse.has(move)
    })
    and every pair: Pair { has_word(cells[7], pair.name) == row.separates.has(pair) }
}
