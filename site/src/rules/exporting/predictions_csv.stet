// predictions.csv, which is proved to be true of each version's own maze, apart from its worths.
import ../design { Design }
import ../grid { Direction }
import ../maze { Letter, Maze }
import ../strategy { Pair, Strategy, is_right }
import ../survey { Finding, Survey }
import ../symmetry { Symmetry }
import ../trial { Situation }
import ./cells { as_line, csv_line, has_word, spaced }
import ./entry { Entry }
import ./selection { Selection, turned_findings }

// A row for each version and situation, which also has what every move is worth.
pub fn write(survey: Survey, selection: Selection) -> Text {
  claim any blocks: List<Text> {
    are_true_blocks(survey.design, selection, blocks)
      and result == csv_line(heading()) + blocks.join("")
  }

  blocks = selection.versions.map(symmetry => version_block(survey, selection, symmetry))
  csv_line(heading()) + blocks.join("")
}

// One version's rows.
fn version_block(survey: Survey, selection: Selection, symmetry: Symmetry) -> Text {
  claim is_true_block(survey.design, selection, symmetry, result)

  maze = symmetry.maze(survey.design.maze)
  lines = turned_findings(survey, selection, symmetry, maze)
    .map(finding => situation_line(symmetry, maze, finding))
  prove are_the_lines(Design { ..survey.design, maze }, selection, symmetry, lines)
  lines.join("")
}

fn situation_line(symmetry: Symmetry, maze: Maze, finding: Finding) -> Text {
  claim every design: Design {
    if identical(design.maze, maze) and is_right(design, finding.situation, finding.prediction) {
      line_describes(result, symmetry, design, finding.situation)
    }
  }

  row = Entry(maze, finding)
  cells = entry_cells(symmetry, row) + worth_cells(finding)
  prove spells(cells, row)
  csv_line(cells)
}

fn heading() -> List<Text> {
  names: List<Text> = [
    "version", "square", "moves_left", "collected", "planner", "short_sighted", "loss_averse",
    "separates",
  ]
  names
    + Strategy.all.flat_map(strategy => Direction.all.map(move => "{strategy.name}_{move.name}"))
}

fn entry_cells(symmetry: Symmetry, row: Entry) -> List<Text> {
  proved require every label in row.collected { not label.bytes.has(' ') }
  claim spells(result, row) and result[0] == symmetry.name

  [
    symmetry.name,
    row.square,
    "{row.moves_left}",
    spaced(row.collected),
    spelled(row.planner),
    spelled(row.short_sighted),
    spelled(row.loss_averse),
    spaced(row.separates.map(pair => "{pair.name}")),
  ]
}

fn spelled(moves: [Direction]) -> Text {
  // However many moves tie, each is there.
  claim every move: Direction { has_word(result, move.name) == moves.has(move) }

  spaced(moves.map(move => "{move.name}"))
}

fn worth_cells(finding: Finding) -> List<Text> {
  finding.points.flat_map(worths => Direction.all.map(move => worths.at(move)?.to_fixed(6) else ""))
}

// The rest says what it means for the file to be true. None of it is run.

spec fn are_true_blocks(design: Design, selection: Selection, blocks: [Text]) -> Bool {
  blocks.size == selection.versions.size and every at, symmetry in selection.versions {
    is_true_block(design, selection, symmetry, blocks[at])
  }
}

spec fn is_true_block(
  original: Design,
  selection: Selection,
  symmetry: Symmetry,
  block: [u8],
) -> Bool {
  opaque

  any maze: Maze {
    symmetry.carries(original.maze, maze) and any lines: List<Text> {
      are_the_lines(Design { ..original, maze }, selection, symmetry, lines)
        and block == lines.join("")
    }
  }
}

spec fn are_the_lines(
  design: Design,
  selection: Selection,
  symmetry: Symmetry,
  lines: [Text],
) -> Bool {
  (every line in lines {
    any situation: Situation {
      selection.asks_for(design, situation) and line_describes(line, symmetry, design, situation)
    }
  })
    and every situation: Situation {
      if selection.asks_for(design, situation) {
        any line in lines { line_describes(line, symmetry, design, situation) }
      }
    }
}

spec fn line_describes(
  line: [u8],
  symmetry: Symmetry,
  design: Design,
  situation: Situation,
) -> Bool {
  opaque

  any cells: List<Text> {
    line == as_line(cells) and any row: Entry {
      row.describes(design, situation) and spells(cells, row) and cells[0] == symmetry.name
    }
  }
}

// This says nothing of the later cells, which have the rounded worths.
spec fn spells(cells: [Text], row: Entry) -> Bool {
  cells.size >= 8
    and cells[1] == row.square
    and cells[2] == signed_decimal(row.moves_left)
    and (every letter: Letter {
      has_word(cells[3], letter.label) == row.collected.has(letter.label)
    })
    and (every move: Direction {
      has_word(cells[4], move.name) == row.planner.has(move)
        and has_word(cells[5], move.name) == row.short_sighted.has(move)
        and has_word(cells[6], move.name) == row.loss_averse.has(move)
    })
    and every pair: Pair { has_word(cells[7], pair.name) == row.separates.has(pair) }
}
