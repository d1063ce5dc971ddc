// The JSON and CSV files. Each version's predictions are the original's, turned, which
// symmetry.stet proves to be right.
import csv
import json { Json }
import ./choice { listed }
import ./design { Design }
import ./grid { Direction, Square }
import ./maze { Maze }
import ./strategy { Pair, Strategy }
import ./survey { Finding, Survey }
import ./symmetry { Symmetry }

pub data Selection { versions: List<Symmetry>, only_separating: Bool = false }

pub fn Selection.includes(self, finding: Finding) -> Bool {
  if @only_separating { finding.separates_any(Pair.all) } else { finding.is_choice() }
}

data Bundle is Json { design: Design, versions: List<Version> }
data Reward { letter: Text, square: Text, points: Int }

data Version {
  name: Text,
  maze: Maze,
  start: Text,
  rewards: List<Reward>,
  separating_squares: List<Text>,
  predictions: List<Entry>,
}

data Entry {
  square: Text,
  moves_left: Int,
  collected: List<Text>,
  planner: List<Direction>,
  short_sighted: List<Direction>,
  loss_averse: List<Direction>,
  separates: List<Pair>,
}

pub fn to_json(survey: Survey, selection: Selection) -> Text {
  versions = selection.versions.map(symmetry => version(survey, selection, symmetry))
  json.encode(Bundle { design: survey.design, versions })
}

data Reopened is Json { design: Design }

pub fn design_in(exported: Str) -> Design? { json.try_decode<Reopened>(exported)?.design }

fn version(survey: Survey, selection: Selection, symmetry: Symmetry) -> Version {
  original = survey.design.maze
  maze = symmetry.maze(original)
  squares = survey.separating(Pair.all).map((square, _) => symmetry.square(original, square).name())
  Version {
    name: symmetry.name,
    maze,
    start: maze.start.name(),
    rewards: maze.squares()
      .filter_map(square => reward_at(maze, square))
      .sorted_by(reward => reward.letter),
    separating_squares: squares.sorted(),
    predictions: turned_findings(survey, selection, symmetry).map(finding => entry(maze, finding)),
  }
}

fn reward_at(maze: Maze, square: Square) -> Reward? {
  :reward(letter, points) = maze.tile(square) else return none
  Reward { letter: letter.label, square: square.name(), points }
}

fn turned_findings(survey: Survey, selection: Selection, symmetry: Symmetry) -> List<Finding> {
  survey.findings
    .filter(finding => selection.includes(finding))
    .map(finding => finding.turned(symmetry, survey.design.maze))
}

fn entry(maze: Maze, finding: Finding) -> Entry {
  Entry {
    square: finding.situation.square.name(),
    moves_left: finding.situation.moves_left,
    collected: finding.situation.collected(maze).map(letter => "{letter.label}"),
    planner: listed(finding.prediction.planner),
    short_sighted: listed(finding.prediction.short_sighted),
    loss_averse: listed(finding.prediction.loss_averse),
    separates: finding.prediction.separated_pairs(),
  }
}

// A row for each version and situation, which also has what every move is worth.
pub fn to_csv(survey: Survey, selection: Selection) -> Text {
  var sheet = csv.Writer.for_programs(',')
  sheet.write_row(csv_header())
  for symmetry in selection.versions {
    for finding in turned_findings(survey, selection, symmetry) {
      sheet.write_row(
        csv_cells(symmetry, entry(survey.design.maze, finding)) + worth_cells(finding)
      )
    }
  }

  sheet.take_text()
}

fn csv_header() -> List<Text> {
  names: List<Text> = [
    "version", "square", "moves_left", "collected", "planner", "short_sighted", "loss_averse",
    "separates",
  ]
  names
    + Strategy.all.flat_map(strategy => Direction.all.map(move => "{strategy.name}_{move.name}"))
}

fn csv_cells(symmetry: Symmetry, row: Entry) -> List<Text> {
  [
    symmetry.name,
    row.square,
    "{row.moves_left}",
    row.collected.join(" "),
    spelled(row.planner),
    spelled(row.short_sighted),
    spelled(row.loss_averse),
    row.separates.map(pair => pair.name).join(" "),
  ]
}

fn spelled(moves: [Direction]) -> Text { moves.map(move => move.name).join(" ") }

fn worth_cells(finding: Finding) -> List<Text> {
  finding.points.flat_map(worths => Direction.all.map(move => worths.at(move)?.to_fixed(6) else ""))
}
