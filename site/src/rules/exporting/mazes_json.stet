// mazes.json, which has the design, and is proved to be true of each version's own maze.
import json { Json }
import ../design { Design }
import ../grid { Square }
import ../maze { Maze }
import ../scope { Scope }
import ../strategy { Pair }
import ../survey { Survey, findings_turn }
import ../symmetry { Symmetry }
import ../trial { Situation }
import ./entry { Entry }
import ./selection { Selection, choices_turn, is_telling, turned_findings }

data Bundle is Json { design: Design, only_separating: Bool, versions: List<Version> }
data Reward { letter: Text, square: Text, points: Int }

data Version {
  name: Text,
  maze: Maze,
  start: Text,
  rewards: List<Reward>,
  separating_squares: List<Text>,
  predictions: List<Entry>,
}

pub fn write(survey: Survey, selection: Selection) -> Text {
  claim any bundle: Bundle {
    bundle.is_true(survey.design, selection) and result == json.encode(bundle)
  }

  versions = selection.versions.map(symmetry => version(survey, selection, symmetry))
  json.encode(Bundle {
    design: survey.design,
    only_separating: selection.only_separating,
    versions,
  })
}

fn version(survey: Survey, selection: Selection, symmetry: Symmetry) -> Version {
  claim result.is_true(survey.design, selection, symmetry)

  maze = symmetry.maze(survey.design.maze)
  Version {
    name: symmetry.name,
    maze,
    start: maze.start.name(),
    rewards: rewards_in(maze),
    separating_squares: separating_names(survey, symmetry, maze),
    predictions: turned_findings(survey, selection, symmetry, maze)
      .map(finding => Entry(maze, finding)),
  }
}

fn separating_names(survey: Survey, symmetry: Symmetry, maze: Maze) -> List<Text> {
  proved require symmetry.carries(survey.design.maze, maze)
  claim are_the_separating(Design { ..survey.design, maze }, result)

  proof findings_turn(survey, symmetry, maze)
  proof choices_turn(survey, symmetry, maze, Selection { versions: [], only_separating: true })
  Scope.all_play.separating(survey, Pair.all)
    .map((square, _) => symmetry.square(survey.design.maze, square).name())
    .sorted()
}

fn rewards_in(maze: Maze) -> List<Reward> {
  claim are_the_rewards(maze, result)

  maze.squares().filter_map(square => reward_at(maze, square)).sorted_by(reward => reward.letter)
}

fn reward_at(maze: Maze, square: Square) -> Reward? {
  :reward(letter, points) = maze.tile(square) else return none
  Reward { letter: letter.label, square: square.name(), points }
}

// The rest says what it means for the file to be true. None of it is run.

spec fn Bundle.is_true(self, design: Design, selection: Selection) -> Bool {
  @design == design
    and @only_separating == selection.only_separating
    and @versions.size == selection.versions.size
    and every at, symmetry in selection.versions {
      @versions[at].is_true(design, selection, symmetry)
    }
}

// All that a version says is true of its own maze, as if that had been solved afresh.
spec fn Version.is_true(self, original: Design, selection: Selection, symmetry: Symmetry) -> Bool {
  opaque

  design = Design { ..original, maze: @maze }
  @name == symmetry.name
    and symmetry.carries(original.maze, @maze)
    and @start == @maze.start.name()
    and are_the_rewards(@maze, @rewards)
    and are_the_separating(design, @separating_squares)
    and are_the_entries(design, selection, @predictions)
}

spec fn are_the_rewards(maze: Maze, rewards: [Reward]) -> Bool {
  every reward: Reward {
    rewards.has(reward) == any square: Square {
      maze.tile(square) is :reward(letter, points)
        and reward.letter == letter.label
        and reward.square == square.name()
        and reward.points == points
    }
  }
}

spec fn are_the_separating(design: Design, names: [Text]) -> Bool {
  (every name in names {
    any situation: Situation {
      is_telling(design, situation) and situation.square.name() == name
    }
  })
    and every situation: Situation {
      if is_telling(design, situation) { names.has(situation.square.name()) }
    }
}

spec fn are_the_entries(design: Design, selection: Selection, entries: [Entry]) -> Bool {
  (every row in entries {
    any situation: Situation {
      selection.asks_for(design, situation) and row.describes(design, situation)
    }
  })
    and every situation: Situation {
      if selection.asks_for(design, situation) {
        any row in entries { row.describes(design, situation) }
      }
    }
}
