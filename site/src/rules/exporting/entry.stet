// What mazes.json and predictions.csv both say of one situation.
import ../choice { listed }
import ../design { Design }
import ../grid { Direction }
import ../maze { Letter, Maze }
import ../strategy { Pair, is_best, is_right, separates_rightly, tells_apart }
import ../survey { Finding }
import ../trial { Situation }

pub data Entry {
  square: Text,
  moves_left: Int,
  collected: List<Text>,
  planner: List<Direction>,
  short_sighted: List<Direction>,
  loss_averse: List<Direction>,
  separates: List<Pair>,
}

pub fn Entry.new(maze: Maze, finding: Finding) -> Entry {
  claim every design: Design {
    if identical(design.maze, maze) and is_right(design, finding.situation, finding.prediction) {
      result.describes(design, finding.situation)
    }
  } by {
    separates_rightly(design, finding.situation, finding.prediction)
  }

  Entry {
    square: finding.situation.square.name(),
    moves_left: finding.situation.moves_left,
    collected: finding.situation.collected(maze).map(letter => "{letter.label}"),
    planner: listed(finding.prediction.planner),
    short_sighted: listed(finding.prediction.short_sighted),
    loss_averse: listed(finding.prediction.loss_averse),
    separates: finding.prediction.separated_pairs(),
  }
}

pub spec fn Entry.describes(self, design: Design, situation: Situation) -> Bool {
  @square == situation.square.name()
    and @moves_left == situation.moves_left
    and (every letter: Letter {
      @collected.has(letter.label)
        == (design.maze.has_reward(letter) and not situation.still_has(letter))
    })
    and (every move: Direction {
      @planner.has(move) == is_best(design, :planner, situation, move)
        and @short_sighted.has(move) == is_best(design, :short_sighted, situation, move)
        and @loss_averse.has(move) == is_best(design, :loss_averse, situation, move)
    })
    and every pair: Pair { @separates.has(pair) == tells_apart(design, situation, pair) }
}
