// The predictions for every reachable situation.
import ./choice { Compass, has_any }
import ./design { Design }
import ./grid { Direction, Square }
import ./maze { Maze }
import ./planner { Planner }
import ./reach { are_in_order, are_the_reachable, is_reachable, lists_all_reachable, reachable }
import ./strategy { Pair, Prediction, Strategy, is_right }
import ./symmetry { Symmetry, predictions_turn, situations_turn }
import ./trial { Situation }

// `points` has what each strategy thinks that each move is worth, in the order of `Strategy.all`.
pub data Finding { situation: Situation, prediction: Prediction, points: List<Compass<F64?>> }

pub fn Finding.turned(self, symmetry: Symmetry, maze: Maze) -> Finding {
  require maze.has(@situation.square)
  claim result.situation == symmetry.situation(maze, @situation)
  claim result.prediction == symmetry.prediction(@prediction)

  // Each move takes its worth with it.
  claim result.points.size == @points.size and every at, points in @points {
    every move: Direction {
      identical(result.points[at].at(symmetry.direction(move)), points.at(move))
    }
  }

  Finding {
    situation: symmetry.situation(maze, @situation),
    prediction: symmetry.prediction(@prediction),
    points: @points.map(points => symmetry.compass(points)),
  }
}

// This is false once the trial is over.
pub fn Finding.is_choice(self) -> Bool { has_any(@prediction.planner) }

pub fn Finding.separates_any(self, pairs: [Pair]) -> Bool {
  claim result == any pair in pairs { @prediction.separates(pair) }

  // No move that a participant makes here can be credited to both of the pair's strategies.
  claim if result {
    any pair in pairs {
      every move: Direction {
        not (@prediction.of(pair.first).at(move) and @prediction.of(pair.second).at(move))
      }
    }
  }

  pairs.any(pair => @prediction.separates(pair))
}

pub type Survey { pub readonly design: Design, pub readonly findings: List<Finding> }
  claim are_the_reachable(@design, @findings.map(finding => finding.situation))
  claim are_in_order(@findings.map(finding => finding.situation))
  claim every finding in @findings { @design.maze.tile(finding.situation.square) != :wall }
  claim every finding in @findings { is_right(@design, finding.situation, finding.prediction) }

pub spec fn Survey.has_at(self, finding: Finding, square: Square) -> Bool {
  (any surveyed in @findings { identical(surveyed, finding) })
    and finding.situation.square == square
}

pub spec fn has_one_as_early(found: Map<Square, Finding>, finding: Finding) -> Bool {
  found.get(finding.situation.square) is some(first)
    and first.situation.moves_left >= finding.situation.moves_left
}

// Each square's first finding that passes the test.
pub fn Survey.earliest(self, passes: fn(Finding) -> Bool) -> Map<Square, Finding> {
  claim every finding in @findings {
    if passes(finding) { has_one_as_early(result, finding) }
  }

  claim every square, finding in result { @has_at(finding, square) and passes(finding) }

  var found = Map<Square, Finding>()
  for at, finding in @findings {
    invariant every square, first in found {
      any earlier in 0..at {
        identical(@findings[earlier], first) and first.situation.square == square and passes(first)
      }
    }

    invariant every earlier in 0..at {
      if passes(@findings[earlier]) { has_one_as_early(found, @findings[earlier]) }
    }

    prove every earlier in 0..at {
      @findings[earlier].situation.moves_left >= finding.situation.moves_left
    }

    if passes(finding) and not found.has(finding.situation.square) {
      found[finding.situation.square] = finding
    }
  }

  found
}

// The earliest findings come first, so these are together.
pub fn Survey.with_moves_left(self, moves_left: Int) -> [Finding] {
  start = @findings.partition_point(finding => finding.situation.moves_left > moves_left)
  end = @findings.partition_point(finding => finding.situation.moves_left >= moves_left)
  @findings[start..end]
}

pub fn Survey.choices_at(self, square: Square) -> List<Finding> {
  @findings.filter(finding => finding.situation.square == square and finding.is_choice())
}

// Turning a survey's findings gives the right prediction for each situation that can be reached in
// the turned maze, and for no other.
pub proof fn findings_turn(survey: Survey, symmetry: Symmetry, turned: Maze) {
  require symmetry.carries(survey.design.maze, turned)

  spec version = Design { ..survey.design, maze: turned }
  claim every finding in survey.findings {
    there = symmetry.situation(survey.design.maze, finding.situation)
    is_reachable(version, there)
      and is_right(version, there, symmetry.prediction(finding.prediction))
  }

  claim every there: Situation {
    if is_reachable(version, there) {
      any finding in survey.findings {
        symmetry.situation(survey.design.maze, finding.situation) == there
      }
    }
  }

  spec before = survey.findings.map(finding => finding.situation)
  spec after =
    survey.findings.map(finding => symmetry.situation(survey.design.maze, finding.situation))
  situations_turn(symmetry, survey.design, turned, before, after)
  lists_all_reachable(version, after)
  prove every at, finding in survey.findings {
    is_reachable(version, after[at])
      and is_right(version, after[at], symmetry.prediction(finding.prediction))
  } by {
    predictions_turn(symmetry, survey.design, turned, finding.situation, finding.prediction)
  }
}

// Makes a survey a little at a time, so that a page can stay responsive.
pub type Surveyor { planner: Planner, situations: List<Situation>, latest_first: List<Finding> }
  claim are_the_reachable(@planner.design, @situations) and are_in_order(@situations)
  claim every situation in @situations { @planner.design.maze.tile(situation.square) != :wall }
  claim @latest_first.size <= @situations.size
  claim every at, finding in @latest_first {
    finding.situation == @situations[@situations.size - 1 - at]
      and is_right(@planner.design, finding.situation, finding.prediction)
  }

pub fn Surveyor.new(design: Design) -> Surveyor {
  claim identical(result.planner.design, design)

  Surveyor { planner: Planner(design), situations: reachable(design), latest_first: [] }
}

// Predicts up to `count` more situations, and returns the survey once that's all of them. It goes
// from the end of the trial to its start, so that each one is quick.
pub fn Surveyor.work(edit self, count: Int) -> Survey? {
  claim identical(@planner.design, old @planner.design)
  claim if result is some(survey) { identical(survey.design, @planner.design) }

  for _ in 0..count { @predict_one() }
  if @latest_first.size < @situations.size { return none }
  findings = @latest_first.reversed()
  prove findings.map(finding => finding.situation) == @situations
  Survey { design: @planner.design, findings }
}

fn Surveyor.predict_one(edit self) {
  claim identical(@planner.design, old @planner.design)

  situation = @situations.get(@situations.size - 1 - @latest_first.size) else return
  prediction = @planner.predict(situation)
  points = Strategy.all.map(strategy => @planner.points(strategy, situation))
  @latest_first.push(Finding { situation, prediction, points })
}

pub fn Survey.new(design: Design) -> Survey {
  claim identical(result.design, design)

  var surveyor = Surveyor(design)
  surveyor.work(surveyor.situations.size) else panic("that was every situation")
}
