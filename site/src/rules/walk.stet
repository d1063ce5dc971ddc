// Someone's walk through a maze, and which strategies it fits.
import ./design { Design }
import ./grid { Direction, Square }
import ./strategy { Pair, Strategy }
import ./survey { Finding, Survey }
import ./trial { Landing, can_move, certain, chance, land, opening }

// `went` differs from `move` after a slip.
pub data Step { from: Finding, move: Direction, went: Direction, landing: Landing }

// A step is judged by the move that was chosen, and not by where it ended.
pub fn Step.fits(self, strategy: Strategy) -> Bool { @from.prediction.of(strategy).at(@move) }

pub fn Step.is_telling(self) -> Bool { @from.separates_any(Pair.all) }

pub type Walk { pub readonly survey: Frozen<Survey>, pub readonly steps: List<Step> }

pub fn Walk.new(take survey: Frozen<Survey>) -> Walk { Walk { survey, steps: [] } }

pub fn Walk.now(self) -> Finding {
  situation =
    @steps.last()?.landing.situation else opening(@survey.design.maze, @survey.design.move_limit)
  @survey.findings.first_where(finding => finding.situation == situation)
    else panic("a survey has every situation that can be reached")
}

pub fn Walk.score(self) -> Int { @steps.sum(step => step.landing.points) }

// A throw of a fair die, which decides whether a move slips.
pub type Roll = Int where 0 <= it < certain

// Does nothing if there's no such move.
pub fn Walk.go(edit self, move: Direction, roll: Roll) {
  from = @now()
  if not can_move(@survey.design.maze, from.situation, move) { return }
  went = way_rolled(@survey.design, from.situation.square, move, roll)
  landing = land(@survey.design.maze, from.situation, went)
  @steps.push(Step { from, move, went, landing })
}

fn way_rolled(design: Design, from: Square, move: Direction, roll: Roll) -> Direction {
  var faces = 0
  for way in Direction.all {
    faces += chance(design.maze, design.slip, from, move, way)
    if roll < faces { return way }
  }

  panic("the chances add up to certainty")
}

pub fn Walk.take_back(edit self) { _ = @steps.pop() }
