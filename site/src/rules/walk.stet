// Someone's walk through a maze, and which strategies it fits.
import ./design { Design }
import ./grid { Direction, Square }
import ./strategy { Pair, Strategy }
import ./survey { Finding, Survey }
import ./trial { Landing, can_move, certain, chance, land, opening }

// One move of a walk. `went` differs from `move` after a slip.
pub data Footstep { from: Finding, move: Direction, went: Direction, landing: Landing }

// A footstep is judged by the move that was chosen, and not by where it ended.
pub fn Footstep.fits(self, strategy: Strategy) -> Bool { @from.prediction.of(strategy).at(@move) }

pub fn Footstep.is_telling(self) -> Bool { @from.separates_any(Pair.all) }

pub type Walk { pub readonly survey: Frozen<Survey>, pub readonly footsteps: List<Footstep> }

pub fn Walk.new(take survey: Frozen<Survey>) -> Walk { Walk { survey, footsteps: [] } }

pub fn Walk.now(self) -> Finding {
  situation = @footsteps.last()?.landing.situation
    else opening(@survey.design.maze, @survey.design.move_limit)
  @survey.findings.first_where(finding => finding.situation == situation)
    else panic("a survey has every situation that can be reached")
}

pub fn Walk.score(self) -> Int { @footsteps.sum(footstep => footstep.landing.points) }

// A throw of a fair die, which decides whether a move slips.
pub type Roll = Int where 0 <= it < certain

// Does nothing if there's no such move.
pub fn Walk.go(edit self, move: Direction, roll: Roll) {
  from = @now()
  if not can_move(@survey.design.maze, from.situation, move) { return }
  went = way_rolled(@survey.design, from.situation.square, move, roll)
  landing = land(@survey.design.maze, from.situation, went)
  @footsteps.push(Footstep { from, move, went, landing })
}

fn way_rolled(design: Design, from: Square, move: Direction, roll: Roll) -> Direction {
  var faces = 0
  for way in Direction.all {
    faces += chance(design.maze, design.slip, from, move, way)
    if roll < faces { return way }
  }

  panic("the chances add up to certainty")
}

pub fn Walk.step_back(edit self) { _ = @footsteps.pop() }
