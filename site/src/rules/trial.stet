// The rules of one trial: where someone may go, what they're paid, and when it ends.
import ./grid { Direction, Square }
import ./maze { Letter, Maze }

pub const min_moves = 1
pub const max_moves = 20

pub type MoveLimit = Int where min_moves <= it <= max_moves
pub type MovesLeft = Int where 0 <= it <= max_moves

// A set of rewards, with a bit for each letter.
pub type Rewards = u8 where it < 64

table bit(letter: Letter) -> Rewards {
  :a => 1
  :b => 2
  :c => 4
  :d => 8
  :e => 16
  :f => 32
}

// All that a choice can depend on. The best move from a square changes as the moves run down and
// the rewards are collected, so strategies are always compared in the same situation.
pub data Situation { square: Square, moves_left: MovesLeft, remaining: Rewards }

pub fn opening(maze: Maze, limit: MoveLimit) -> Situation {
  claim result.square == maze.start and result.moves_left == limit
  claim every letter: Letter { result.still_has(letter) == maze.has_reward(letter) }

  var remaining: Rewards = 0
  for done, letter in Letter.all {
    invariant every other: Letter {
      (remaining & bit(other) != 0) == (Int(other) < done and maze.has_reward(other))
    }

    if maze.has_reward(letter) { remaining |= bit(letter) }
  }

  Situation { square: maze.start, moves_left: limit, remaining }
}

pub fn Situation.still_has(self, letter: Letter) -> Bool { @remaining & bit(letter) != 0 }

pub fn Situation.collected(self, maze: Maze) -> List<Letter> {
  claim every letter: Letter {
    result.has(letter) == (maze.has_reward(letter) and not @still_has(letter))
  }

  Letter.all.filter(letter => not @still_has(letter) and maze.has_reward(letter))
}

// The square next to this one, unless it's a wall.
pub fn open_neighbor(maze: Maze, square: Square, direction: Direction) -> Square? {
  neighbor = try square.toward(direction)
  if maze.tile(neighbor) is :wall { none } else { neighbor }
}

// A trial ends when the moves run out or the last reward is collected. Nobody can pass, or use up a
// move by walking into a wall.
pub fn can_move(maze: Maze, from: Situation, direction: Direction) -> Bool {
  from.moves_left > 0
    and from.remaining != 0
    and open_neighbor(maze, from.square, direction) is not none
}

pub fn is_over(maze: Maze, situation: Situation) -> Bool {
  not Direction.all.any(direction => can_move(maze, situation, direction))
}

pub type Payoff = Int where -9 <= it <= 9
pub data Landing { situation: Situation, points: Payoff }

// What comes of going this way, by choice or by a slip. A slip into a wall just wastes the move.
pub fn land(maze: Maze, from: Situation, direction: Direction) -> Landing {
  require from.moves_left > 0
  claim result.situation.moves_left == from.moves_left - 1

  // Nobody gets into a wall.
  claim result.situation.square == from.square or maze.tile(result.situation.square) != :wall

  // No reward is paid twice: one that pays is gone, and none comes back.
  claim if result.points > 0 {
    maze.tile(result.situation.square) is :reward(letter, points)
      and points == result.points
      and from.still_has(letter)
      and not result.situation.still_has(letter)
  }

  claim every letter: Letter {
    from.still_has(letter) or not result.situation.still_has(letter)
  }

  var situation = Situation { ..from, moves_left: from.moves_left - 1 }
  situation.square = open_neighbor(maze, from.square, direction)
    else return Landing { situation, points: 0 }
  match maze.tile(situation.square) {
    :reward(letter, points) if from.still_has(letter) => {
      situation.remaining &= ~bit(letter)
      Landing { situation, points }
    }
    :penalty(points) => Landing { situation, points: -points }
    else => Landing { situation, points: 0 }
  }
}

// Chances are whole numbers of twentieths, so that nothing is ever rounded.
pub const certain = 20

pub type Chance = Int where 0 <= it <= certain

pub const min_slip = 0
pub const max_slip = 8

// How many tenths of the moves off slippery floor go astray.
pub type Slip = Int where min_slip <= it <= max_slip

// A move off slippery floor may veer, and is as likely to go to one side as to the other.
pub fn chance(
  maze: Maze,
  slip: Slip,
  from: Square,
  chosen: Direction,
  actual: Direction,
) -> Chance {
  veer: Slip = if maze.tile(from) is :ice { slip } else { 0 }
  (one_side, other_side) = chosen.sideways()
  if actual == chosen { return certain - 2 * veer }
  if actual == one_side or actual == other_side { veer } else { 0 }
}

pub proof fn chances_add_up(maze: Maze, slip: Slip, from: Square, chosen: Direction) {
  claim Direction.all.sum(actual => chance(maze, slip, from, chosen, actual)) == certain
}
