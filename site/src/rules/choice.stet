// Sets of best moves, and what it takes for two of them to separate.
import ./grid { Direction }

// A value for each direction.
pub data Compass<T> { up: T, right: T, down: T, left: T }

pub fn Compass.of<T>(value_for: fn(Direction) -> T) -> Compass<T> {
  Compass {
    up: value_for(:up),
    right: value_for(:right),
    down: value_for(:down),
    left: value_for(:left),
  }
}

pub fn Compass.at(self, direction: Direction) -> read T {
  match direction {
    :up => @up
    :right => @right
    :down => @down
    :left => @left
  }
}

// Which moves are in a set.
pub type Moves = Compass<Bool>

// What each move is worth, or none where there's no such move.
pub type Worths = Compass<i128?>

pub fn listed(moves: Moves) -> List<Direction> {
  claim every direction: Direction { result.has(direction) == moves.at(direction) }

  Direction.all.filter(direction => moves.at(direction))
}

pub fn highest(worths: Worths) -> i128? {
  higher(higher(worths.up, worths.right), higher(worths.down, worths.left))
}

fn higher(a: i128?, b: i128?) -> i128? { max(a else return b, b else return a) }

pub fn best_moves(worths: Worths) -> Moves {
  // No tie is broken: a move is among the best just when no other is worth more.
  claim every move: Direction {
    result.at(move)
      == (worths.at(move) is some(worth)
        and every other: Direction { (worths.at(other) else worth) <= worth })
  }

  top = highest(worths)
  Compass.of(move => top is not none and worths.at(move) == top)
}

// Two empty sets have nothing in common either, but where nobody can move there's nothing to tell.
pub fn separate(a: Moves, b: Moves) -> Bool {
  claim result
    == ((any move: Direction { a.at(move) })
      and (any move: Direction { b.at(move) })
      and not any move: Direction { a.at(move) and b.at(move) })

  shares_a_move =
    (a.up and b.up) or (a.right and b.right) or (a.down and b.down) or (a.left and b.left)
  has_any(a) and has_any(b) and not shares_a_move
}

pub fn has_any(moves: Moves) -> Bool { moves.up or moves.right or moves.down or moves.left }
