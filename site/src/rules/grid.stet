// Squares, and the four directions between them.

pub table Direction | dx: Int | dy: Int | arrow: Str | label: Str {
  up                | 0       | -1      | "↑"        | "Up"
  right             | 1       | 0       | "→"        | "Right"
  down              | 0       | 1       | "↓"        | "Down"
  left              | -1      | 0       | "←"        | "Left"
}

// The two directions at right angles to this one.
pub fn Direction.sideways(self) -> (Direction, Direction) {
  match self {
    :up | :down => (:left, :right)
    :left | :right => (:up, :down)
  }
}

pub const min_side = 3
pub const max_side = 9

pub type Side = Int where min_side <= it <= max_side
pub type Coordinate = Int where 0 <= it < max_side

// x counts from the left, and y from the top.
pub data Square { x: Coordinate, y: Coordinate }

pub fn Square.at(x: Int, y: Int) -> Square? {
  Square { x: try Coordinate.of(x), y: try Coordinate.of(y) }
}

pub fn Square.toward(self, direction: Direction) -> Square? {
  Square.at(@x + direction.dx, @y + direction.dy)
}

// The column's letter and the row's number, so that the top left square is a1.
pub fn Square.name(self) -> Text { "{column_name(@x)}{@y + 1}" }

pub fn column_name(x: Coordinate) -> Str { "abcdefghi"[x..x + 1] }

// A name in a file can mean only one square.
pub proof fn names_differ(one: Square, other: Square) {
  claim (one.name() == other.name()) == (one == other)

  prove one.name()[0] == 'a' + one.x
}

expect Square { x: 2, y: 0 }.name() == "c1"
expect Square { x: 2, y: 0 }.toward(:down) == Square { x: 2, y: 1 }
expect Square { x: 2, y: 0 }.toward(:up) is none
