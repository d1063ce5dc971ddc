// A maze, and the ways to change one.
import ./grid { Side, Square }
import ./notation

pub type Points = Int where 1 <= it <= 9

// Each reward has a letter, which stays with it when the maze is turned. There are only six, since
// each one doubles the situations that a planner has to think about.
pub table Letter | label: Str {
  a              | "A"
  b              | "B"
  c              | "C"
  d              | "D"
  e              | "E"
  f              | "F"
}

pub type Tile = floor | wall | ice | reward(Letter, Points) | penalty(Points)

pub fn Tile.letter(self) -> Letter? {
  if self is :reward(letter, _) { letter } else { none }
}

pub type Maze {
  pub readonly width: Side,
  pub readonly height: Side,
  pub readonly rows: List<List<Tile>>,
  pub readonly start: Square,
}
  claim is_rectangle(@rows, @width, @height)
  claim @start.x < @width and @start.y < @height and @rows[@start.y][@start.x] == :floor
  claim has_distinct_letters(@rows)

pub Maze is StandIn {
  fn stand_in(self) -> List<Text> { notation.write(self) }

  rejection = "isn't a maze"

  fn from_stand_in(take lines: List<Text>) -> Maze? { notation.read(lines.map(line => line[..])) }
}

fn is_rectangle(rows: [List<Tile>], width: Int, height: Int) -> Bool {
  rows.size == height and rows.all(row => row.size == width)
}

fn has_distinct_letters(rows: [List<Tile>]) -> Bool {
  every y, row in rows {
    every x, tile in row {
      tile.letter() is none or is_only_at(rows, tile.letter(), x, y)
    }
  }
}

fn is_only_at(rows: [List<Tile>], letter: Letter?, only_x: Int, only_y: Int) -> Bool {
  every y, row in rows {
    every x, tile in row { tile.letter() != letter or (x == only_x and y == only_y) }
  }
}

// Returns none unless these make a maze.
pub fn Maze.from_rows(take rows: List<List<Tile>>, start: Square) -> Maze? {
  height = try Side.of(rows.size)
  width = try Side.of(rows[0].size)
  if not is_rectangle(rows, width, height) or not has_distinct_letters(rows) { return none }
  if start.x >= width or start.y >= height or rows[start.y][start.x] != :floor { return none }
  Maze { width, height, rows, start }
}

pub fn Maze.has(self, square: Square) -> Bool { square.x < @width and square.y < @height }

// Everything beyond the edge is wall.
pub fn Maze.tile(self, square: Square) -> Tile {
  if @has(square) { @rows[square.y][square.x] } else { :wall }
}

// In reading order.
pub fn Maze.squares(self) -> List<Square> {
  claim every square: Square { result.has(square) == @has(square) }

  var squares = List<Square>()
  for y in 0..@height {
    for x in 0..@width {
      invariant every square: Square {
        squares.has(square)
          == ((square.x < @width and square.y < y) or (square.x < x and square.y == y))
      }

      squares.push(Square { x, y })
    }
  }

  squares
}

pub fn Maze.has_reward(self, letter: Letter) -> Bool {
  @rows.any(row => row.any(tile => tile.letter() == letter))
}

pub fn Maze.has_any_reward(self) -> Bool { Letter.all.any(letter => @has_reward(letter)) }

pub type Brush = wall | reward | penalty | ice | start | floor
pub type Refusal = outside | covers_start | too_many_rewards

// Only a reward or a penalty uses `points`.
pub fn Maze.paint(edit self, square: Square, brush: Brush, points: Points) {
  claim if fails { identical(self, old self) }
  claim every other: Square { other == square or @tile(other) == (old self).tile(other) }

  if not @has(square) { fail Refusal.outside }
  tile: Tile = match brush {
    :wall => :wall
    :reward => :reward(@letter_for(square) else fail Refusal.too_many_rewards, points)
    :penalty => :penalty(points)
    :ice => :ice
    :start | :floor => :floor
  }

  if square == @start and tile != :floor { fail Refusal.covers_start }
  @rows[square.y][square.x] = tile
  if brush == :start { @start = square }
}

// A reward that's painted over another keeps its letter.
fn Maze.letter_for(self, square: Square) -> Letter? {
  if @tile(square).letter() is some(letter) { return letter }
  Letter.all.first_where(letter => not @has_reward(letter))
}

// Adds or cuts squares along the right and the bottom. If the start is cut off, it moves to the
// nearest square that's left, and clears it.
pub fn Maze.resized(self, width: Side, height: Side) -> Maze {
  start = Square { x: min(@start.x, width - 1), y: min(@start.y, height - 1) }
  rows = List.filled_by(height, y => List.filled_by(width, x => @kept_tile(Square { x, y }, start)))
  Maze { width, height, rows, start }
}

fn Maze.kept_tile(self, square: Square, start: Square) -> Tile {
  if @has(square) and square != start { @tile(square) } else { :floor }
}
