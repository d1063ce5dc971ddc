// The eight rotated and mirrored versions of a maze.
import ./choice { Compass }
import ./design { Design, Weight, face_value }
import ./grid { Direction, Side, Square }
import ./maze { Letter, Maze, Points, Tile }
import ./reach { are_the_reachable, leads_to, may_go }
import ./strategy {
  Pair, Prediction, Strategy, best_worth, is_best, is_right, move_worth, share, worth_to,
}
import ./trial { MoveLimit, Situation, can_move, chance, land, open_neighbor, opening }

part proofs/symmetry

// Each version may swap rows for columns, and then may reverse either. Rotations are clockwise.
pub table Symmetry     | swaps: Bool | flips_x: Bool | flips_y: Bool | label: Str {
  original             | false       | false         | false         | "Original"
  rotated_90           | true        | true          | false         | "Rotated 90°"
  rotated_180          | false       | true          | true          | "Rotated 180°"
  rotated_270          | true        | false         | true          | "Rotated 270°"
  mirrored             | false       | true          | false         | "Mirrored"
  mirrored_rotated_90  | true        | true          | true          | "Mirrored, then 90°"
  mirrored_rotated_180 | false       | false         | true          | "Mirrored, then 180°"
  mirrored_rotated_270 | true        | false         | false         | "Mirrored, then 270°"
}

fn Symmetry.inverse(self) -> Symmetry {
  match self {
    :rotated_90 => :rotated_270
    :rotated_270 => :rotated_90
    else => self
  }
}

pub fn Symmetry.direction(self, direction: Direction) -> Direction {
  (dx, dy) = if @swaps { (direction.dy, direction.dx) } else { (direction.dx, direction.dy) }
  if dx != 0 {
    return if (dx > 0) != @flips_x { :right } else { :left }
  }

  if (dy > 0) != @flips_y { :down } else { :up }
}

// Where a square of this maze goes.
pub fn Symmetry.square(self, maze: Maze, square: Square) -> Square {
  require maze.has(square)

  @place(maze.width, maze.height, square)
}

fn Symmetry.place(self, width: Side, height: Side, square: Square) -> Square {
  require square.x < width and square.y < height

  (x, y) = if @swaps { (square.y, square.x) } else { (square.x, square.y) }
  (right, bottom) = if @swaps { (height - 1, width - 1) } else { (width - 1, height - 1) }
  Square { x: if @flips_x { right - x } else { x }, y: if @flips_y { bottom - y } else { y } }
}

pub fn Symmetry.maze(self, maze: Maze) -> Maze {
  claim @carries(maze, result)
  claim never panics

  (width, height) = if @swaps { (maze.height, maze.width) } else { (maze.width, maze.height) }
  back = @inverse()
  rows = List.filled_by(
    height,
    y => List.filled_by(width, x => maze.tile(back.place(width, height, Square { x, y }))),
  )
  proof letters_stay_distinct(self, maze, rows, width, height)
  Maze.from_rows(rows, @square(maze, maze.start)) else panic("a turned maze is still a maze")
}

// The start and every tile, with its letter and its points, are on the corresponding square of a
// maze that's just as large.
pub spec fn Symmetry.carries(self, maze: Maze, turned: Maze) -> Bool {
  size = if @swaps { (maze.height, maze.width) } else { (maze.width, maze.height) }
  (turned.width, turned.height) == size
    and turned.start == @square(maze, maze.start)
    and every square: Square {
      if maze.has(square) { turned.tile(@square(maze, square)) == maze.tile(square) }
    }
}

pub fn Symmetry.situation(self, maze: Maze, situation: Situation) -> Situation {
  require maze.has(situation.square)

  Situation { ..situation, square: @square(maze, situation.square) }
}

pub fn Symmetry.prediction(self, prediction: Prediction) -> Prediction {
  claim every pair: Pair { result.separates(pair) == prediction.separates(pair) }

  Prediction {
    planner: @compass(prediction.planner),
    short_sighted: @compass(prediction.short_sighted),
    loss_averse: @compass(prediction.loss_averse),
  }
}

pub fn Symmetry.compass<T: Copy>(self, compass: Compass<T>) -> Compass<T> {
  Compass.of(move => copy compass.at(@inverse().direction(move)))
}

// Each version is what its name says, for a maze of any size.
pub proof fn names_are_true(maze: Maze, square: Square) {
  require maze.has(square)

  spec spot = Spot { x: square.x, y: square.y, width: maze.width, height: maze.height }
  claim every symmetry: Symmetry {
    named = match symmetry {
      :original => spot
      :rotated_90 => spot.rotated()
      :rotated_180 => spot.rotated().rotated()
      :rotated_270 => spot.rotated().rotated().rotated()
      :mirrored => spot.mirrored()
      :mirrored_rotated_90 => spot.mirrored().rotated()
      :mirrored_rotated_180 => spot.mirrored().rotated().rotated()
      :mirrored_rotated_270 => spot.mirrored().rotated().rotated().rotated()
    }

    placed = symmetry.square(maze, square)
    placed.x == named.x and placed.y == named.y
  }
}

spec data Spot { x: Int, y: Int, width: Int, height: Int }

// A quarter turn clockwise makes the top row the right-hand column.
spec fn Spot.rotated(self) -> Spot {
  Spot { x: @height - 1 - @y, y: @x, width: @height, height: @width }
}

spec fn Spot.mirrored(self) -> Spot { Spot { ..self, x: @width - 1 - @x } }

// No reward is added, lost or changed.
pub proof fn rewards_are_kept(
  symmetry: Symmetry,
  maze: Maze,
  turned: Maze,
  letter: Letter,
  points: Points,
) {
  require symmetry.carries(maze, turned)
  claim (any square: Square { maze.tile(square) == :reward(letter, points) })
    == (any square: Square { turned.tile(square) == :reward(letter, points) })

  prove every square: Square {
    if turned.has(square) {
      turned.tile(square) == maze.tile(symmetry.inverse().square(turned, square))
    }
  }
}

// Turning a prediction gives just what solving the turned maze would.
pub proof fn predictions_turn(
  symmetry: Symmetry,
  design: Design,
  turned: Maze,
  from: Situation,
  prediction: Prediction,
) {
  require symmetry.carries(design.maze, turned), design.maze.has(from.square)
  require is_right(design, from, prediction)
  claim is_right(
    Design { ..design, maze: turned },
    symmetry.situation(design.maze, from),
    symmetry.prediction(prediction),
  )

  prove every strategy: Strategy {
    every move: Direction {
      is_best(
        Design { ..design, maze: turned },
        strategy,
        symmetry.situation(design.maze, from),
        move,
      ) == is_best(design, strategy, from, symmetry.inverse().direction(move))
    }
  } by {
    best_moves_turn(
      symmetry,
      design,
      Design { ..design, maze: turned },
      strategy,
      from,
      symmetry.inverse().direction(move),
    )
  }
}

// Turning the reachable situations gives just those that can be reached in the turned maze.
pub proof fn situations_turn(
  symmetry: Symmetry,
  design: Design,
  turned: Maze,
  here: [Situation],
  there: [Situation],
) {
  require symmetry.carries(design.maze, turned), are_the_reachable(design, here)
  require there.size == here.size and every at, situation in here {
    design.maze.has(situation.square) and there[at] == symmetry.situation(design.maze, situation)
  }

  spec version = Design { ..design, maze: turned }
  claim are_the_reachable(version, there)

  openings_turn(symmetry, design.maze, turned, design.move_limit)
  prove every later in 1..here.size {
    every earlier in 0..later {
      if leads_to(design, here[earlier], here[later]) {
        leads_to(version, there[earlier], there[later])
      }
    }
  } by {
    successors_turn(symmetry, design, version, here[earlier])
  }

  prove every at in 0..here.size {
    every to: Situation {
      if leads_to(version, there[at], to) { there.has(to) }
    }
  } by {
    successors_turn(symmetry, design, version, here[at])
    spec back = symmetry.inverse().situation(turned, to)
    prove here.has(back)
    prove symmetry.situation(design.maze, back) == to
  }
}
