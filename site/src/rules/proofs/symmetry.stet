// The lemmas behind `predictions_turn` and `situations_turn`. They go from squares to single moves,
// and then by induction on the moves that are left.
part of symmetry

spec fn is_version(symmetry: Symmetry, design: Design, version: Design) -> Bool {
  symmetry.carries(design.maze, version.maze)
    and version.slip == design.slip
    and version.lookahead == design.lookahead
    and version.loss_weight == design.loss_weight
}

proof fn neighbors_turn(
  symmetry: Symmetry,
  maze: Maze,
  turned: Maze,
  square: Square,
  way: Direction,
) {
  require symmetry.carries(maze, turned), maze.has(square)

  spec found = open_neighbor(turned, symmetry.square(maze, square), symmetry.direction(way))
  claim if open_neighbor(maze, square, way) is some(neighbor) {
    maze.has(neighbor) and found == symmetry.square(maze, neighbor)
  } else {
    found is none
  }

  if square.toward(way) is some(next) and maze.has(next) {
    prove turned.tile(symmetry.square(maze, next)) == maze.tile(next)
  }
}

pub proof fn landings_turn(
  symmetry: Symmetry,
  maze: Maze,
  turned: Maze,
  from: Situation,
  way: Direction,
) {
  require symmetry.carries(maze, turned), maze.has(from.square), from.moves_left > 0

  spec here = land(maze, from, way)
  spec there = land(turned, symmetry.situation(maze, from), symmetry.direction(way))
  claim maze.has(here.situation.square)
  claim there.points == here.points and there.situation == symmetry.situation(maze, here.situation)

  neighbors_turn(symmetry, maze, turned, from.square, way)
}

proof fn chances_turn(
  symmetry: Symmetry,
  design: Design,
  version: Design,
  from: Square,
  move: Direction,
  way: Direction,
) {
  require is_version(symmetry, design, version), design.maze.has(from)

  spec there = symmetry.square(design.maze, from)
  claim chance(version.maze, version.slip, there, symmetry.direction(move), symmetry.direction(way))
    == chance(design.maze, design.slip, from, move, way)
}

proof fn shares_turn(
  symmetry: Symmetry,
  design: Design,
  version: Design,
  weight: Weight,
  from: Situation,
  move: Direction,
  way: Direction,
) {
  require is_version(symmetry, design, version), design.maze.has(from.square)
  decreases (from.moves_left, 0)

  spec there = symmetry.situation(design.maze, from)
  claim share(version, weight, there, symmetry.direction(move), symmetry.direction(way))
    == share(design, weight, from, move, way)

  if from.moves_left > 0 {
    landings_turn(symmetry, design.maze, version.maze, from, way)
    chances_turn(symmetry, design, version, from.square, move, way)
    best_worths_turn(symmetry, design, version, weight, land(design.maze, from, way).situation)
  }
}

proof fn move_worths_turn(
  symmetry: Symmetry,
  design: Design,
  version: Design,
  weight: Weight,
  from: Situation,
  move: Direction,
) {
  require is_version(symmetry, design, version), design.maze.has(from.square)
  decreases (from.moves_left, 1)

  spec there = symmetry.situation(design.maze, from)
  claim can_move(version.maze, there, symmetry.direction(move)) == can_move(design.maze, from, move)
  claim move_worth(version, weight, there, symmetry.direction(move))
    == move_worth(design, weight, from, move)

  neighbors_turn(symmetry, design.maze, version.maze, from.square, move)
  shares_turn(symmetry, design, version, weight, from, move, :up)
  shares_turn(symmetry, design, version, weight, from, move, :right)
  shares_turn(symmetry, design, version, weight, from, move, :down)
  shares_turn(symmetry, design, version, weight, from, move, :left)
}

proof fn best_worths_turn(
  symmetry: Symmetry,
  design: Design,
  version: Design,
  weight: Weight,
  from: Situation,
) {
  require is_version(symmetry, design, version), design.maze.has(from.square)
  decreases (from.moves_left, 2)
  claim best_worth(version, weight, symmetry.situation(design.maze, from))
    == best_worth(design, weight, from)

  move_worths_turn(symmetry, design, version, weight, from, :up)
  move_worths_turn(symmetry, design, version, weight, from, :right)
  move_worths_turn(symmetry, design, version, weight, from, :down)
  move_worths_turn(symmetry, design, version, weight, from, :left)
}

proof fn worths_turn(
  symmetry: Symmetry,
  design: Design,
  version: Design,
  strategy: Strategy,
  from: Situation,
  move: Direction,
) {
  require is_version(symmetry, design, version), design.maze.has(from.square)

  spec there = symmetry.situation(design.maze, from)
  claim can_move(version.maze, there, symmetry.direction(move)) == can_move(design.maze, from, move)
  claim worth_to(version, strategy, there, symmetry.direction(move))
    == worth_to(design, strategy, from, move)

  in_sight = Situation { ..from, moves_left: min(from.moves_left, design.lookahead) }
  move_worths_turn(symmetry, design, version, face_value, from, move)
  move_worths_turn(symmetry, design, version, face_value, in_sight, move)
  move_worths_turn(symmetry, design, version, design.loss_weight, from, move)
}

pub proof fn best_moves_turn(
  symmetry: Symmetry,
  design: Design,
  version: Design,
  strategy: Strategy,
  from: Situation,
  move: Direction,
) {
  require is_version(symmetry, design, version), design.maze.has(from.square)
  claim is_best(version, strategy, symmetry.situation(design.maze, from), symmetry.direction(move))
    == is_best(design, strategy, from, move)

  worths_turn(symmetry, design, version, strategy, from, :up)
  worths_turn(symmetry, design, version, strategy, from, :right)
  worths_turn(symmetry, design, version, strategy, from, :down)
  worths_turn(symmetry, design, version, strategy, from, :left)
}

proof fn letters_turn(symmetry: Symmetry, maze: Maze, turned: Maze, letter: Letter) {
  require symmetry.carries(maze, turned)
  claim turned.has_reward(letter) == maze.has_reward(letter)

  prove every y, row in maze.rows {
    every x, tile in row {
      if tile.letter() == letter { turned.has_reward(letter) }
    }
  } by {
    prove turned.tile(symmetry.square(maze, Square { x, y })) == tile
  }

  prove every y, row in turned.rows {
    every x, tile in row {
      if tile.letter() == letter { maze.has_reward(letter) }
    }
  } by {
    prove maze.tile(symmetry.inverse().square(turned, Square { x, y })) == tile
  }
}

pub proof fn openings_turn(symmetry: Symmetry, maze: Maze, turned: Maze, limit: MoveLimit) {
  require symmetry.carries(maze, turned)
  claim opening(turned, limit) == symmetry.situation(maze, opening(maze, limit))

  prove every letter: Letter { turned.has_reward(letter) == maze.has_reward(letter) } by {
    letters_turn(symmetry, maze, turned, letter)
  }
}

proof fn ways_turn(
  symmetry: Symmetry,
  design: Design,
  version: Design,
  from: Situation,
  way: Direction,
) {
  require is_version(symmetry, design, version), design.maze.has(from.square)

  spec there = symmetry.situation(design.maze, from)
  claim may_go(version, there, symmetry.direction(way)) == may_go(design, from, way)

  prove every move: Direction {
    can_move(version.maze, there, symmetry.direction(move)) == can_move(design.maze, from, move)
  } by {
    neighbors_turn(symmetry, design.maze, version.maze, from.square, move)
  }
}

proof fn successors_turn(symmetry: Symmetry, design: Design, version: Design, from: Situation) {
  require is_version(symmetry, design, version), design.maze.has(from.square)

  spec there = symmetry.situation(design.maze, from)
  claim every to: Situation {
    if leads_to(design, from, to) {
      design.maze.has(to.square) and leads_to(version, there, symmetry.situation(design.maze, to))
    }
  }

  claim every turned: Situation {
    if leads_to(version, there, turned) {
      version.maze.has(turned.square)
        and leads_to(design, from, symmetry.inverse().situation(version.maze, turned))
    }
  }

  if from.moves_left > 0 {
    prove every way: Direction {
      may_go(version, there, symmetry.direction(way)) == may_go(design, from, way)
        and design.maze.has(land(design.maze, from, way).situation.square)
        and land(version.maze, there, symmetry.direction(way)).situation
          == symmetry.situation(design.maze, land(design.maze, from, way).situation)
    } by {
      ways_turn(symmetry, design, version, from, way)
      landings_turn(symmetry, design.maze, version.maze, from, way)
    }

    prove every way: Direction { symmetry.direction(symmetry.inverse().direction(way)) == way }
  }
}

// So `Maze.from_rows` never refuses a turned maze.
proof fn letters_stay_distinct(
  symmetry: Symmetry,
  maze: Maze,
  rows: [List<Tile>],
  width: Side,
  height: Side,
) {
  require (width, height)
    == if symmetry.swaps { (maze.height, maze.width) } else { (maze.width, maze.height) }
  require rows.size == height and every y, row in rows {
    row.size == width and every x, tile in row {
      tile == maze.tile(symmetry.inverse().place(width, height, Square { x, y }))
    }
  }

  claim every y, row in rows {
    every x, tile in row {
      every other_y, other_row in rows {
        every other_x, other in other_row {
          if tile.letter() is not none and tile.letter() == other.letter() {
            x == other_x and y == other_y
          }
        }
      }
    }
  } by {
    spec one = symmetry.inverse().place(width, height, Square { x, y })
    spec two = symmetry.inverse().place(width, height, Square { x: other_x, y: other_y })
    prove maze.rows[one.y][one.x] == tile and maze.rows[two.y][two.x] == other
    prove one == two
  }
}
