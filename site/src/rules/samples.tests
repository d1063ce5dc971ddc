// What the tests share: squares by name, and generated mazes.
import random
import ./design { Design }
import ./grid { Side, Square }
import ./maze { Brush, Maze, Points }
import ./notation

pub fn square(name: Str) -> Square { Square { x: Int(name[0] - 'a'), y: Int(name[1] - '1') } }

pub data Dab { square: Square, brush: Brush, points: Points }
pub data Sketch { width: Side, height: Side, dabs: List<Dab> }

pub fn Sketch.maze(self) -> Maze {
  var maze = notation.drawn(". . A+3\n. S ~\n. . -2").resized(@width, @height)
  for dab in @dabs {
    inside = Square { x: dab.square.x % @width, y: dab.square.y % @height }
    maze.paint(inside, dab.brush, dab.points) catch _ { continue }
  }

  maze
}

// A sketch is mostly bare floor, where the strategies seldom part. This is small and full, and has
// more moves than the short-sighted strategy can see.
pub fn crowded_design(seed: u32) -> Design {
  var dice = random.new(seed)
  (width, height) = (4 + dice.below(2), 3 + dice.below(2))
  var squares = List.filled_by(width * height, at => Square { x: at % width, y: at / width })
  dice.shuffle(edit squares)
  brushes = [
    Brush.start,
    :reward,
    :reward,
    :reward,
    :penalty,
    :penalty,
    :penalty,
    :ice,
    :ice,
    :wall,
    :wall,
  ]
  dabs = List.filled_by(brushes.size, at => Dab {
    square: squares[at],
    brush: brushes[at],
    points: 1 + dice.below(9),
  })

  lookahead = 1 + dice.below(6)
  Design {
    maze: Sketch { width, height, dabs }.maze(),
    move_limit: lookahead + 2 + dice.below(4),
    slip: dice.below(9),
    lookahead,
    loss_weight: 4 + dice.below(17),
  }
}
