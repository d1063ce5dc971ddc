// What the tests share: squares by name, and generated mazes.
import ./grid { Side, Square }
import ./maze { Brush, Maze, Points }
import ./notation

pub fn square(name: Str) -> Square { Square { x: Int(name[0] - 'a'), y: Int(name[1] - '1') } }

pub data Dab { square: Square, brush: Brush, points: Points }
pub data Sketch { width: Side, height: Side, dabs: List<Dab> }

pub fn Sketch.maze(self) -> Maze {
  var maze = notation.drawn(". . A+3\n. S ~\n. . -2").resized(@width, @height)
  for dab in @dabs {
    inside = Square { x: dab.square.x % @width, y: dab.square.y % @height }
    maze.paint(inside, dab.brush, dab.points) catch _ { continue }
  }

  maze
}
