// One drag of a brush.
import ./grid { Square }
import ./maze { Brush, Maze, Points, Refusal }

pub data Stroke { brush: Brush, points: Points, squares: List<Square> }

// A quick drag skips squares, so this fills in the ones between. A reward or the start is carried
// along, and leaves no trail.
pub fn Stroke.extend_to(edit self, to: Square) {
  if @brush is :reward | :start { @squares.clear() }
  from = @squares.last() else return @squares.push(to)
  (across, down) = (to.x - from.x, to.y - from.y)
  steps = max(across.abs(), down.abs())
  for step in 1..=steps {
    @squares.push(Square {
      x: from.x + (2 * across * step + steps).floor_div(2 * steps),
      y: from.y + (2 * down * step + steps).floor_div(2 * steps),
    })
  }
}

// Paints each square that it can, and says why if there was one that it couldn't.
pub fn Stroke.apply(self, edit maze: Maze) -> ignorable Refusal? {
  var refusal: Refusal? = none
  for square in @squares {
    maze.paint(square, @brush, @points) catch why { refusal = why }
  }

  refusal
}
