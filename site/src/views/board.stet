// The frame that a maze is drawn in, with its rows and columns named.
import ../rules/grid { Direction, Square, column_name }
import ../rules/maze { Maze }
import ./steady
import ./tiles { Ground, cell, middle }

// The names hang outside the view box, so the element is exactly as large as the maze.
pub view Board(maze: Maze, children: view(), ...svg) {
  <div
    class="board"
    style.--columns={maze.width}
    style.--rows={maze.height}
    on.pointerdown={steady.hold()}
  >
    <svg viewBox="0 0 {maze.width * cell} {maze.height * cell}" ...>
      <g aria-hidden="true">
        for x in 0..maze.width { <text x={middle(x)} y="-17">{column_name(x)}</text> }
        for y in 0..maze.height { <text x="-15" y={middle(y)}>{y + 1}</text> }
      </g>
      <Ground maze={maze}/>
      children()
    </svg>
  </div>
}

pub view Thumbnail(maze: Maze, children: view()) {
  <svg
    class="thumbnail"
    viewBox="0 0 {maze.width * cell} {maze.height * cell}"
    role="img"
    aria-label="Preview"
  >
    <Ground maze={maze}/>
    children()
  </svg>
}

// A pointer that has left the board is on the nearest square.
pub fn square_under(maze: Maze, event: PointerEvent) -> Square {
  Square {
    x: (event.x / event.width * F64(maze.width)).floor().to_int_clamped(0, maze.width - 1),
    y: (event.y / event.height * F64(maze.height)).floor().to_int_clamped(0, maze.height - 1),
  }
}

pub fn direction_of(event: KeyEvent) -> Direction? {
  if event.alt or event.ctrl or event.meta { return none }
  Direction.all.first_where(direction => event.key == "Arrow{direction.label}")
}
