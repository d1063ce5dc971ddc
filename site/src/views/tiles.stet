// The maze itself, in SVG.
import ../rules/grid { Square }
import ../rules/maze { Letter, Maze, Tile }

// The side of a square, in the drawing's units.
pub const cell = 100

pub fn middle(coordinate: Int) -> Int { coordinate * cell + cell / 2 }

// Draws its children with the middle of a square as their origin.
pub view On(square: Square, children: view(), ...g) {
  <g transform="translate({middle(square.x)} {middle(square.y)})" data-square={square.name()} ...>
    children()
  </g>
}

pub view Ground(maze: Maze) {
  <rect
    class="grout"
    x="-3"
    y="-3"
    width={maze.width * cell + 6}
    height={maze.height * cell + 6}
    rx="12"
  />
  for square in maze.squares() key square.name() {
    <On square={square}>
      match maze.tile(square) {
        :wall => <rect class="wall" x="-48.5" y="-48.5" width="97" height="97" rx="8"/>
        :ice => {
          <rect class="ice" x="-48.5" y="-48.5" width="97" height="97" rx="8"/>
          <path class="glint" d="M-20 4 L4 -20 M-14 18 L18 -14 M8 16 L19 5"/>
        }
        else => <rect class="floor" x="-48.5" y="-48.5" width="97" height="97" rx="8"/>
      }
    </On>
  }
}

// The rewards, the penalties and the start.
pub view Tokens(maze: Maze, collected: [Letter] = []) {
  for square in maze.squares() key square.name() {
    tile = maze.tile(square)
    if tile is :floor | :wall | :ice { continue }
    is_collected = collected.any(letter => tile.letter() == letter)
    <On square={square}><g class.collected={is_collected}><Token tile={tile}/></g></On>
  }
  <On square={maze.start}><Start/></On>
}

view Token(tile: Tile) {
  match tile {
    :reward(letter, points) => <g class="reward">
      <circle r="24"/>
      <text class="letter" y="-13">{letter.label}</text>
      <text y="5">"+{points}"</text>
    </g>
    :penalty(points) => <g class="penalty">
      <path d="M-9 -22 H9 L22 -9 V9 L9 22 H-9 L-22 9 V-9 Z"/>
      <text>"−{points}"</text>
    </g>
    else => {}
  }
}

view Start() {
  <g class="start"><circle r="21"/><text>"S"</text></g>
}
