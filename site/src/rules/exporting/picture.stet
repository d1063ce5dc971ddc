// A maze as a participant would see it, with no letters and no predictions.
import markup
import ../grid { Square }
import ../maze { Maze, Tile }
import ../symmetry { Symmetry }

const side = 80

pub fn to_svg(maze: Maze) -> Text {
  (width, height) = (maze.width * side, maze.height * side)
  squares = maze.squares().map(square => drawing(maze, square))
  picture: Html = """
    <svg xmlns="http://www.w3.org/2000/svg" viewBox="0 0 {width} {height}" width="{width}" height="{height}"
      font-family="sans-serif" font-size="32" font-weight="bold" text-anchor="middle">{squares}</svg>
    """
  picture.text()
}

fn drawing(maze: Maze, square: Square) -> Html {
  (fill, ink) = colors(maze.tile(square))
  label = if square == maze.start { "S" } else { label_for(maze.tile(square)) }
  """
    <g transform="translate({square.x * side} {square.y * side})">
      <rect width="{side}" height="{side}" fill="{fill}" stroke="#9aa0a8"/>
      <text x="40" y="51" fill="{ink}">{label}</text>
    </g>
    """
}

table colors(tile: Tile) -> (Str, Str) {
  :floor        => ("#ffffff", "#000000")
  :wall         => ("#3d414b", "none")
  :ice          => ("#b9e2f4", "none")
  :reward(_, _) => ("#dcf5e3", "#14692f")
  :penalty(_)   => ("#fde0de", "#b02020")
}

fn label_for(tile: Tile) -> Text {
  match tile {
    :reward(_, points) => "+{points}"
    :penalty(points) => "−{points}"
    else => ""
  }
}

// An earlier version that a participant couldn't tell from this one, as a symmetrical maze has.
pub fn lookalike(maze: Maze, symmetry: Symmetry) -> Symmetry? {
  picture = to_svg(symmetry.maze(maze))
  Symmetry.all[..Int(symmetry)].first_where(earlier => to_svg(earlier.maze(maze)) == picture)
}
