import ../notation { drawn }
import ../samples { crowded_design }

test "a picture has each tile in its place" {
  squares = to_svg(drawn("S . . A+5\n. # . .\n-2 . ~ .")).split_text("<g ").list()
  expect squares[0].contains(`viewBox="0 0 320 240"`) and squares[1].contains(">S<")
  expect squares[4].contains("translate(240 0)") and squares[4].contains(">+5<")
  expect squares[6].contains("translate(80 80)") and squares[6].contains("#3d414b")
  expect squares[9].contains("translate(0 160)") and squares[9].contains(">−2<")
}

test "a picture shows participants the same maze as the grid in the JSON" (
  seed: u32,
  symmetry: Symmetry,
) {
  maze = symmetry.maze(crowded_design(seed).maze)
  squares = to_svg(maze).split_text("<g ").list()
  expect squares.size == 1 + maze.width * maze.height
  for y, line in notation.write(maze) {
    for x, word in line.words().list() {
      (fill, label): (Str, Text) = match word[0] {
        'S' => ("#ffffff", "S")
        '.' => ("#ffffff", "")
        '#' => ("#3d414b", "")
        '~' => ("#b9e2f4", "")
        '-' => ("#fde0de", "−{word[1..]}")
        else => ("#dcf5e3", "{word[1..]}")
      }

      shown = squares[1 + y * maze.width + x]
      expect shown.contains("translate({80 * x} {80 * y})") and shown.contains(">{label}</text>")
      expect shown.contains("fill=\"{fill}\" stroke")
      expect label.is_empty() or not shown.contains(`fill="none"`)
    }
  }
}

test "versions look alike if only their letters differ" {
  expect lookalike(drawn("A+5 . B+5\n. . .\n. S ."), :mirrored) == Symmetry.original
  expect lookalike(drawn("A+5 . B+4\n. . .\n. S ."), :mirrored) is none
}
