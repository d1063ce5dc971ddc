// A maze as text, with a line for each row and a word for each square:
//
//     S  .  ~  A+5      S is the start, . is floor, # is a wall and ~ is slippery.
//     .  #  #  -3       A+5 is reward A, worth 5 points, and -3 is a penalty.
import ./grid { Square }
import ./maze { Letter, Maze, Points, Tile }

pub fn write(maze: Maze) -> List<Text> {
  words = maze.squares()
    .map(square => if square == maze.start { "S" } else { word_for(maze.tile(square)) })
  words.chunks(maze.width).map(row => row.join(" "))
}

fn word_for(tile: Tile) -> Text {
  match tile {
    :floor => "."
    :wall => "#"
    :ice => "~"
    :reward(letter, points) => "{letter.label}+{points}"
    :penalty(points) => "-{points}"
  }
}

pub fn read(lines: [Str]) -> Maze? {
  var rows = List<List<Tile>>(), starts = List<Square>()
  for y, line in lines {
    var row = List<Tile>()
    for word in line.words() {
      if word == "S" { starts.push(try Square.at(row.size, y)) }
      row.push(try read_tile(word))
    }

    rows.push(row)
  }

  [start] = starts else return none
  Maze.from_rows(rows, start)
}

fn read_tile(word: Str) -> Tile? {
  match word {
    "." | "S" => return :floor
    "#" => return :wall
    "~" => return :ice
    else => {}
  }

  if word.strip_prefix("-") is some(digits) { return :penalty(try read_points(digits)) }
  (label, digits) = word.cut('+')
  :reward(try Letter.all.first_where(letter => letter.label == label), try read_points(try digits))
}

fn read_points(digits: Str) -> Points? { Points.of(try digits.parse_digits(10)) }

// For a maze that's written in the source.
pub fn drawn(picture: Str) -> Maze { read(picture.lines()) else panic("that isn't a maze") }
