import ./samples { Sketch }

expect write(drawn("S  .  ~  A+5\n.  #  #  -3\n. . . .")) == ["S . ~ A+5", ". # # -3", ". . . ."]

test "a maze reads back" (sketch: Sketch) {
  expect drawn(write(sketch.maze()).join("\n")) == sketch.maze()
}

test "every reward and penalty is written as it's read" {
  (label, points) = (each("A+", "B+", "C+", "D+", "E+", "F+", "-"), each(1..10))
  expect write(drawn("S . {label}{points}\n. . .\n. . ."))[0] == "S . {label}{points}"
}

test "text that isn't a maze is refused" {
  top_row = each(". . .", "S S .", "S .", "S . ?", "S . -0", "S . A+10", "S . G+1", "S A+1 A+2", "")
  expect read([top_row, ". . .", ". . ."]) is none
  expect read([]) is none
  expect read(["S . .", ". . ."]) is none
}
