import ./notation { drawn }

test "a picture has each tile in its place" {
  squares = to_svg(drawn("S . . A+5\n. # . .\n-2 . ~ .")).split_text("<g ").list()
  expect squares[0].contains(`viewBox="0 0 320 240"`) and squares[1].contains(">S<")
  expect squares[4].contains("translate(240 0)") and squares[4].contains(">+5<")
  expect squares[6].contains("translate(80 80)") and squares[6].contains("#3d414b")
  expect squares[9].contains("translate(0 160)") and squares[9].contains(">−2<")
}

test "versions look alike if only their letters differ" {
  expect lookalike(drawn("A+5 . B+5\n. . .\n. S ."), :mirrored) == Symmetry.original
  expect lookalike(drawn("A+5 . B+4\n. . .\n. S ."), :mirrored) is none
}
