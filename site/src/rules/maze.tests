import ./notation { drawn }
import ./samples { square }

test "each brush paints its own tile" {
  var maze = drawn("S . .\n. . .\n. # #")
  maze.paint(square("b1"), :wall, 1)
  maze.paint(square("c1"), :reward, 7)
  maze.paint(square("a2"), :penalty, 4)
  maze.paint(square("b2"), :ice, 1)
  maze.paint(square("b3"), :floor, 1)
  maze.paint(square("c3"), :start, 1)
  expect maze == drawn(". # A+7\n-4 ~ .\n. . S")
}

test "the start can't be covered, and nothing is painted outside" {
  var maze = drawn("S . .\n. . .\n. . .")
  expect maze.paint(
    square("a1"),
    each(Brush.wall, Brush.ice, Brush.reward),
    1,
  ) fails Refusal.covers_start
  expect maze.paint(square("d1"), :wall, 1) fails Refusal.outside
}

test "a seventh reward is refused, but one of the six can be changed or replaced" {
  var maze = drawn("S . .\nA+1 B+1 C+1\nD+1 E+1 F+1")
  expect maze.paint(square("b1"), :reward, 5) fails Refusal.too_many_rewards
  maze.paint(square("c3"), :reward, 9)
  maze.paint(square("b2"), :floor, 1)
  maze.paint(square("b1"), :reward, 5)
  expect maze == drawn("S B+5 .\nA+1 . C+1\nD+1 E+1 F+9")
}

test "resizing keeps what fits, and brings the start inside" {
  maze = drawn("A+2 . . B+3\n. ~ # S\n. . . .")
  expect maze.resized(3, 4) == drawn("A+2 . .\n. ~ S\n. . .\n. . .")
}
