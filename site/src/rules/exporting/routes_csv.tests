import csv
import ../examples { Example }
import ../model { average, strides, verdicts }
import ../notation { drawn }
import ../samples { crowded_design, square }

const heading = "version,strategy,route,ties,route_points,average_points"

fn route_lines(design: Design, versions: [Symmetry] = [:original]) -> List<Text> {
  write(Survey(design), versions).lines().map(line => "{line}")
}

test "a route changes with the chance of slipping" {
  design = Example.three_roads.design()
  expect route_lines(Design { ..design, slip: 2 })[1..] == [
    "original,planner,d3 e3 f3 g3 g2,,9,7.41",
    "original,short_sighted,d3 d4 d5,,3,3.00",
    "original,loss_averse,d3 e3 e2 f2 g2,,9,7.10",
  ]
  expect route_lines(Design { ..design, slip: 5 })[1]
    == "original,planner,d3 c3 c2 c1 b1 a1,,5,5.00"
}

test "a square that's visited again is written again, and a route ends on its last reward" {
  design = Design { maze: drawn("A+3 S B+2\n# # -1\n# # C+5"), move_limit: 5 }
  expect route_lines(design)[1..]
    == Strategy.all.map(strategy => "original,{strategy.name},b1 a1 b1 c1 c2 c3,,9,9.00")
  expect route_lines(Design { ..design, lookahead: 1 })[2]
    == "original,short_sighted,b1 a1 b1 c1,,5,5.00"
}

test "a route with no reward is the start alone" {
  expect route_lines(Example.blank.design())[1..]
    == Strategy.all.map(strategy => "original,{strategy.name},d3,,0,0.00")
}

test "a tie on a route is shown, and a mirrored version takes the mirrored branch" {
  design = Design { maze: drawn("S . .\n. . A+4\nB+1 # #"), move_limit: 3 }
  expect route_lines(design, [:original, :mirrored]) == [
    heading,
    "original,planner,a1 b1 c1 c2,move 1: b1 or a2; move 2: c1 or b2,4,4.00",
    "original,short_sighted,a1 a2 b2 c2,,4,4.00",
    "original,loss_averse,a1 b1 c1 c2,move 1: b1 or a2; move 2: c1 or b2,4,4.00",
    "mirrored,planner,c1 b1 a1 a2,move 1: c2 or b1; move 2: b2 or a1,4,4.00",
    "mirrored,short_sighted,c1 c2 b2 a2,,4,4.00",
    "mirrored,loss_averse,c1 b1 a1 a2,move 1: c2 or b1; move 2: b2 or a1,4,4.00",
  ]
}

test "a route that wins nothing still shows what its strategy averages by veering" {
  design = Design { maze: drawn("# A+9 #\nS ~ .\n# # #"), move_limit: 5, slip: 6 }
  expect route_lines(design) == [
    heading,
    "original,planner,a2,,0,5.94",
    "original,short_sighted,a2,,0,5.79",
    "original,loss_averse,a2,,0,5.94",
  ]
}

test "a lucky route wins more than its strategy averages" {
  expect route_lines(Example.thin_ice.design()) == [
    heading,
    "original,planner,a2 b2 c2 d2 e2,,9,4.47",
    "original,short_sighted,a2 a3 a4 a5 b5 c5,"
      + "move 1: b2 or a3; move 2: a2 or a4; move 3: a3 or a5,4,0.50",
    "original,loss_averse,a2 a3 a4 a5 b5 c5,,4,4.00",
  ]
}

test "a penalty counts at face value, and a loss has a plain minus sign" {
  toll = Design { maze: drawn("A+4 -1 S\n# # .\n# # B+3"), move_limit: 6 }
  expect route_lines(toll)[3] == "original,loss_averse,c1 c2 c3 c2 c1 b1 a1,,6,6.00"
  trap = Design { maze: drawn("# # # #\nS -2 -3 A+9\n# # # #"), move_limit: 2 }
  expect route_lines(trap)[1] == "original,planner,a2,,0,-2.00"
}

test "a route that passes a reward and a penalty twice wins once, and pays twice" {
  design = Design {
    maze: drawn("A+9 -1 B+2 S . . . C+9\n# # # # # # # #\n# # # # # # # #"),
    move_limit: 10,
  }

  expect route_lines(design)[1] == "original,planner,d1 c1 b1 a1 b1 c1 d1 e1 f1 g1 h1,,18,18.00"
}

test "every version has the original's routes turned, however many ties there are" {
  design = Example.orchard.design()
  rows = csv.rows(write(Survey(design), Symmetry.all), ',')[1..]
  expect rows.size == 24 and rows.all(row => row[3] != "")
  for at, row in rows {
    expect row[2]
      == rows[at % 3][2].words()
        .map(name => Symmetry.all[at / 3].square(design.maze, square(name)).name())
        .join(" ")
  }
}

// The rest has the model solve each version afresh.

// Each reward counts once, and each penalty on every visit.
fn points_along(maze: Maze, names: [Text]) -> Int {
  var total = 0
  for at, name in names {
    match maze.tile(square(name)) {
      :reward(_, won) if not names[..at].has(name) => total += won
      :penalty(lost) => total -= lost
      else => {}
    }
  }

  total
}

fn expect_true_routes(design: Design, versions: [Symmetry]) {
  lines = route_lines(design, versions)
  expect lines[0] == heading and lines.size == 1 + 3 * versions.size
  for block, symmetry in versions {
    turned = Design { ..design, maze: symmetry.maze(design.maze) }
    solved = verdicts(turned)
    for row, strategy in Strategy.all {
      order = Direction.all.map(move => symmetry.direction(move))
      var names: List<Text> = [turned.maze.start.name()], ties = List<Text>()
      for at, stride in strides(turned, solved, strategy, order) {
        names.push(stride.square)
        if stride.best.size > 1 { ties.push("move {at + 1}: {stride.best.join(" or ")}") }
      }

      // Every version has the first one's average, which is rounded to two places.
      written = lines[1 + row].cut_last(',').1 else ""
      number = written.to_float() else panic("that isn't a number")
      expect (number - average(turned, solved, strategy)).abs() < 0.005 + 1e-9
      expect written == number.to_fixed(2) and written != "-0.00"
      expect lines[1 + 3 * block + row]
        == "{symmetry.name},{strategy.name},{names.join(" ")},"
          + "{ties.join("; ")},{points_along(turned.maze, names)},{written}"
    }
  }
}

test "all eight versions' routes are what the model makes of them" (seed: u32) {
  expect_true_routes(crowded_design(seed), Symmetry.all)
}
