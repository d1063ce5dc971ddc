// routes.csv, which has each strategy's route in each version. The routes are proved in route.stet,
// and what's written here is only tested.
import ../choice { listed }
import ../design { Design }
import ../follower { Follower }
import ../forecast { Forecast }
import ../grid { Direction }
import ../maze { Maze }
import ../rounding { rounded }
import ../route { Step, is_route }
import ../strategy { Strategy }
import ../survey { Survey }
import ../symmetry { Symmetry }
import ../trial { Situation, land }
import ./cells { csv_line, spaced }

// A row for each version and strategy. The averages are the original's, so that no version can
// round one another way than its card does.
pub fn write(survey: Survey, versions: [Symmetry]) -> Text {
  routes = Strategy.all.map(strategy => route.route(survey, strategy))
  averages = Strategy.all.map(strategy => rounded(Forecast(Follower(survey, strategy)).score))
  heading: List<Text> = ["version", "strategy", "route", "ties", "route_points", "average_points"]
  rows = versions.flat_map(
    symmetry => Strategy.all.map(
      strategy => route_cells(survey.design, symmetry, strategy, routes[Int(strategy)])
        + [averages[Int(strategy)]]
    )
  )
  ([heading] + rows).map(cells => csv_line(cells)).join("")
}

// The original's route is turned, so that every version takes the same branch of a tie.
fn route_cells(
  design: Design,
  symmetry: Symmetry,
  strategy: Strategy,
  steps: [Step],
) -> List<Text> {
  proved require is_route(design, strategy, steps)

  maze = symmetry.maze(design.maze)
  turned = route.turned(design, strategy, steps, symmetry, maze)
  squares = [maze.start.name()] + turned.map(step => name_after(maze, step.from, step.move))
  points = route.points(maze, turned)
  [symmetry.name, strategy.name, spaced(squares), ties_along(maze, turned), "{points}"]
}

// As in "move 1: d3 or e4; move 3: b1 or c2".
fn ties_along(maze: Maze, steps: [Step]) -> Text {
  var ties = List<Text>()
  for at, step in steps {
    if not step.is_tie() { continue }
    squares = listed(step.best).map(move => name_after(maze, step.from, move))
    ties.push("move {at + 1}: {squares.join(" or ")}")
  }

  ties.join("; ")
}

fn name_after(maze: Maze, from: Situation, move: Direction) -> Text {
  land(maze, from, move).situation.square.name()
}
