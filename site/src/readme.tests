// The example in README.md, step by step.
import test_tabs { css, open_tab, wait }
import ./helpers/driving { load_example, paint }
import ./helpers/reading { arrows_on, moves_shown }

with test_tabs

test "the README's example runs as shown" {
  tab = open_tab("/")
  load_example(tab, "Empty floor")
  tab.type("Move limit", "3")
  tab.click("Reward")
  for (points, name) in [("2 points", "c3"), ("9 points", "g3")] {
    tab.click(points)
    paint(tab, "Reward", [name])
  }

  paint(tab, "Inspect", ["d3"])
  expect moves_shown(tab) == "d3:3" and arrows_on(tab, "d3") == ["→", "←", "→"]
  expect tab.is_visible("Separates Short-sighted from the other two.")
  expect tab.texts(css("mark")) == ["9.00", "2.00", "9.00"]

  for control in ["Export", "Routes (CSV)"] { tab.click(control) }
  wait(1s)
  file = tab.downloads()[0]
  expect file.name == "routes.csv"
    and file.text().lines()[..5] == [
      "version,strategy,route,ties,route_points,average_points",
      "original,planner,d3 e3 f3 g3,,9,9.00",
      "original,short_sighted,d3 c3,,2,2.00",
      "original,loss_averse,d3 e3 f3 g3,,9,9.00",
      "rotated_90,planner,c4 c5 c6 c7,,9,9.00",
    ]
}
