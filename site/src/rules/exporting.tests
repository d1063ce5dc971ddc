import ./notation { drawn }
import ./samples { Sketch }

const fork = Design { maze: drawn("A+2 S . .\n# # . .\n# # # B+9"), move_limit: 4 }

test "the JSON has a version's maze, rewards and turned predictions" {
  exported = to_json(Survey(fork), Selection { versions: [:rotated_90], only_separating: true })
  expect exported
    == [
      `{"design":{"maze":["A+2 S . .","# # . .","# # # B+9"],`,
      `"move_limit":4,"slip_tenths":4,"lookahead":2,"loss_weight_quarters":9},`,
      `"versions":[{"name":"rotated_90","maze":["# # A+2","# # S","# . .","B+9 . ."],"start":"c2",`,
      `"rewards":[{"letter":"A","square":"c1","points":2},{"letter":"B","square":"a4","points":9}],`,
      `"separating_squares":["c2","c3"],"predictions":[`,
      `{"square":"c2","moves_left":4,"collected":[],`,
      `"planner":["down"],"short_sighted":["up"],"loss_averse":["down"],`,
      `"separates":["planner_vs_short_sighted","short_sighted_vs_loss_averse"]},`,
      `{"square":"c3","moves_left":3,"collected":[],`,
      `"planner":["down","left"],"short_sighted":["up"],"loss_averse":["down","left"],`,
      `"separates":["planner_vs_short_sighted","short_sighted_vs_loss_averse"]}]}]}`,
    ].join("")
}

test "the CSV's moves and worths are under the right headings" {
  gamble = Design {
    maze: drawn("# # # -5 #\nA+3 . S ~ B+9\n# # # -5 #"),
    move_limit: 2,
    lookahead: 1,
  }

  rows = csv.rows(to_csv(Survey(gamble), Selection { versions: [:rotated_270] }), ',')
  expect rows.size == 4
  filled = List
    .filled_by(rows[0].size, at => "{rows[0][at]}={rows[1][at]}")
    .filter(cell => not cell.ends_with("="))
  expect filled == [
    "version=rotated_270",
    "square=b3",
    "moves_left=2",
    "planner=up",
    "short_sighted=up down",
    "loss_averse=down",
    "separates=planner_vs_loss_averse",
    "planner_up=3.400000",
    "planner_down=3.000000",
    "short_sighted_up=0.000000",
    "short_sighted_down=0.000000",
    "loss_averse_up=0.900000",
    "loss_averse_down=3.000000",
  ]
}

expect to_csv(Survey(fork), Selection { versions: [:mirrored] }).contains("mirrored,d1,3,A,left,")

test "an exported design opens again, even without its original version" (sketch: Sketch) {
  design = Design { maze: sketch.maze(), move_limit: 2, slip: 7, lookahead: 3, loss_weight: 13 }
  expect design_in(to_json(Survey(design), Selection { versions: [:mirrored] })) == design
}
