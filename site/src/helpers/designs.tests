// Designs for page tests, as the browser saves them.

pub const ring_design = `{"maze":["A+5 . B+5",". # .",". S ."],`
  + `"move_limit":6,"slip_tenths":4,"lookahead":2,"loss_weight_quarters":9}`

pub const ring_file = `{"design":` + ring_design + `}`

// A small reward is in sight of the start, and a large one is beyond it.
pub fn fork_design(move_limit: Int) -> Text {
  `{"maze":["A+2 S . . B+9","# # # # #","# # # # #"],"move_limit":` + "{move_limit}" + `}`
}
