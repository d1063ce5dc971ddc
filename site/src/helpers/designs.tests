// Designs for page tests, as the browser saves them.

pub const ring_design = `{"maze":["A+5 . B+5",". # .",". S ."],`
  + `"move_limit":6,"slip_tenths":4,"lookahead":2,"loss_weight_quarters":9}`

pub const ring_file = `{"design":` + ring_design + `}`

// A small reward is in sight of the start, and a large one is beyond it.
pub fn fork_design(move_limit: Int) -> Text {
  `{"maze":["A+2 S . . B+9","# # # # #","# # # # #"],"move_limit":` + "{move_limit}" + `}`
}

// All slippery, with six rewards around the start and twenty moves, which is about as many
// situations as a maze can have.
pub const largest = """
  \{"move_limit": 20, "loss_weight_quarters": 20, "maze": [
    "~ ~ ~ ~ ~ ~ ~ ~ ~", "~ ~ ~ ~ -3 ~ ~ ~ ~", "~ ~ ~ ~ ~ ~ ~ ~ ~",
    "~ ~ ~ A+1 B+2 C+3 ~ ~ ~", "~ ~ ~ ~ S ~ ~ ~ ~", "~ ~ ~ D+4 E+5 F+9 ~ ~ ~",
    "~ ~ ~ ~ ~ ~ ~ ~ ~", "~ ~ ~ ~ -9 ~ ~ ~ ~", "~ ~ ~ ~ ~ ~ ~ ~ ~"]}
  """
