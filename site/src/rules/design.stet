// All that the predictions depend on: a maze, and the numbers that go with it.
import json { Json }
import ./maze { Maze }
import ./trial { MoveLimit, Slip }

pub const min_lookahead = 1
pub const max_lookahead = 6

// How many moves ahead the short-sighted strategy looks.
pub type Lookahead = Int where min_lookahead <= it <= max_lookahead

pub const min_weight = 4
pub const max_weight = 20

// How much a point counts for, in quarters.
pub type Weight = Int where min_weight <= it <= max_weight

pub const face_value: Weight = 4

pub fn as_factor(weight: Weight) -> F64 { F64(weight) / F64(face_value) }

pub data Design {
  maze: Maze,
  move_limit: MoveLimit = 8,
  slip: Slip = 4,
  lookahead: Lookahead = 2,
  // The default is 2.25, which is Tversky and Kahneman's estimate.
  loss_weight: Weight = 9,
}

pub Design is Json {
  slip as "slip_tenths"
  loss_weight as "loss_weight_quarters"
}
