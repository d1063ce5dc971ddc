// Mazes to start from.
import ./design { Design }
import ./notation { drawn }

const three_roads = drawn("""
  B+5 .   .   #   -5  ~   -5
  #   #   .   #   .   ~   C+9
  .   .   .   S   .   ~   .
  .   #   #   .   #   -5  #
  .   .   #   A+3 .   .   .
  """)

const toll_gate = drawn("""
  .   .   .   -5  .   A+9
  .   #   #   #   #   #
  S   .   B+1 #   #   #
  .   #   #   #   #   #
  .   .   .   .   .   C+3
  """)

const thin_ice = drawn("""
  #   #   -4  #   #
  S   .   ~   ~   A+9
  .   #   -4  .   #
  .   #   #   #   #
  .   .   B+4 #   #
  """)

const orchard = drawn("""
  A+4 .   .   .   .   .   B+7
  .   #   .   #   .   #   .
  .   .   .   .   .   .   .
  C+1 #   .   S   .   #   .
  .   .   D+2 .   .   .   .
  .   #   .   #   .   #   .
  E+3 .   .   .   .   .   F+6
  """)

const blank = drawn("""
  . . . . . . .
  . . . . . . .
  . . . S . . .
  . . . . . . .
  . . . . . . .
  """)

pub table Example | title: Str      | summary: Str {
  three_roads     | "Three roads"   | "Each strategy leaves the start its own way."
  toll_gate       | "The toll gate" | "Pay now to win more later, with no luck involved."
  thin_ice        | "Thin ice"      | "A gamble that only just pays."
  orchard         | "The orchard"   | "Six rewards, and too few moves for them all."
  blank           | "Empty floor"   | "Start from nothing."
}

pub fn Example.design(self) -> Design {
  match self {
    :three_roads => Design { maze: three_roads, move_limit: 5 }
    :toll_gate => Design { maze: toll_gate, move_limit: 7 }
    :thin_ice => Design { maze: thin_ice, move_limit: 6 }
    :orchard => Design { maze: orchard, move_limit: 12 }
    :blank => Design { maze: blank, move_limit: 6 }
  }
}

// An example is nobody's own work, since the menu can always bring it back.
pub fn would_lose_work(current: Design, incoming: Design) -> Bool {
  current != incoming and not Example.all.any(example => example.design() == current)
}
