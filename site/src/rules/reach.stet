// The situations that a participant could get into, whatever moves they choose.
import ./design { Design }
import ./grid { Direction }
import ./trial { Situation, can_move, chance, land, opening }

pub spec fn leads_to(design: Design, from: Situation, to: Situation) -> Bool {
  any way: Direction {
    may_go(design, from, way) and land(design.maze, from, way).situation == to
  }
}

// The list begins with the opening, each other situation follows from an earlier one, and none that
// follows is left out.
pub spec fn are_the_reachable(design: Design, situations: [Situation]) -> Bool {
  opaque

  situations.first() == opening(design.maze, design.move_limit)
    and all_follow(design, situations)
    and are_explored(design, situations, situations.size)
}

pub spec fn is_reachable(design: Design, situation: Situation) -> Bool {
  any situations: List<Situation> {
    are_the_reachable(design, situations) and situations.has(situation)
  }
}

// It makes no difference which such list is asked.
pub proof fn lists_all_reachable(design: Design, situations: List<Situation>) {
  require are_the_reachable(design, situations)
  claim every situation: Situation { is_reachable(design, situation) == situations.has(situation) }

  prove every others: List<Situation> {
    if are_the_reachable(design, others) {
      every other in others { situations.has(other) }
    }
  } by {
    has_first_of(design, situations, others, others.size)
  }
}

proof fn has_first_of(design: Design, situations: [Situation], others: [Situation], count: Int) {
  require are_the_reachable(design, situations), are_the_reachable(design, others)
  require 0 <= count <= others.size
  claim every at in 0..count { situations.has(others[at]) }

  if count > 0 { has_first_of(design, situations, others, count - 1) }
}

spec fn all_follow(design: Design, situations: [Situation]) -> Bool {
  every later in 1..situations.size {
    any earlier in 0..later { leads_to(design, situations[earlier], situations[later]) }
  }
}

spec fn are_explored(design: Design, situations: [Situation], count: Int) -> Bool {
  count <= situations.size and every at in 0..count {
    every to: Situation {
      if leads_to(design, situations[at], to) { situations.has(to) }
    }
  }
}

// Those that take fewer moves to reach come first.
pub spec fn are_in_order(situations: [Situation]) -> Bool {
  every later in 0..situations.size {
    every earlier in 0..later {
      situations[earlier].moves_left >= situations[later].moves_left
    }
  }
}

pub fn reachable(design: Design) -> List<Situation> {
  claim are_the_reachable(design, result)
  claim are_in_order(result)
  claim every situation in result { design.maze.tile(situation.square) != :wall }

  start = opening(design.maze, design.move_limit)
  var found: List<Situation> = [start], seen = Set.of([start]), explored = 0
  while explored < found.size {
    invariant found.first() == start and all_follow(design, found)
    invariant 0 <= explored and are_explored(design, found, explored)
    invariant every situation in found { design.maze.tile(situation.square) != :wall }
    invariant are_in_order(found)
    invariant explored == found.size
      or found[explored].moves_left <= found[found.size - 1].moves_left + 1

    next = successors(design, found[explored])
    for done, to in next {
      invariant found.first() == start and all_follow(design, found)
      invariant explored < found.size and are_explored(design, found, explored)
      invariant every situation in found { design.maze.tile(situation.square) != :wall }
      invariant are_in_order(found)
      invariant found[explored].moves_left <= found[found.size - 1].moves_left + 1
      invariant every situation: Situation { seen.has(situation) == found.has(situation) }
      invariant every other: Situation {
        next.has(other) == leads_to(design, found[explored], other)
      }

      invariant every added in next[..done] { found.has(added) }

      if seen.has(to) { continue }
      seen.add(to)
      found.push(to)
    }

    explored += 1
  }

  found
}

fn successors(design: Design, from: Situation) -> List<Situation> {
  claim every to: Situation { result.has(to) == leads_to(design, from, to) }

  Direction.all
    .filter(way => may_go(design, from, way))
    .map(way => land(design.maze, from, way).situation)
}

pub fn may_go(design: Design, from: Situation, way: Direction) -> Bool {
  claim if result { from.moves_left > 0 }

  // Someone can go a way that they may choose, or slip sideways from one, and no other.
  spec can_slip = design.maze.tile(from.square) == :ice and design.slip > 0
  claim result == any move: Direction {
    can_move(design.maze, from, move)
      and (move == way or (can_slip and (move.dx == 0) != (way.dx == 0)))
  }

  Direction.all.any(
    move => can_move(design.maze, from, move)
      and chance(design.maze, design.slip, from.square, move, way) > 0
  )
}
