// Checks surveys against a slow model. The model shares no rules with them: it has its own board,
// from which it rubs out the rewards that it collects, and it finds for itself where it can get to.
import big { Integer }
import ./choice { listed }
import ./design { Design, Lookahead, Weight }
import ./examples { Example }
import ./grid { Direction }
import ./maze { Letter, Tile }
import ./samples { Sketch, crowded_design }
import ./strategy { Pair, Strategy }
import ./survey { Survey }
import ./trial { Situation, Slip }
import ./notation

// `slip` is in tenths, and `fear` in quarters.
data Walker { rows: List<List<Tile>>, x: Int, y: Int, moves: Int, slip: Int, fear: Int = 4 }

// This can be quartered, and then divided by twenty on each of twenty moves, with no rounding.
const one_point: i128 = 4 * 104_857_600_000_000_000_000_000_000

const steps = [
  (Direction.up, 0, -1),
  (Direction.right, 1, 0),
  (Direction.down, 0, 1),
  (Direction.left, -1, 0),
]

fn Walker.tile(self, dx: Int, dy: Int) -> Tile { @rows.get(@y + dy)?.get(@x + dx) else :wall }

fn Walker.letters(self) -> List<Letter> {
  @rows.flat_map(row => row.filter_map(tile => if tile is :reward(letter, _) {
    letter
  } else {
    none
  }))
}

fn Walker.choices(self) -> List<(Direction, Int, Int)> {
  if @moves == 0 or not @rows.any(row => row.any(tile => tile is :reward(_, _))) { return [] }
  steps.filter(((_, dx, dy)) => @tile(dx, dy) != :wall)
}

// The ways that a move may really go, each with its chance in twentieths.
fn Walker.outcomes(self, dx: Int, dy: Int) -> List<(Int, Int, Int)> {
  if @tile(0, 0) != :ice or @slip == 0 { return [(20, dx, dy)] }
  [(2 * (10 - @slip), dx, dy), (@slip, dy, dx), (@slip, -dy, -dx)]
}

fn Walker.after(self, dx: Int, dy: Int) -> Walker {
  var next = Walker { ..self, moves: @moves - 1 }
  if @tile(dx, dy) != :wall { (next.x, next.y) = (@x + dx, @y + dy) }
  if @tile(dx, dy) is :reward(_, _) { next.rows[next.y][next.x] = :floor }
  next
}

fn Walker.gain(self, dx: Int, dy: Int) -> i128 {
  match @tile(dx, dy) {
    :reward(_, won) => one_point * i128(won)
    :penalty(lost) => -one_point * i128(lost * @fear) / 4
    else => 0
  }
}

fn Walker.options(self, edit known: Map<Walker, i128>) -> List<(Direction, i128)> {
  var options = List<(Direction, i128)>()
  for (move, aim_x, aim_y) in @choices() {
    var total: i128 = 0
    for (odds, dx, dy) in @outcomes(aim_x, aim_y) {
      total += i128(odds) * (@gain(dx, dy) + @after(dx, dy).prospects(edit known))
    }

    options.push((move, total / 20))
  }

  options
}

fn Walker.prospects(self, edit known: Map<Walker, i128>) -> i128 {
  if known.get(self) is some(worth) { return worth }
  best = @options(edit known).map(option => option.1).max() else 0
  known[self] = best
  best
}

// What one strategy makes of a situation. `points` has a place for each direction.
pub data Opinion { best: List<Direction>, points: List<F64?> }

fn Walker.opinion(self, edit known: Map<Walker, i128>) -> Opinion {
  options = @options(edit known)
  Opinion {
    best: options
      .filter(option => options.all(other => other.1 <= option.1))
      .map(option => option.0),
    points: Direction.all.map(
      move => options
        .first_where(option => option.0 == move)
        .map(option => F64(option.1) / F64(one_point))
    ),
  }
}

pub fn Opinion.has_points(self, points: [F64?], rounding: F64) -> Bool {
  points.size == @points.size and every at, worth in @points {
    (worth is none) == (points[at] is none)
      and ((worth else 0.0) - (points[at] else 0.0)).abs() < rounding
  }
}

// A situation, as the files name it.
pub data Place { square: Text, moves_left: Int, collected: List<Text> }

pub data Verdict { planner: Opinion, short_sighted: Opinion, loss_averse: Opinion }

pub fn Verdict.opinions(self) -> List<Opinion> { [@planner, @short_sighted, @loss_averse] }

pub fn Verdict.is_choice(self) -> Bool { not @planner.best.is_empty() }

// The names of the pairs whose best moves have nothing in common.
pub fn Verdict.separates(self) -> List<Text> {
  [
    ("planner_vs_short_sighted", @planner, @short_sighted),
    ("planner_vs_loss_averse", @planner, @loss_averse),
    ("short_sighted_vs_loss_averse", @short_sighted, @loss_averse),
  ]
    .filter(((_, one, other)) => @is_choice() and not one.best.any(move => other.best.has(move)))
    .map(pair => "{pair.0}")
}

fn Walker.at_start(design: Design) -> Walker {
  Walker {
    rows: design.maze.rows,
    x: design.maze.start.x,
    y: design.maze.start.y,
    moves: design.move_limit,
    slip: design.slip,
  }
}

fn Walker.place(self, first: Walker) -> Place {
  left = @letters()
  Place {
    square: "{Char('a' + u8(@x))}{@y + 1}",
    moves_left: @moves,
    collected: first.letters()
      .filter(letter => not left.has(letter))
      .map(letter => letter.name.upper_ascii())
      .sorted(),
  }
}

// The model's verdict on every situation that it can get into.
pub fn verdicts(design: Design) -> Map<Place, Verdict> {
  first = Walker.at_start(design)
  var found = Map<Place, Verdict>(), known = Map<Walker, i128>(), waiting: List<Walker> = [first]
  while waiting.pop() is some(walker) {
    place = walker.place(first)
    if found.has(place) { continue }
    found[place] = Verdict {
      planner: walker.opinion(edit known),
      short_sighted: Walker { ..walker, moves: min(walker.moves, design.lookahead) }.opinion(
        edit known
      ),
      loss_averse: Walker { ..walker, fear: design.loss_weight }.opinion(edit known),
    }

    for (_, aim_x, aim_y) in walker.choices() {
      for (_, dx, dy) in walker.outcomes(aim_x, aim_y) { waiting.push(walker.after(dx, dy)) }
    }
  }

  found
}

// A chance, with no rounding.
pub data Fraction { part: Integer, whole: Integer }

// What comes of following one strategy: where it can lead, and the chance of meeting a situation
// that separates each pair, in the order of their names.
pub data Following { places: Set<Place>, chances: List<Fraction> }

// Any move's chance of going any way is a whole number of these, whether 1, 2, 3 or 4 moves tie.
const shares = 240

pub fn follow(design: Design, solved: Map<Place, Verdict>, strategy: Strategy) -> Following {
  first = Walker.at_start(design)
  var known = Map<Place, List<Integer>>()
  parts = first.meetings(first, solved, strategy, edit known)
  whole = Integer.from_int(shares).pow(design.move_limit)
  Following { places: Set.of(known.keys()), chances: parts.map(part => Fraction { part, whole }) }
}

// Each pair's chance from here on, out of `shares` to the power of the moves left.
fn Walker.meetings(
  self,
  first: Walker,
  solved: Map<Place, Verdict>,
  strategy: Strategy,
  edit known: Map<Place, List<Integer>>,
) -> List<Integer> {
  place = @place(first)
  if known.get(place) is some(found) { return found }
  best = solved[place].opinions()[Int(strategy)].best
  var parts = List.filled(3, Integer.from_int(0))
  for (move, aim_x, aim_y) in @choices() {
    if not best.has(move) { continue }
    for (odds, dx, dy) in @outcomes(aim_x, aim_y) {
      for at, later in @after(dx, dy).meetings(first, solved, strategy, edit known) {
        parts[at] = parts[at].add(later.mul_int(odds * shares / 20 / best.size))
      }
    }
  }

  for at, pair in Pair.all {
    if solved[place].separates().has(pair.name) { parts[at] = Integer.from_int(shares).pow(@moves) }
  }

  known[place] = parts
  parts
}

// The points that a strategy's follower wins, on average.
pub fn average(design: Design, solved: Map<Place, Verdict>, strategy: Strategy) -> F64 {
  first = Walker.at_start(design)
  var known = Map<Place, F64>()
  first.winnings(first, solved, strategy, edit known)
}

fn Walker.winnings(
  self,
  first: Walker,
  solved: Map<Place, Verdict>,
  strategy: Strategy,
  edit known: Map<Place, F64>,
) -> F64 {
  place = @place(first)
  if known.get(place) is some(found) { return found }
  best = solved[place].opinions()[Int(strategy)].best
  var total = 0.0
  for (move, aim_x, aim_y) in @choices() {
    if not best.has(move) { continue }
    for (odds, dx, dy) in @outcomes(aim_x, aim_y) {
      later = @after(dx, dy).winnings(first, solved, strategy, edit known)
      total += F64(odds) / F64(20 * best.size) * (F64(@gain(dx, dy) / one_point) + later)
    }
  }

  known[place] = total
  total
}

// A route's next square, and all those that were as good.
pub data Stride { square: Text, best: List<Text> }

// Tries ever longer runs of best moves, in this order, and keeps the first to collect a reward.
// Then it starts again from there, until none does.
pub fn strides(
  design: Design,
  solved: Map<Place, Verdict>,
  strategy: Strategy,
  order: [Direction] = Direction.all,
) -> List<Stride> {
  first = Walker.at_start(design)
  var kept = List<Stride>(), rewards_left = first.letters().size
  var seen = Set<Walker>(), waiting = Deque<(Walker, List<Stride>)>()
  waiting.push_back((first, []))
  while waiting.pop_front() is some((walker, run)) {
    if walker.letters().size < rewards_left {
      (kept, rewards_left) = (run, walker.letters().size)
      waiting.clear()
      seen.clear()
    }

    best = solved[walker.place(first)].opinions()[Int(strategy)].best
    nexts = best.map(move => walker.after(steps[Int(move)].1, steps[Int(move)].2))
    squares = nexts.map(next => next.place(first).square)
    for move in order {
      at = best.find(move) else continue
      next = nexts[at]
      if seen.has(next) { continue }
      seen.add(next)
      waiting.push_back((next, run + [Stride { square: squares[at], best: squares }]))
    }
  }

  kept
}

pub fn Place.of(design: Design, situation: Situation) -> Place {
  Place {
    square: situation.square.name(),
    moves_left: situation.moves_left,
    collected: situation.collected(design.maze).map(letter => "{letter.label}"),
  }
}

fn expect_agreement(design: Design) {
  var expected = verdicts(design)
  for finding in Survey(design).findings {
    place = Place.of(design, finding.situation)
    expect expected.has(place)
    verdict = expected.swap_remove(place) else continue
    expect finding.prediction.separated_pairs().map(pair => "{pair.name}") == verdict.separates()
    for at, opinion in verdict.opinions() {
      expect listed(finding.prediction.of(Strategy.all[at])) == opinion.best
      expect opinion.has_points(Direction.all.map(move => finding.points[at].at(move)), 1e-9)
    }
  }

  expect expected.keys() == []
}

type FewMoves = Int where 1 <= it <= 8

test "a survey agrees with the model in every situation" (
  sketch: Sketch,
  move_limit: FewMoves,
  slip: Slip,
  lookahead: Lookahead,
  loss_weight: Weight,
) {
  expect_agreement(Design { maze: sketch.maze(), move_limit, slip, lookahead, loss_weight })
}

test "they agree in a crowded maze" (seed: u32) { expect_agreement(crowded_design(seed)) }

test "they agree on the examples" { expect_agreement(each(Example.all).design()) }

test "they agree over twenty moves, in a maze where each lookahead cuts something off" {
  maze = notation.drawn("A+2 . -1 B+9\nS ~ # #\n-3 ~ . C+4")
  design = Design { maze, move_limit: 20, slip: 3, lookahead: each(1..7) }
  expect_agreement(design)
  expect verdicts(design).any(
    (place, verdict) => not place.collected.is_empty()
      and verdict.separates().has("planner_vs_short_sighted")
  )
}
