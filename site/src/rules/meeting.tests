import big { Integer }
import ./design { Design }
import ./examples { Example }
import ./model { Fraction, Place, follow, verdicts }
import ./notation { drawn }
import ./samples { crowded_design }

fn shown(design: Design, pair: Pair) -> Text {
  chances = Chances(Survey(design), pair)
  "{chances.first.percent()} {chances.second.percent()} {chances.lower().trials_needed()}"
}

test "a trial with several separating choices counts once" {
  expect shown(Example.three_roads.design(), each(Pair.all)) == "100% 100% 1"
}

test "each follower has her own chance, and the lower one sets the trials" {
  expect Pair.all.map(pair => shown(Example.thin_ice.design(), pair))
    == ["100% 63% 4", "100% 100% 1", "50% 0% never"]
}

test "a half goes up, even if the sum falls a hair short of it" {
  likelihoods = [0.0049999, 0.005, 0.144999, 0.145, 0.625 - 1e-15, 0.9949999, 0.995]
  expect likelihoods.map(likelihood => Meeting.possible(likelihood).percent())
    == ["<1%", "1%", "14%", "15%", "63%", "99%", ">99%"]
}

test "a chance that's all but zero or one isn't passed off as that" {
  (tiny, huge) = (Meeting.possible(1e-38), Meeting.possible(1.0))
  expect tiny.percent() == "<1%" and tiny.trials_needed() == "over 99"
  expect huge.percent() == ">99%" and huge.trials_needed() == "1"
  expect Chances { first: :unavoidable, second: huge }.lower().percent() == ">99%"
  expect Chances { first: huge, second: :unavoidable }.lower().percent() == ">99%"
}

// 99 trials are enough from a chance of 2.9807% on, and 100 from 2.9513%.
test "exactly 95% is enough, and 99 trials are the most that are counted" {
  likelihoods = [0.95, 0.95 - 1e-15, 0.95 - 2e-9, 0.02981, 0.0298]
  expect likelihoods.map(likelihood => Meeting.possible(likelihood).trials_needed())
    == ["1", "1", "2", "99", "over 99"]
}

fn exact_percent(chance: Fraction) -> Text {
  if chance.part.is_zero() { return "0%" }
  if chance.part == chance.whole { return "100%" }
  halves = List
    .filled_by(100, n => chance.whole.mul_int(2 * n + 1))
    .count(edge => chance.part.mul_int(200).compare(edge) >= 0)
  match halves {
    0 => "<1%"
    100 => ">99%"
    else => "{halves}%"
  }
}

fn exact_trials(chance: Fraction) -> Text {
  if chance.part.is_zero() { return "never" }
  var misses = Integer.from_int(20), outcomes = Integer.from_int(1)
  for trials in 1..100 {
    (misses, outcomes) = (misses.mul(chance.whole.sub(chance.part)), outcomes.mul(chance.whole))
    if misses.compare(outcomes) <= 0 { return "{trials}" }
  }

  "over 99"
}

fn as_float(number: Integer) -> F64 { "{number}".to_float() else panic("that's a number") }

fn expect_as_modeled(design: Design) {
  (survey, solved) = (Survey(design), verdicts(design))
  followed = Strategy.all.map(strategy => follow(design, solved, strategy))
  for at, strategy in Strategy.all {
    places =
      Follower(survey, strategy).likelihoods.keys().map(situation => Place.of(design, situation))
    expect Set.of(places) == followed[at].places
  }

  for at, pair in Pair.all {
    (one, other) = (followed[Int(pair.first)].chances[at], followed[Int(pair.second)].chances[at])
    lower = if one.part.compare(other.part) < 0 { one } else { other }
    chances = Chances(survey, pair)
    for (meeting, exact) in [
      (chances.first, one),
      (chances.second, other),
      (chances.lower(), lower),
    ] {
      expect (meeting.likelihood() - as_float(exact.part) / as_float(exact.whole)).abs() < 1e-13
      expect meeting.percent() == exact_percent(exact)
      expect meeting.trials_needed() == exact_trials(exact)
    }
  }
}

test "the chances and the trials agree with the model's exact fractions" (seed: u32) {
  expect_as_modeled(crowded_design(seed))
}

test "they agree on the examples" { expect_as_modeled(each(Example.all).design()) }

test "they agree at every move limit, with and without slippery floor" {
  maze = each(Example.toll_gate.design().maze, drawn("~ A+9 ~ B+3\n~ . # ~\nS # . #"))
  expect_as_modeled(Design { maze, move_limit: each(1..21) })
}
