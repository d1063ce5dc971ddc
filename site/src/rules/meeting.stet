// The chance that a follower meets a choice that separates a pair, and the trials that this takes.
import ./follower { Follower, can_avoid, can_meet, survey_settles }
import ./strategy { Pair, Strategy, separates_rightly, tells_apart }
import ./survey { Survey }
import ./trial { is_over }

// The two ends go by what can happen, and not by a sum, which may round to 0 or 1.
pub type Meeting = impossible | possible(F64) | unavoidable

pub fn Meeting.new(survey: Survey, strategy: Strategy, pair: Pair) -> Meeting {
  claim (result is :impossible) == not can_meet(survey.design, strategy, pair)
  claim (result is :unavoidable) == not can_avoid(survey.design, strategy, pair)

  likelihoods = Follower(survey, strategy, until: pair).likelihoods
  var likelihood = 0.0, meets = false, avoids = false
  for at, finding in survey.findings {
    invariant meets == any seen in survey.findings[..at] {
      likelihoods.has(seen.situation) and tells_apart(survey.design, seen.situation, pair)
    }

    invariant avoids == any seen in survey.findings[..at] {
      likelihoods.has(seen.situation) and is_over(survey.design.maze, seen.situation)
    }

    proof separates_rightly(survey.design, finding.situation, finding.prediction)
    share = likelihoods.get(finding.situation) else continue
    if finding.prediction.separates(pair) {
      likelihood += share
      meets = true
    } else if not finding.is_choice() {
      avoids = true
    }
  }

  proof survey_settles(survey, strategy, pair)
  if not meets { :impossible } else if avoids { :possible(likelihood) } else { :unavoidable }
}

pub fn Meeting.likelihood(self) -> F64 {
  match self {
    :impossible => 0.0
    :possible(likelihood) => likelihood
    :unavoidable => 1.0
  }
}

// Sums of floats can fall just short of an edge that the true chance is exactly on.
const slack = 1e-10

pub fn Meeting.percent(self) -> Text {
  claim (result == "0%") == (self is :impossible)
  claim (result == "100%") == (self is :unavoidable)

  match self {
    :impossible => "0%"
    :unavoidable => "100%"
    :possible(likelihood) => {
      nearest = ((likelihood + slack) * 100.0).round().to_int() else panic("a chance is finite")
      if nearest < 1 { "<1%" } else if nearest > 99 { ">99%" } else { "{nearest}%" }
    }
  }
}

const confidence = 0.95
const most_trials = 99

// The fewest independent trials that make at least one meeting 95% likely.
pub fn Meeting.trials_needed(self) -> Text {
  claim (result == "never") == (self is :impossible)

  if self is :impossible { return "never" }
  var all_miss = 1.0
  for trials in 1..=most_trials {
    all_miss *= 1.0 - @likelihood()
    if 1.0 - all_miss + slack >= confidence { return "{trials}" }
  }

  "over {most_trials}"
}

// The chances for the followers of a pair's first and second strategies.
pub data Chances { first: Meeting, second: Meeting }

pub fn Chances.new(survey: Survey, pair: Pair) -> Chances {
  claim (result.first is :impossible) == not can_meet(survey.design, pair.first, pair)
  claim (result.first is :unavoidable) == not can_avoid(survey.design, pair.first, pair)
  claim (result.second is :impossible) == not can_meet(survey.design, pair.second, pair)
  claim (result.second is :unavoidable) == not can_avoid(survey.design, pair.second, pair)

  Chances { first: Meeting(survey, pair.first, pair), second: Meeting(survey, pair.second, pair) }
}

pub fn Chances.lower(self) -> Meeting {
  claim (result is :impossible) == (@first is :impossible or @second is :impossible)
  claim (result is :unavoidable) == (@first is :unavoidable and @second is :unavoidable)

  match (@first, @second) {
    (:impossible, _) | (_, :unavoidable) => @first
    (_, :impossible) | (:unavoidable, _) => @second
    (:possible(one), :possible(other)) => :possible(min(one, other))
  }
}
