// The chance that a follower meets a choice that separates a pair, and the trials that this takes.
import ./follower { Follower }
import ./strategy { Pair, Strategy }
import ./survey { Survey }

// The two ends go by what can happen, and not by a sum, which may round to 0 or 1.
pub type Meeting = impossible | possible(F64) | unavoidable

pub fn Meeting.new(survey: Survey, strategy: Strategy, pair: Pair) -> Meeting {
  likelihoods = Follower(survey, strategy, until: pair).likelihoods
  var likelihood = 0.0, can_meet = false, can_avoid = false
  for finding in survey.findings {
    share = likelihoods.get(finding.situation) else continue
    if finding.prediction.separates(pair) {
      likelihood += share
      can_meet = true
    } else if not finding.is_choice() {
      can_avoid = true
    }
  }

  if not can_meet { :impossible } else if can_avoid { :possible(likelihood) } else { :unavoidable }
}

pub fn Meeting.likelihood(self) -> F64 {
  match self {
    :impossible => 0.0
    :possible(likelihood) => likelihood
    :unavoidable => 1.0
  }
}

// Sums of floats can fall just short of an edge that the true chance is exactly on.
const slack = 1e-10

pub fn Meeting.percent(self) -> Text {
  match self {
    :impossible => "0%"
    :unavoidable => "100%"
    :possible(likelihood) => {
      nearest = ((likelihood + slack) * 100.0).round().to_int() else panic("a chance is finite")
      if nearest < 1 { "<1%" } else if nearest > 99 { ">99%" } else { "{nearest}%" }
    }
  }
}

const confidence = 0.95
const most_trials = 99

// The fewest independent trials that make at least one meeting 95% likely.
pub fn Meeting.trials_needed(self) -> Text {
  if self is :impossible { return "never" }
  var all_miss = 1.0
  for trials in 1..=most_trials {
    all_miss *= 1.0 - @likelihood()
    if 1.0 - all_miss + slack >= confidence { return "{trials}" }
  }

  "over {most_trials}"
}

// The chances for the followers of a pair's first and second strategies.
pub data Chances { first: Meeting, second: Meeting }

pub fn Chances.new(survey: Survey, pair: Pair) -> Chances {
  Chances { first: Meeting(survey, pair.first, pair), second: Meeting(survey, pair.second, pair) }
}

pub fn Chances.lower(self) -> Meeting {
  match (@first, @second) {
    (:impossible, _) | (_, :unavoidable) => @first
    (_, :impossible) | (:unavoidable, _) => @second
    (:possible(one), :possible(other)) => :possible(min(one, other))
  }
}
