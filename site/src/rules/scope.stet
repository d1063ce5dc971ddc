// Which squares separate strategies. That depends on which situations count: all that can be
// reached, or only those that followers get into.
import ./design { Design }
import ./follower { Followers, gets_into }
import ./grid { Square }
import ./strategy { Pair, Strategy }
import ./survey { Finding, Survey, has_one_as_early }

pub type Scope = all_play | followed(Frozen<Followers>)

fn Scope.includes(self, strategy: Strategy, finding: Finding) -> Bool {
  match self {
    :all_play => true
    :followed(followers) => followers.value.of(strategy).likelihoods.has(finding.situation)
  }
}

// The situation separates one of the pairs, and is in scope for one of that pair's own strategies.
pub fn Scope.counts(self, finding: Finding, pairs: [Pair]) -> Bool {
  claim if result { finding.separates_any(pairs) }
  claim if self is :all_play { result == finding.separates_any(pairs) }

  pairs.any(
    pair => finding.prediction.separates(pair)
      and (@includes(pair.first, finding) or @includes(pair.second, finding))
  )
}

// There's a move to choose, in a situation that's in scope for any of the three strategies.
pub fn Scope.has_choice(self, finding: Finding) -> Bool {
  claim if self is :all_play { result == finding.is_choice() }
  claim every design: Design {
    if self is :followed(followers) and followers.value.are_of(design) {
      result
        == (finding.is_choice()
          and any strategy: Strategy { gets_into(design, strategy, none, finding.situation) })
    }
  }

  finding.is_choice() and Strategy.all.any(strategy => @includes(strategy, finding))
}

// The squares where a situation counts for any of these pairs, each with the earliest that does.
pub fn Scope.separating(self, survey: Survey, pairs: [Pair]) -> Map<Square, Finding> {
  claim every finding in survey.findings {
    if @counts(finding, pairs) { has_one_as_early(result, finding) }
  }

  claim every square, finding in result {
    survey.has_at(finding, square) and @counts(finding, pairs)
  }

  survey.earliest(finding => @counts(finding, pairs))
}
