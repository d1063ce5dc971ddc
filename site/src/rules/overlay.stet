// What the board shows on each square.
import ./grid { Square }
import ./strategy { Pair }
import ./survey { Finding, Survey }

// A square may separate strategies as soon as it can be reached, or only after a detour.
pub type Highlight = plain | direct | detour

// The arrows and the highlight come from the same finding, so they can't contradict each other.
pub data Mark { finding: Finding, highlight: Highlight }

// A mark for each square that can be reached.
pub fn marks(survey: Survey, pairs: [Pair]) -> Map<Square, Mark> {
  // No square that separates is missed.
  claim every finding in survey.findings {
    if finding.separates_any(pairs) {
      result.get(finding.situation.square) is some(mark) and mark.highlight != :plain
    }
  }

  // No other square is highlighted.
  claim every square, mark in result {
    if mark.highlight != :plain { survey.is_evidence(mark.finding, square, pairs) }
  }

  arrivals = survey.earliest(_ => true)
  choices = survey.earliest(finding => finding.is_choice())
  var marks = Map<Square, Mark>()
  for square, arrival in arrivals {
    marks[square] = Mark { finding: choices.get(square) else arrival, highlight: :plain }
  }

  for square, finding in survey.separating(pairs) {
    is_direct = arrivals.get(square)?.situation.moves_left == finding.situation.moves_left
    marks[square] = Mark { finding, highlight: if is_direct { :direct } else { :detour } }
  }

  marks
}
