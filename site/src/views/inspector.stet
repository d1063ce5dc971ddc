// The selected square, in each situation in which someone could stand on it.
import ../rules/grid { Square }
import ../rules/survey { Survey }
import ../state/analysis
import ./reasons { Reasons }
import ./wording

pub view Inspector(survey: Frozen<Survey>, square: Square) {
  live choices = survey.value.choices_at(square)
  live names = @choices.map(choice => wording.situation(survey.design.maze, choice.situation))

  // Until another is picked, this is the situation that the board shows, if it shows one.
  var picked = ""
  live shown = @names.find(@picked)
    else @choices.find_where(choice => analysis.scope.counts(choice, analysis.pairs))
    else @choices.find_where(choice => analysis.scope.has_choice(choice))
    else 0

  <section class="panel" id="inspector">
    <h2 aria-live="polite">"Square {square.name()}"</h2>
    if @choices.get(@shown) is some(finding) {
      <select aria-label="Situation" value={@names[@shown]} on.change={@picked = value}>
        for at, name in @names key name {
          <option value={name}>
            {if analysis.scope.counts(@choices[at], analysis.pairs) { "★ {name}" } else { name }}
          </option>
        }
      </select>
      <Reasons finding={finding}/>
    } else {
      <p class="muted">{why_no_choice(survey.value, square)}</p>
    }
  </section>
}

fn why_no_choice(survey: Survey, square: Square) -> Text {
  if survey.design.maze.tile(square) == :wall { return "This is a wall." }
  if not survey.design.maze.has_any_reward() { return "There are no predictions without a reward." }
  if survey.findings.any(finding => finding.situation.square == square) {
    return "Nobody has a move to choose here, since the trial is over."
  }

  "Nobody can get here before the trial ends."
}
