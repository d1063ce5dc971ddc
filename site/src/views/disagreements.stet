// Which squares separate each pair of strategies.
import ../rules/meeting { Meeting }
import ../rules/scope { Scope }
import ../rules/strategy { Pair, Strategy }
import ../rules/survey { Survey }
import ../state/analysis
import ./arrows { Name, Swatch }

pub view Disagreements(survey: Frozen<Survey>) {
  live total = analysis.scope.separating(survey.value, Pair.all).size

  <section class="panel" id="disagreements">
    <h2>
      match @total {
        0 => "No square separates strategies yet"
        1 => "1 square separates strategies"
        else => "{@total} squares separate strategies"
      }
    </h2>
    <label>
      <input
        type="checkbox"
        role="switch"
        checked={analysis.only_met}
        on.change={analysis.set_only_met(checked)}
      />
      "Only what strategies meet"
    </label>
    <div class="pairs" role="group" aria-label="Highlight only one pair">
      for pair in Pair.all {
        <div class="pair">
          <PairButton pair={pair} count={analysis.scope.separating(survey.value, [pair]).size}/>
          <PairChances pair={pair}/>
        </div>
      }
    </div>
    <small class="muted">
      "Each follower's chance of meeting a separating choice in one trial, and the trials that make "
      "it 95% likely."
    </small>
    if advice(survey.value) is some(words) { <p class="muted">{words}</p> }
  </section>
}

view PairButton(pair: Pair, count: Int) {
  <button
    class="plain"
    id={pair.name}
    data-tip="Highlight only this pair"
    data-tip-side="left"
    aria-pressed={analysis.only_pair == pair}
    on.click={analysis.toggle_pair(pair)}
  >
    <Name strategy={pair.first}/>
    <span class="muted">"vs"</span>
    <Name strategy={pair.second}/>
    <b class.found={count > 0}>{count}</b>
  </button>
}

view PairChances(pair: Pair) {
  live chances = analysis.chances.get(Int(pair))

  <p class="chances" id="chances-{pair.name}">
    <Chance strategy={pair.first} meeting={@chances?.first}/>
    <Chance strategy={pair.second} meeting={@chances?.second}/>
    <span class="needed">
      <span class="muted">"Trials: "</span>
      <strong class="trials">{@chances.map(both => both.lower().trials_needed()) else "…"}</strong>
    </span>
  </p>
}

view Chance(strategy: Strategy, meeting: Meeting?) {
  <span class="follower {strategy.name}" data-tip="{strategy.label} follower's chance in one trial">
    <Swatch strategy={strategy}/>
    <span class="sr-only">"{strategy.label}: "</span>
    <strong class="chance">{meeting.map(known => known.percent()) else "…"}</strong>
  </span>
}

// What to try next, while some pair can't be told apart. Unlike the counts, this goes by all play
// even with the switch on, since it's about what the maze lacks, and not about where followers go.
fn advice(survey: Survey) -> Text? {
  if not survey.design.maze.has_any_reward() {
    return "Paint a reward, so that there's something to plan for."
  }

  if survey.findings.size == 1 { return "The start is walled in. Erase a wall beside it." }
  if Scope.all_play.separating(survey, [:planner_vs_short_sighted]).size == 0 {
    return "Try a small reward in sight and a large one beyond it, with too few moves for both."
  }

  if Scope.all_play.separating(survey, [:planner_vs_loss_averse]).size == 0 {
    return "Try a penalty on the way to the best reward, or beside slippery floor."
  }

  none
}
