// What would come of each move limit, which helps in choosing one: how many squares separate, or
// with the switch on, a pair's lower chance.
import ../rules/design { Design }
import ../rules/meeting { Meeting }
import ../rules/scope { Scope }
import ../rules/strategy { Pair }
import ../rules/trial { max_moves, min_moves }
import ../state/analysis
import ../state/document

type Bar = squares(Int) | chance(Meeting)

pub view Limits() {
  // The chart doesn't depend on the limit that's chosen, so choosing one doesn't redraw it.
  live subject = Design { ..document.design, move_limit: min_moves }
  live pair: Pair = analysis.only_pair else :planner_vs_short_sighted
  var bars = List<Bar>()
  live tallest = if analysis.only_met {
    1.0
  } else {
    max(@bars.map(bar => bar.amount()).max() else 0.0, 4.0)
  }

  task work_out_bars {
    restart on @subject, analysis.pairs, analysis.only_met

    @bars.clear()

    // This is twenty surveys, so it waits for a pause in the painting.
    await sleep(200ms)
    for move_limit in min_moves..=max_moves {
      survey = await analysis.survey_in_turns(Design { ..@subject, move_limit })
      if analysis.only_met {
        chances = await analysis.chances_in_turn(survey, @pair)
        @bars.push(:chance(chances.lower()))
      } else {
        @bars.push(:squares(Scope.all_play.separating(survey, analysis.pairs).size))
      }

      await sleep(1ms)
    }
  }

  <section class="panel" id="limits">
    <h2>
      if analysis.only_met {
        "{@pair.first.label} vs {@pair.second.label}: lower chance, by move limit"
      } else {
        "Highlighted squares, by move limit"
      }
    </h2>
    <div class="bars" class.percents={analysis.only_met}>
      for move_limit in min_moves..=max_moves {
        bar = @bars.get(move_limit - min_moves)
        amount = bar.map(known => known.amount()) else 0.0
        <button
          class="plain"
          aria-label="Limit of {move_limit}"
          data-tip={tip(move_limit, bar)}
          aria-pressed={document.design.move_limit == move_limit}
          on.click={document.edit_once(design => design.move_limit = move_limit)}
        >
          if bar is some(known) { <span class="count">{known.label()}</span> }
          <span class="bar" style.height="{2.0 + (56.0 * amount / @tallest).floor()}px"></span>
          <span class="tick">
            if move_limit == min_moves or move_limit % 5 == 0 { "{move_limit}" }
          </span>
        </button>
      }
    </div>
  </section>
}

fn Bar.amount(self) -> F64 {
  match self {
    :squares(count) => F64(count)
    :chance(meeting) => meeting.likelihood()
  }
}

fn Bar.label(self) -> Text {
  match self {
    :squares(count) => "{count}"
    :chance(meeting) => meeting.percent()
  }
}

fn tip(move_limit: Int, bar: Bar?) -> Text {
  known = bar else return "Still counting"
  moves = move_limit.with_noun("move", "moves")
  match known {
    :squares(count) => "{count.with_noun("square", "squares")} with {moves}"
    :chance(meeting) => "{meeting.percent()} with {moves}. Trials needed: {meeting.trials_needed()}"
  }
}
