// How many squares would separate under each move limit, which helps in choosing one.
import ../rules/design { Design }
import ../rules/trial { MoveLimit, max_moves }
import ../state/analysis
import ../state/document

pub view Limits() {
  // The chart doesn't depend on the limit that's chosen, so choosing one doesn't redraw it.
  live subject = Design { ..document.design, move_limit: 1 }
  var counts = List<Int>()
  live tallest = max(@counts.max() else 0, 4)

  task count_squares {
    restart on @subject, analysis.pairs

    @counts.clear()

    // This is twenty surveys, so it waits for a pause in the painting.
    await sleep(200ms)
    for move_limit in 1..=max_moves {
      survey = await analysis.survey_in_turns(Design { ..@subject, move_limit })
      @counts.push(survey.separating(analysis.pairs).size)
      await sleep(1ms)
    }
  }

  <section class="panel" id="limits">
    <h2>"Highlighted squares, by move limit"</h2>
    <div class="bars">
      for move_limit in 1..=max_moves {
        count = @counts.get(move_limit - 1)
        <button
          class="plain"
          aria-label="Limit of {move_limit}"
          data-tip={tip(move_limit, count)}
          aria-pressed={document.design.move_limit == move_limit}
          on.click={choose(move_limit)}
        >
          if count is some(squares) { <span class="count">{squares}</span> }
          <span class="bar" style.height="{2 + 56 * (count else 0) / @tallest}px"></span>
          <span class="tick">
            if move_limit == 1 or move_limit % 5 == 0 { "{move_limit}" }
          </span>
        </button>
      }
    </div>
  </section>
}

fn choose(move_limit: MoveLimit) {
  drag = document.Drag.slider("chart")
  document.adjust(drag, design => design.move_limit = move_limit)
  document.finish(drag)
}

fn tip(move_limit: Int, count: Int?) -> Text {
  squares = count else return "Still counting"
  "{squares.with_noun("square", "squares")} with {move_limit.with_noun("move", "moves")}"
}
