// A card for each strategy, and its lines on the board, which “Show route” turns on.
import ../rules/design { Design, as_factor }
import ../rules/strategy { Strategy }
import ../state/analysis
import ../state/document
import ./arrows { Name, lane }
import ./tiles { middle }
import ./wording

var shows_lines = [true, true, true]

pub view StrategyCards() {
  <div class="cards">
    for at, strategy in Strategy.all key at {
      <section class="panel {strategy.name}">
        <h2><Name strategy={strategy}/></h2>
        <p class="muted">{describe(strategy, document.design)}</p>
        <p>
          <b class="score">
            {analysis.forecasts.get(at).map(forecast => wording.points(forecast.score)) else "…"}
          </b>
          " on average"
        </p>
        <label>
          <input
            type="checkbox"
            aria-label="Show route: {strategy.label}"
            checked={edit @shows_lines[at]}
          />
          "Show route"
        </label>
      </section>
    }
  </div>
}

fn describe(strategy: Strategy, design: Design) -> Text {
  match strategy {
    :planner => "Looks all the way to the end of the trial."
    :short_sighted => "Looks no more than {design.lookahead.with_noun("move", "moves")} ahead."
    :loss_averse => "Plans to the end, with losses felt ×{as_factor(design.loss_weight)}."
  }
}

// A thinner line is a way that's taken less often.
pub view ForecastLines() {
  for at, strategy in Strategy.all key at {
    forecast = analysis.forecasts.get(at) else continue
    if not @shows_lines[at] { continue }
    <g class="route {strategy.name}" transform="translate({lane(strategy)} {lane(strategy)})">
      for ends, times in forecast.lines key "{ends.0.name()}-{ends.1.name()}" {
        (from, to) = ends
        <line
          x1={middle(from.x)}
          y1={middle(from.y)}
          x2={middle(to.x)}
          y2={middle(to.y)}
          stroke-width={1.0 + 8.0 * min(times, 1.0)}
        />
      }
    </g>
  }
}
