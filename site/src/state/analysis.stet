// The survey of the current design, which is kept up to date in the background.
import ../rules/design { Design }
import ../rules/forecast { Forecast }
import ../rules/grid { Square }
import ../rules/overlay { Mark }
import ../rules/strategy { Pair, Strategy }
import ../rules/survey { Survey, Surveyor }
import ./document

// This many take a few hundredths of a second, and most mazes have fewer.
const situations_at_a_time = 800

// This may be of an earlier design, while a large maze is being worked out.
pub var latest: Frozen<Survey>? = none

pub var only_pair: Pair? = none

// The pairs whose disagreements are highlighted.
pub live pairs = Pair.all.filter(pair => @only_pair is none or @only_pair == pair)

pub live is_ready = @latest is some(survey) and survey.design == document.design
pub live current = if @is_ready { @latest } else { none }

pub live marks = if @current is some(survey) {
  overlay.marks(survey.value, @pairs)
} else {
  Map<Square, Mark>()
}

pub live forecasts = if @current is some(survey) {
  Strategy.all.map(strategy => Forecast(survey.value, strategy))
} else {
  List<Forecast>()
}

pub fn toggle_pair(pair: Pair) {
  @only_pair = if @only_pair == pair { none } else { pair }
}

task keep_up {
  restart on document.design

  @latest = Frozen.of(await survey_in_turns(document.design))
}

pub fn survey_in_turns(design: Design) -> Survey {
  var surveyor = Surveyor(design)
  loop {
    if take surveyor.work(situations_at_a_time) is some(survey) { return survey }
    await sleep(1ms)
  }
}
