// The survey of the current design, which is kept up to date in the background.
import ../rules/design { Design }
import ../rules/follower { Followers }
import ../rules/forecast { Forecast }
import ../rules/grid { Square }
import ../rules/meeting { Chances }
import ../rules/overlay { Mark }
import ../rules/scope { Scope }
import ../rules/strategy { Pair, Strategy }
import ../rules/survey { Survey, Surveyor }
import ./document

// This many take a few hundredths of a second, and most mazes have fewer.
const situations_at_a_time = 800

// This may be of an earlier design, while a large maze is being worked out.
pub var latest: Frozen<Survey>? = none

// These go with `latest`, for as many of the pairs as have been worked out.
var latest_chances = List<Chances>()

pub var only_pair: Pair? = none

// The switch, "Only what strategies meet".
pub var only_met = false

// The pairs whose disagreements are highlighted.
pub live pairs = Pair.all.filter(pair => @only_pair is none or @only_pair == pair)

pub live is_ready = @latest is some(survey) and survey.design == document.design
pub live current = if @is_ready { @latest } else { none }

live followers = @latest.map(survey => Frozen.of(Followers(survey.value)))

// Which of the situations in `latest` count.
pub live scope: Scope = if @only_met and @followers is some(followers) {
  :followed(followers)
} else {
  :all_play
}

pub live marks = if @current is some(survey) {
  overlay.marks(survey.value, @pairs, scope: @scope)
} else {
  Map<Square, Mark>()
}

pub live forecasts = if @is_ready and @followers is some(followers) {
  Strategy.all.map(strategy => Forecast(followers.value.of(strategy)))
} else {
  List<Forecast>()
}

pub live chances = if @is_ready { @latest_chances } else { List<Chances>() }

pub fn toggle_pair(pair: Pair) {
  @only_pair = if @only_pair == pair { none } else { pair }
}

pub fn set_only_met(is_on: Bool) { @only_met = is_on }

task keep_up {
  restart on document.design

  survey = Frozen.of(await survey_in_turns(document.design))
  @latest = survey
  @latest_chances.clear()
  for pair in Pair.all {
    found = await chances_in_turn(survey.value, pair)
    @latest_chances.push(found)
  }
}

// A large maze's chances wait their turn, so that they hold up neither its arrows nor the brush.
pub fn chances_in_turn(survey: Survey, pair: Pair) -> Chances {
  if survey.findings.size > situations_at_a_time { await sleep(1ms) }
  Chances(survey, pair)
}

pub fn survey_in_turns(design: Design) -> Survey {
  var surveyor = Surveyor(design)
  loop {
    if take surveyor.work(situations_at_a_time) is some(survey) { return survey }
    await sleep(1ms)
  }
}
