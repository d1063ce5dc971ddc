// The screen on which the designer walks her own maze.
import icons { Icon }
import ../rules/grid { Direction, Square }
import ../rules/overlay { Mark }
import ../rules/strategy { Pair }
import ../rules/survey { Survey }
import ../rules/trial { can_move, certain }
import ../rules/walk { Walk }
import ./arrows { Arrows, Highlights }
import ./board { Board, direction_of }
import ./reasons { Reasons }
import ./tiles { On, Tokens, middle }
import ./walk_report { Fit, Log }
import ./wording

pub view Walking(survey: Frozen<Survey>) {
  var walk = Walk(survey)
  var shows_predictions = false
  live now = @walk.now()

  // Undo, an example or another tab can change the maze in the middle of a walk.
  task follow_design {
    restart on survey.design

    @walk = Walk(survey)
  }

  fn go(move: Direction) { @walk.go(move, Random.below(certain)) }

  fn handle_key(event: KeyEvent) {
    go(direction_of(event) else return)
    event.prevent_default()
  }

  <div class="bench" tabindex="-1" on.keydown={handle_key(event)}>
    <div class="controls">
      <section class="panel">
        <h2>"Your walk"</h2>
        <dl aria-live="polite">
          <div><dt>"Points"</dt><dd>{wording.points(F64(@walk.score()), 0)}</dd></div>
          <div><dt>"Moves left"</dt><dd>{@now.situation.moves_left}</dd></div>
          <div><dt>"Square"</dt><dd>{@now.situation.square.name()}</dd></div>
        </dl>
        // A button that's pressed may become disabled, and would then swallow the arrow keys.
        <div class="buttons" on.click={Window.focus("maze")}>
          <Pad walk={@walk} on.go={go(value)}/>
          <button disabled={@walk.footsteps.is_empty()} on.click={@walk.step_back()}>
            "Step back"
          </button>
          <button disabled={@walk.footsteps.is_empty()} on.click={@walk = Walk(survey)}>
            "Start over"
          </button>
        </div>
        <label>
          <input type="checkbox" role="switch" checked={edit @shows_predictions}/>"Show predictions"
        </label>
      </section>
    </div>
    <div class="stage">
      <p class="hint" role="status">{status(@walk)}</p>
      <WalkBoard walk={@walk} shows_predictions={@shows_predictions} on.go={go(value)}/>
      <Fit walk={@walk}/>
    </div>
    <div class="results">
      if @shows_predictions and @now.is_choice() {
        <section class="panel"><h2>"From here"</h2><Reasons finding={@now}/></section>
      }
      <Log walk={@walk}/>
    </div>
  </div>
}

fn status(walk: Walk) -> Text {
  now = walk.now()
  slip = if walk.footsteps.last() is some(footstep) and footstep.went != footstep.move {
    "You slipped! "
  } else {
    ""
  }

  if now.is_choice() {
    return "{slip}Use the arrow keys, or click a square next to you."
  }

  if not walk.survey.design.maze.has_any_reward() {
    return "There's nothing to collect. Paint a reward first."
  }

  if now.situation.remaining == 0 { return "{slip}You collected every reward." }
  if now.situation.moves_left == 0 {
    "{slip}You're out of moves."
  } else {
    "The start is walled in."
  }
}

view Pad(walk: Walk, on.go: Direction) {
  <div class="pad">
    for move in Direction.all {
      <button
        class="go-{move.name}"
        aria-label="Go {move.name}"
        disabled={not can_move(walk.survey.design.maze, walk.now().situation, move)}
        on.click={on.go(move)}
      >
        <Icon name={icons.arrow_up} style.rotate="{Int(move) * 90}deg"/>
      </button>
    }
  </div>
}

view WalkBoard(walk: Walk, shows_predictions: Bool, on.go: Direction) {
  live maze = walk.survey.design.maze
  live now = walk.now()
  live here = @now.situation.square
  live trail = [@maze.start] + walk.footsteps.map(footstep => footstep.landing.situation.square)
  live mark = Mark {
    finding: @now,
    highlight: if @now.separates_any(Pair.all) { :direct } else { :plain },
  }

  live marks = if shows_predictions {
    Map.of([@mark], only => (@here, only))
  } else {
    Map<Square, Mark>()
  }

  <Board
    maze={@maze}
    id="maze"
    role="application"
    aria-label="Maze. The arrow keys walk."
    tabindex="0"
    autofocus
  >
    <Highlights maze={@maze} marks={@marks}/>
    <polyline
      class="trail"
      points={@trail.map(square => "{middle(square.x)},{middle(square.y)}").join(" ")}
    />
    <Tokens maze={@maze} collected={@now.situation.collected(@maze)}/>
    <g class="walker" style.transform="translate({middle(@here.x)}px, {middle(@here.y)}px)">
      <circle r="22"/>
      <path d="M-7 -7 v3 M7 -7 v3 M-8 6 Q0 13 8 6"/>
    </g>
    <Arrows marks={@marks}/>
    for move in Direction.all {
      if not can_move(@maze, @now.situation, move) { continue }
      next = @here.toward(move) else continue
      <On square={next}>
        <rect
          class="next"
          x="-42"
          y="-42"
          width="84"
          height="84"
          rx="8"
          role="presentation"
          on.click={on.go(move)}
        />
      </On>
    }
  </Board>
}
