// The sliders for a design's numbers.
import ../rules/design { Design, as_factor, max_lookahead, max_weight, min_lookahead, min_weight }
import ../rules/grid { max_side, min_side }
import ../rules/trial { max_moves, max_slip, min_moves, min_slip }
import ../state/document

table Setting | label: Str           | least: Int    | most: Int {
  move_limit  | "Move limit"         | min_moves     | max_moves
  slip        | "Chance of slipping" | min_slip      | max_slip
  width       | "Width"              | min_side      | max_side
  height      | "Height"             | min_side      | max_side
  lookahead   | "Short sight"        | min_lookahead | max_lookahead
  loss_weight | "Weight of a loss"   | min_weight    | max_weight
}

fn Setting.value_in(self, design: Design) -> Int {
  match self {
    :move_limit => design.move_limit
    :slip => design.slip
    :width => design.maze.width
    :height => design.maze.height
    :lookahead => design.lookahead
    :loss_weight => design.loss_weight
  }
}

fn Setting.set_in(self, edit design: Design, value: Int) {
  match self {
    :move_limit => design.move_limit = value
    :slip => design.slip = value
    :width => design.maze = design.maze.resized(value, design.maze.height)
    :height => design.maze = design.maze.resized(design.maze.width, value)
    :lookahead => design.lookahead = value
    :loss_weight => design.loss_weight = value
  }
}

fn Setting.describe(self, value: Int) -> Text {
  match self {
    :move_limit | :lookahead => value.with_noun("move", "moves")
    :slip => "{value * 10}%"
    :width | :height => "{value}"
    :loss_weight => "×{as_factor(value)}"
  }
}

pub view Settings() {
  <section class="panel" aria-label="Trial">
    <h2>"Trial"</h2>
    <Slider setting={:move_limit}/>
    <Slider setting={:slip}/>
    <div class="pair"><Slider setting={:width}/><Slider setting={:height}/></div>
  </section>
  <section class="panel" aria-label="Biases">
    <h2>"Biases"</h2>
    <Slider setting={:lookahead}/>
    <Slider setting={:loss_weight}/>
  </section>
}

view Slider(setting: Setting) {
  live current = setting.value_in(document.design)
  live drag = document.Drag.slider(setting.name)

  // A browser sends a change for every key, so that can't end a run of them. The run is finished
  // when the focus returns, since a slider that goes with its screen never hears the focus leave.
  live keys = document.Drag.keys(setting.name)
  var is_keyed = false

  // This starts from the design before the drag or the keys, so squares that are cut off come back.
  fn slide_to(value: Int) {
    held = if @is_keyed { @keys } else { @drag }
    document.adjust(held, design => setting.set_in(edit design, value))
  }

  <div class="slider">
    <label for="setting-{setting.name}">{setting.label}</label>
    <b>{setting.describe(@current)}</b>
    <input
      id="setting-{setting.name}"
      type="range"
      min={setting.least}
      max={setting.most}
      value={@current}
      aria-valuetext={setting.describe(@current)}
      on.pointerdown={@is_keyed = false}
      on.keydown={if moves_a_slider(event.key) { @is_keyed = true }}
      on.input={slide_to(value)}
      on.change={document.finish(@drag)}
      on.focus={document.finish(@keys)}
    />
  </div>
}

fn moves_a_slider(key: Str) -> Bool {
  key.starts_with("Arrow") or key is "Home" | "End" | "PageUp" | "PageDown"
}
