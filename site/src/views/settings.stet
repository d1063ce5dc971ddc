// The sliders for a design's numbers.
import ../rules/slider { Slider }
import ../state/document

pub view Settings() {
  <section class="panel" aria-label="Trial">
    <h2>"Trial"</h2>
    <SliderField slider={:move_limit}/>
    <SliderField slider={:slip}/>
    <div class="pair"><SliderField slider={:width}/><SliderField slider={:height}/></div>
  </section>
  <section class="panel" aria-label="Biases">
    <h2>"Biases"</h2>
    <SliderField slider={:lookahead}/>
    <SliderField slider={:loss_weight}/>
  </section>
}

// The browser's events on a slider.
type Signal = pointer_down | key_down(Text) | input(Int) | change | focus

view SliderField(slider: Slider) {
  live current = slider.value_in(document.design)
  var is_keyed = false

  // A drag is one step to undo, and so is a run of keys. This tells them apart, and ends each.
  fn hear(signal: Signal) {
    match signal {
      // An input doesn't say what moved the slider, so it's put down to whichever was used last.
      :pointer_down => @is_keyed = false
      :key_down(key) => if moves_a_slider(key) { @is_keyed = true }

      // This starts from the design before the gesture, so squares that were cut off come back. It
      // also ends any other gesture, which is how the mouse and the keys end each other's.
      :input(value) => document.adjust(
        if @is_keyed { :keys(slider) } else { :drag(slider) },
        design => slider.set_in(edit design, value),
      )

      // A change comes when the mouse lets go, but also after every key, so it ends only a drag.
      :change => document.finish(:drag(slider))

      // A run of keys is over once the focus has left. That's noticed when the focus returns, since
      // a slider that goes with its screen never hears it leave.
      :focus => document.finish(:keys(slider))
    }
  }

  <div class="slider">
    <label for="setting-{slider.name}">{slider.label}</label>
    <b>{slider.describe(@current)}</b>
    <input
      id="setting-{slider.name}"
      type="range"
      min={slider.least}
      max={slider.most}
      value={@current}
      aria-valuetext={slider.describe(@current)}
      on.pointerdown={hear(:pointer_down)}
      on.keydown={hear(:key_down(event.key))}
      on.input={hear(:input(value))}
      on.change={hear(:change)}
      on.focus={hear(:focus)}
    />
  </div>
}

fn moves_a_slider(key: Str) -> Bool {
  key.starts_with("Arrow") or key is "Home" | "End" | "PageUp" | "PageDown"
}
