// The board that's painted on.
import ../state/analysis
import ../state/document
import ../state/painting
import ./arrows { Arrows, Highlights, MovesLeft, OutOfReach }
import ./board { Board, direction_of, square_under }
import ./strategies { ForecastLines }
import ./tiles { On, Tokens }

pub view Canvas() {
  live maze = document.design.maze

  // A second finger mustn't draw a line from the first.
  var pointer: Int? = none

  fn press(event: PointerEvent) {
    if event.button != 0 { return }
    @pointer = event.id
    painting.press(square_under(@maze, event))
  }

  fn handle_key(event: KeyEvent) {
    if direction_of(event) is some(direction) {
      painting.move_selection(direction)
    } else if event.key is "Enter" | " " {
      painting.press(painting.selected)
      painting.release()
    } else if event.key == "Escape" {
      painting.cancel()
    } else {
      return
    }

    event.prevent_default()
  }

  <Board
    maze={@maze}
    id="maze"
    class={if painting.brush is none { "inspecting" } else { "painting" }}
    role="application"
    aria-label="Maze. The arrow keys select a square, and Enter paints it."
    tabindex="0"
    on.pointerdown={press(event)}
    on.pointermove={if @pointer == event.id { painting.drag_to(square_under(@maze, event)) }}
    on.pointerup={if @pointer == event.id { painting.release() }}
    on.pointercancel={painting.cancel()}
    on.keydown={handle_key(event)}
  >
    <Highlights maze={@maze} marks={analysis.marks}/>
    if analysis.is_ready and @maze.has_any_reward() {
      <OutOfReach maze={@maze} marks={analysis.marks}/>
    }
    <ForecastLines/>
    <Tokens maze={@maze}/>
    <Arrows marks={analysis.marks}/>
    <On square={painting.selected}>
      <path
        class="selection"
        d="M-50 -33 V-50 H-33 M33 -50 H50 V-33 M50 33 V50 H33 M-33 50 H-50 V33"
      />
    </On>
    <MovesLeft marks={analysis.marks}/>
  </Board>
}
