// The brush, the selected square and the stroke in progress.
import widgets/toasts
import ../rules/grid { Direction, Square }
import ../rules/maze { Brush, Points, Refusal }
import ../rules/stroke { Stroke }
import ./document

// With no brush, a press only selects a square.
pub var brush: Brush? = none
pub var points: Points = 5

var picked: Square? = none
var stroke: Stroke? = none
var refusal: Refusal? = none

pub live selected = if @picked is some(square) and document.design.maze.has(square) {
  square
} else {
  document.design.maze.start
}

pub fn choose_brush(chosen: Brush?) { @brush = chosen }

pub fn choose_points(chosen: Points) { @points = chosen }

pub fn select(square: Square) { @picked = square }

pub fn move_selection(direction: Direction) {
  if @selected.toward(direction) is some(next) and document.design.maze.has(next) { select(next) }
}

pub fn press(square: Square) {
  release()
  select(square)
  held = @brush else return
  draw(Stroke { brush: held, points: @points, squares: [square] })
}

pub fn drag_to(square: Square) {
  // Another change, here or in another tab, ends the stroke.
  if not document.is_held(:stroke) { @stroke = none }
  var longer = @stroke else return
  if longer.squares.last() == square { return }
  longer.extend_to(square)
  select(square)
  draw(longer)
}

fn draw(take latest: Stroke) {
  document.adjust(:stroke, design => { @refusal = latest.apply(edit design.maze) })
  @stroke = latest
}

pub fn release() {
  finished = @stroke.take() else return
  document.finish(:stroke)

  // A long stroke just goes around the start, which needs no explaining.
  if finished.squares.size == 1 and @refusal is some(why) {
    toasts.show(explain(why), kind: :warning)
  }
}

pub fn cancel() {
  if @stroke.take() is not none { document.abandon(:stroke) }
}

table explain(why: Refusal) -> Str {
  :outside          => "That square is outside the maze."
  :covers_start     => "Move the start before painting over it."
  :too_many_rewards => "A maze holds six rewards. Erase one to add another."
}
