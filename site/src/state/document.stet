// The design that's being edited, which is saved in the browser, and its history.
import storage
import extra/undo { History }
import widgets/dialog
import widgets/toasts
import ../rules/design { Design }
import ../rules/examples { Example, would_lose_work }
import ../rules/slider { Slider }

live saved = storage.slot("design", Example.three_roads.design(), on.outside_change: forget())
var history = History<Design>.new()

// One step to undo is a single edit, or else a whole gesture: a stroke of a brush, a drag of a
// slider, or a run of keys on one. A gesture's end may never be heard, so each change is saved at
// once, and any other edit or gesture ends it too. When else a stroke ends is in painting.stet, and
// a slider's gesture in views/settings.stet.
pub type Gesture = stroke | drag(Slider) | keys(Slider)
data Held { gesture: Gesture, before: Design }

var held: Held? = none
live is_mid_gesture = @held is some(current) and current.before != @design

pub live design = @saved.value
pub live can_undo = @is_mid_gesture or @history.can_undo()
pub live can_redo = not @is_mid_gesture and @history.can_redo()

// The toast stays until it's dismissed, or a save stops this task.
task report_damage {
  run while @saved.is_unreadable

  message = "The saved design couldn't be read. Your next change will be saved in its place."
  _ = await toasts.show_with_button(message, "OK", kind: :warning, duration: 0s)
}

// Ends any gesture, and makes a change that's a step of its own.
pub fn edit_once(change: fn(edit Design)) {
  var changed = copy @design
  change(edit changed)
  save_as_step(changed)
}

pub fn is_held(gesture: Gesture) -> Bool { @held?.gesture == gesture }

// Ends any other gesture, and makes the change to the design as it was when this one began.
pub fn adjust(gesture: Gesture, change: fn(edit Design)) {
  if not is_held(gesture) { end_gesture() }
  before = @held?.before else @design
  var changed = copy before
  change(edit changed)
  @held = Held { gesture, before }
  save(changed)
}

pub fn finish(gesture: Gesture) {
  if is_held(gesture) { end_gesture() }
}

pub fn abandon(gesture: Gesture) {
  if is_held(gesture) and @held.take() is some(current) { save(current.before) }
}

fn save(changed: Design) {
  if changed != @design { @saved.set(changed) }
}

fn save_as_step(changed: Design) {
  end_gesture()
  if changed != @design { @history.record(@design) }
  save(changed)
}

fn end_gesture() {
  current = @held.take() else return
  if current.before != @design { @history.record(current.before) }
}

// Puts an example or a file's design in place of this one, and asks first if that would lose her
// own work. Returns false if she keeps hers.
pub fn offer(incoming: Design, name: Str) -> Bool {
  if would_lose_work(@design, incoming) and not await agrees_to_replace(name) { return false }
  replace_with(incoming)
  true
}

fn agrees_to_replace(name: Str) -> Bool {
  await dialog.confirm(
    "Replace your design with “{name}”?",
    detail: "The page keeps only one. Undo can bring yours back, but not after a reload.",
    accept: "Replace",
    decline: "Keep mine",
    is_destructive: true,
  )
}

// This has a name of its own, so that app.stet can claim when it's called.
fn replace_with(incoming: Design) { save_as_step(incoming) }

pub fn undo() {
  end_gesture()
  var restored = copy @design
  if @history.undo(edit restored) { save(restored) }
}

pub fn redo() {
  // The shortcut comes here even while the button is disabled, and mustn't end a gesture then.
  if not @can_redo { return }
  end_gesture()
  var restored = copy @design
  if @history.redo(edit restored) { save(restored) }
}

// Undoing now would erase the other tab's work.
fn forget() {
  @held = none
  @history.clear()
}
