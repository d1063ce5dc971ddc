// The design that's being edited, which is saved in the browser, and its history.
import storage
import extra/undo { History }
import widgets/dialog
import widgets/toasts
import ../rules/design { Design }
import ../rules/examples { Example, would_lose_work }

live saved = storage.slot("design", Example.three_roads.design(), on.outside_change: forget())
var history = History<Design>.new()

// A drag of a brush or of the slider that has this name, or a run of keys on that slider. Its end
// may never be heard, so each change is saved at once, and ending the drag only makes them one step
// to undo.
pub type Drag = stroke | slider(Text) | keys(Text)
data Held { drag: Drag, before: Design }

var held: Held? = none
live is_mid_step = @held is some(current) and current.before != @design

pub live design = @saved.value
pub live can_undo = @is_mid_step or @history.can_undo()
pub live can_redo = not @is_mid_step and @history.can_redo()

// The toast stays until it's dismissed, or a save stops this task.
task report_damage {
  run while @saved.is_unreadable

  message = "The saved design couldn't be read. Your next change will be saved in its place."
  _ = await toasts.show_with_button(message, "OK", kind: :warning, duration: 0s)
}

// Ends any drag, and makes a change that's a step of its own.
pub fn edit_once(change: fn(edit Design)) {
  var changed = copy @design
  change(edit changed)
  save_as_step(changed)
}

pub fn is_held(drag: Drag) -> Bool { @held?.drag == drag }

// Ends any other drag, and makes the change to the design as it was when this one began.
pub fn adjust(drag: Drag, change: fn(edit Design)) {
  if not is_held(drag) { end_step() }
  before = @held?.before else @design
  var changed = copy before
  change(edit changed)
  @held = Held { drag, before }
  save(changed)
}

pub fn finish(drag: Drag) {
  if is_held(drag) { end_step() }
}

pub fn abandon(drag: Drag) {
  if is_held(drag) and @held.take() is some(current) { save(current.before) }
}

fn save(changed: Design) {
  if changed != @design { @saved.set(changed) }
}

fn save_as_step(changed: Design) {
  end_step()
  if changed != @design { @history.record(@design) }
  save(changed)
}

fn end_step() {
  current = @held.take() else return
  if current.before != @design { @history.record(current.before) }
}

// Puts an example or a file's design in place of this one, and asks first if that would lose her
// own work. Returns false if she keeps hers.
pub fn offer(incoming: Design, name: Str) -> Bool {
  if would_lose_work(@design, incoming) and not await agrees_to_replace(name) { return false }
  replace_with(incoming)
  true
}

fn agrees_to_replace(name: Str) -> Bool {
  await dialog.confirm(
    "Replace your design with “{name}”?",
    detail: "The page keeps only one. Undo can bring yours back, but not after a reload.",
    accept: "Replace",
    decline: "Keep mine",
    is_destructive: true,
  )
}

// This has a name of its own, so that app.stet can claim when it's called.
fn replace_with(incoming: Design) { save_as_step(incoming) }

pub fn undo() {
  end_step()
  var restored = copy @design
  if @history.undo(edit restored) { save(restored) }
}

pub fn redo() {
  // The shortcut comes here even while the button is disabled, and mustn't end a drag then.
  if not @can_redo { return }
  end_step()
  var restored = copy @design
  if @history.redo(edit restored) { save(restored) }
}

// Undoing now would erase the other tab's work.
fn forget() {
  @held = none
  @history.clear()
}
