// The design that's being edited, which is saved in the browser, and its history.
import storage
import extra/undo
import ../rules/design { Design }
import ../rules/examples { Example }

live saved = storage.slot("design", Example.three_roads.design(), on.outside_change: forget())
var history = undo.History<Design>.new()

// A stroke or a slider that's still held changes only this, so that it's one step to undo.
var draft: Design? = none

pub live settled = @saved.value
pub live design = @draft else @settled
pub live has_draft = @draft is not none
pub live can_undo = @history.can_undo()
pub live can_redo = @history.can_redo()

pub fn preview(take changed: Design) { @draft = changed }

pub fn discard() { @draft = none }

pub fn settle() {
  changed = @draft.take() else return
  if changed == @settled { return }
  @history.record(@settled)
  @saved.set(changed)
}

pub fn replace_with(take changed: Design) {
  preview(changed)
  settle()
}

pub fn step_back() {
  settle()
  var restored = copy @settled
  if @history.undo(edit restored) { @saved.set(restored) }
}

pub fn step_forward() {
  settle()
  var restored = copy @settled
  if @history.redo(edit restored) { @saved.set(restored) }
}

// Undoing now would erase the other tab's work.
fn forget() {
  discard()
  @history.clear()
}
