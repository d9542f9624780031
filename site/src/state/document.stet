// The open quilt, which is saved in the browser at every change, and its history.
import storage
import extra/undo
import ../rules/flags
import ../rules/plan
import ../rules/quilt { Quilt }
import ../rules/sample
import ../rules/tiles

var history = undo.History<Quilt>.new(max_steps: 200)

// After another tab has saved, going back a step here would erase its work.
live saved = storage.slot("quilt", sample.sample(), on.outside_change: @history.clear())

pub live quilt = @saved.value
pub live is_unreadable = @saved.is_unreadable
pub live can_undo = @history.can_undo()
pub live can_redo = @history.can_redo()

pub live top = plan.plan(@quilt)
pub live laid = tiles.tiles(@top)
pub live flagged = flags.flags(@quilt, tiles.meetings(@laid))

// Makes a change as one step that can be undone. A change that does nothing isn't a step.
pub fn change<R: Owned>(make_change: fn(edit Quilt) -> R) -> ignorable R {
  var changed = copy @quilt
  answer = make_change(edit changed)
  replace_with(changed)
  answer
}

pub fn replace_with(next: Quilt) {
  if next == @quilt { return }
  @history.record(@quilt)
  @saved.set(next)
}

pub fn go_back() {
  var restored = copy @quilt
  if @history.undo(edit restored) { @saved.set(restored) }
}

pub fn go_forward() {
  var restored = copy @quilt
  if @history.redo(edit restored) { @saved.set(restored) }
}
