// The open quilt, which is saved in the browser at every change, and its history.
import storage
import extra/undo
import ../rules/flags
import ../rules/listing
import ../rules/plan/plan
import ../rules/quilt { Quilt }
import ../rules/sample
import ../rules/tiles
import ./unreadable

var history = undo.History<Quilt>.new(max_steps: 200)

// Earlier versions of the page saved here. It stands in until the first change, and is only read.
live earlier = storage.slot("quilt", sample.sample())

// This area outlasts a crash. After another tab has saved, going back a step would erase its work.
live saved =
  storage.slot("quilt", @earlier.value, area: :unsent, on.outside_change: @history.clear())

pub live quilt = @saved.value
pub live can_undo = @history.can_undo()
pub live can_redo = @history.can_redo()

pub live top = plan.plan(@quilt)
pub live laid = tiles.tiles(@top)
pub live flagged = flags.flags(@quilt, tiles.meetings(@laid))
pub live listed = listing.listing(@quilt, @flagged)

// Makes a change as one step that can be undone. A change that does nothing isn't a step. It's made
// to the newest saved quilt, since a tab that was asleep may be showing an older one.
pub fn change<R: Owned>(
  make_change: pure fn(edit Quilt) -> R,
  joins_last_step: Bool = false,
) -> ignorable R {
  shown = copy @quilt
  (before, answer) = save(newest => (copy newest, make_change(edit newest)))
  if before != shown { @history.clear() }
  if before != @quilt and not joins_last_step { @history.record(before) }
  answer
}

// A tab that was asleep may be about to save over an unreadable text that nobody has seen.
fn save<R: Owned>(make_change: pure fn(edit Quilt) -> R) -> R {
  unreadable.look()
  @saved.change(make_change)
}

// Returns false, and replaces nothing, if the quilt is no longer as it was `seen`.
pub fn replace_with(next: Quilt, seen: Quilt) -> Bool {
  change(newest => replace_if_same(edit newest, seen, next))
}

fn replace_if_same(edit newest: Quilt, seen: Quilt, next: Quilt) -> Bool {
  if newest != seen { return false }
  newest = next
  true
}

pub fn go_back() {
  var restored = copy @quilt
  if @history.undo(edit restored) { restore(restored) }
}

pub fn go_forward() {
  var restored = copy @quilt
  if @history.redo(edit restored) { restore(restored) }
}

fn restore(restored: Quilt) {
  shown = copy @quilt
  if not save(newest => replace_if_same(edit newest, shown, restored)) { @history.clear() }
}
