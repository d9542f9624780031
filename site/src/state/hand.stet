// The block that the organizer has chosen, and what can be done with it.
import widgets/toasts
import ../rules/block { Block, BlockId, Turn }
import ../rules/layout { Placed, Spot }
import ./document

var chosen_id: BlockId? = none
var wants_to_move = false

// These are none once the block has gone, as it may by Undo or in another tab.
pub live chosen: Block? = document.quilt.blocks.get(try @chosen_id)
pub live spot: Spot? = document.quilt.layout.spot_of((try @chosen).id)
pub live placed: Placed? = document.quilt.layout.placed.get(try @spot)
pub live is_pinned = @placed?.is_pinned else false

// Whether a press on the quilt puts the chosen block there, instead of choosing another.
pub live is_carrying = @chosen is not none and not @is_pinned and (@spot is none or @wants_to_move)

pub fn choose(id: BlockId?) { (@chosen_id, @wants_to_move) = (id, false) }

pub fn toggle_choice(id: BlockId) {
  choose(if @chosen?.id == id { none } else { some(id) })
}

pub fn toggle_moving() {
  if can_move(@chosen?.id else return) { @wants_to_move = not @wants_to_move }
}

pub fn press(target: Spot) {
  there = document.quilt.layout.placed.get(target)?.block
  if @chosen?.id is some(id) and (@is_carrying or there is none) { return put(id, target) }
  toggle_choice(there else return toasts.show("Choose a block first, and then its spot."))
}

pub fn put(id: BlockId, target: Spot) {
  there = document.quilt.layout.placed.get(target)?.block
  if not can_move(id) or (there is some(other) and not can_move(other)) { return }
  if document.change(quilt => quilt.place(id, target)) { choose(id) }
}

pub fn turn(by: Turn) {
  at = copy (@spot else return)
  if can_move(@chosen?.id else return) { document.change(quilt => quilt.turn(at, by)) }
}

pub fn toggle_pin() {
  at = copy (@spot else return)
  @wants_to_move = false
  document.change(quilt => quilt.toggle_pin(at))
}

pub fn take_off(id: BlockId) {
  if not can_move(id) { return }
  document.change(quilt => quilt.take_off(id))
  choose(none)
}

// If the block is pinned, this also tells the organizer so.
pub fn can_move(id: BlockId) -> Bool {
  quilt = document.quilt
  if not quilt.layout.is_pinned(quilt.layout.spot_of(id) else return true) { return true }
  toasts.show("{quilt.block(id).title()} is pinned. Unpin it first.", kind: :warning)
  false
}
