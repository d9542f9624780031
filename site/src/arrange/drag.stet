// Dragging a block to a spot or to the basket. Nothing changes until it's dropped, so a drag that's
// interrupted leaves nothing to put right.
import page
import extra/sortable/dragging
import ../drawing/cloth { Thumbnail }
import ../rules/block { BlockId }
import ../rules/layout { Spot }
import ../rules/tiles
import ../state/document
import ../state/hand

pub type Landing = spot(Spot) | basket

pub var held: BlockId? = none
pub var landing: Landing? = none
var was_lifted = false

live gesture = dragging.drag<BlockId>(
  on.lift: lift(value),
  on.follow: aim(),
  on.drop: drop(),
  on.cancel: let_go(),
)

// This hears every press on a spot or in the basket, whether or not there's a block under it.
pub fn begin(block: BlockId?, handle: EventHandle) {
  @was_lifted = false
  @gesture.begin(block else return, handle)
}

// A drag that ends where it began is followed by a click, which mustn't count as a second press.
pub fn caused(click: PointerEvent) -> Bool { @was_lifted and click.click_count > 0 }

pub fn cancel() {
  @gesture.stop()
  let_go()
}

fn lift(id: BlockId) {
  @was_lifted = true
  if hand.can_move(id) { @held = id } else { @gesture.stop() }
}

fn aim() {
  @landing = if spot_under_pointer() is some(spot) {
    Landing.spot(spot)
  } else if share_across("#basket") is not none {
    Landing.basket
  } else {
    none
  }
}

fn drop() {
  aim()
  (id, target) = (@held, @landing)
  let_go()
  block = id else return
  match target else return {
    :spot(spot) => hand.put(block, spot)
    :basket => hand.take_off(block)
  }
}

fn let_go() { (@held, @landing) = (none, none) }

fn spot_under_pointer() -> Spot? {
  (across, down) = try share_across("#quilt")
  top = document.top
  x = (across * F64(top.whole_width())).floor().to_int_clamped(0, top.whole_width())
  y = (down * F64(top.whole_height())).floor().to_int_clamped(0, top.whole_height())

  field = tiles.field(top)
  if not (field.x <= x <= field.right() and field.y <= y <= field.bottom()) { return none }

  // A strip counts as part of the block that it's sewn to.
  document.laid.last_where(tile => tile.framed_area().x <= x and tile.framed_area().y <= y)?.spot
}

// How far across and down an element the pointer is, from 0 to 1, or none if it's outside.
fn share_across(selector: Str) -> (F64, F64)? {
  box = try page.rect(selector)
  (x, y) = ((@gesture.pointer.x - box.x) / box.width, (@gesture.pointer.y - box.y) / box.height)
  if 0.0 <= x <= 1.0 and 0.0 <= y <= 1.0 { (x, y) } else { none }
}

// The picture that follows the pointer.
pub view HeldBlock() {
  block = document.quilt.blocks.get(@held else return) else return
  turn = document.quilt.layout.turn_of(block.id)

  <div class="held" style.left="{@gesture.pointer.x}px" style.top="{@gesture.pointer.y}px">
    <Thumbnail block={block} turn={turn}/>
  </div>
}
