// What a suggestion has to keep, as spec functions.
import ../block { BlockId, Turn }
import ../layout { Placed, Spot, adds_no_pins, is_same_size, keeps_blocks, keeps_pins }
import ../plan/plan { plan }
import ../quilt { Quilt, differs_only_in_layout }
import ./exchange { Exchange, exchanged }

// What a suggestion promises about the quilt that it started from.
internal spec fn respects(start: Quilt, other: Quilt) -> Bool {
  keeps_pins(start.layout, other.layout)
    and adds_no_pins(start.layout, other.layout)
    and keeps_blocks(start.layout, other.layout)
    and is_same_size(start.layout, other.layout)
    and differs_only_in_layout(start, other)
}

internal proof fn respect_carries(first: Quilt, second: Quilt, third: Quilt) {
  require respects(first, second) and respects(second, third)
  claim respects(first, third)
}

// No spot is empty while a block waits in the basket.
internal spec fn is_filled(quilt: Quilt) -> Bool {
  has_no_gap = every spot: Spot { not quilt.layout.has(spot) or quilt.layout.placed.has(spot) }
  has_no_gap or every id, _ in quilt.blocks { quilt.layout.spot_of(id) is not none }
}

// Every marked block is upright, but for those that a pin holds.
internal spec fn is_stood_up(quilt: Quilt) -> Bool {
  every _, placed in quilt.layout.placed { is_standing(quilt, placed) }
}

internal spec fn is_standing(quilt: Quilt, placed: Placed) -> Bool {
  placed.turn == :upright or placed.is_pinned or not quilt.block(placed.block).keeps_upright
}

// What holds of every layout that the search tries.
internal spec fn keeps_promises(start: Quilt, quilt: Quilt) -> Bool {
  respects(start, quilt) and is_filled(quilt) and is_stood_up(quilt)
}

// What each part of a suggestion promises. It respects the quilt that it's given, and undoes
// neither the filling nor the standing up.
internal spec fn only_rearranges(before: Quilt, after: Quilt) -> Bool {
  respects(before, after)
    and (if is_filled(before) { is_filled(after) } else { true })
    and if is_stood_up(before) { is_stood_up(after) }
}

internal spec fn is_waiting(quilt: Quilt, id: BlockId) -> Bool {
  quilt.blocks.has(id) and quilt.layout.spot_of(id) is none
}

// The size is missed whichever block that wasn't on the quilt at the start is exchanged for another
// of its maker's from the basket, and however that one is turned.
internal spec fn no_exchange_reaches_size(start: Quilt, quilt: Quilt) -> Bool {
  every spot, placed in quilt.layout.placed {
    start.layout.spot_of(placed.block) is not none or no_exchange_helps(quilt, spot)
  }
}

internal spec fn no_exchange_helps(quilt: Quilt, spot: Spot) -> Bool {
  every id, other in quilt.blocks {
    if is_waiting(quilt, id) and quilt.block_at(spot)?.maker == other.maker {
      still_misses(quilt, spot, id)
    }
  }
}

internal spec fn still_misses(quilt: Quilt, spot: Spot, id: BlockId) -> Bool {
  every turn: Turn {
    plan(exchanged(quilt, Exchange { spot, block: id, turn })).missed is not none
  }
}
