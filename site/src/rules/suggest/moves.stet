// Turning and swapping the blocks that are on the quilt. A pinned block stays as it is, and a
// marked one is moved but never turned.
import ../block { Turn }
import ../layout { Spot }
import ../quilt { Quilt }
import ./promises { is_filled, is_stood_up, only_rearranges, respect_carries }

internal fn turn_unless_marked(edit quilt: Quilt, spot: Spot, turn: Turn) {
  claim only_rearranges(old quilt, quilt)

  if not (quilt.block_at(spot) else return).keeps_upright { quilt.turn(spot, turn) }
}

// Swaps what's on two spots, and then turns what has landed on each.
internal data Swap {
  here: Spot,
  there: Spot,
  turn_here: Turn = :upright,
  turn_there: Turn = :upright,
}

internal fn Swap.make(self, edit quilt: Quilt) {
  claim only_rearranges(old quilt, quilt)

  spec before = quilt
  quilt.swap(@here, @there)
  prove if is_filled(before) { is_filled(quilt) }
  prove if is_stood_up(before) { is_stood_up(quilt) }
  spec swapped = quilt
  turn_unless_marked(edit quilt, @here, @turn_here)
  proof respect_carries(before, swapped, quilt)
  turn_unless_marked(edit quilt, @there, @turn_there)
}

internal fn Swap.undone(self) -> Swap {
  Swap { ..self, turn_here: @turn_there.undone(), turn_there: @turn_here.undone() }
}
