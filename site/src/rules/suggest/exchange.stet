// Exchanging a block that a suggestion brought in for another from the basket, to reach a size.
import ../block { BlockId, Turn }
import ../layout { Placed, Spot, adds_no_pins, is_same_size, keeps_blocks, keeps_pins }
import ../plan/plan { plan }
import ../quilt { Quilt, differs_only_in_layout }
import ./moves { turn_unless_marked }
import ./promises {
  is_filled, is_stood_up, is_waiting, no_exchange_helps, no_exchange_reaches_size, respects,
  still_misses,
}

// Lays a block from the basket on a spot, whose own block goes back. A marked one stays upright.
internal data Exchange { spot: Spot, block: BlockId, turn: Turn }

// A block that was on the quilt at the start never leaves it.
internal spec fn Exchange.is_allowed(self, start: Quilt, quilt: Quilt) -> Bool {
  is_brought_in(start, quilt, @spot) and is_waiting(quilt, @block)
}

// The exchange that brings back the block that's on the spot `before` this one is made.
internal fn Exchange.undone(self, before: Quilt) -> Exchange {
  leaving = before.layout.placed.get(@spot) else panic("the spot is empty")
  Exchange { spot: @spot, block: leaving.block, turn: leaving.turn }
}

// Whether the block on this spot was in the basket at the start.
internal fn is_brought_in(start: Quilt, quilt: Quilt, spot: Spot) -> Bool {
  quilt.layout.placed.get(spot) is some(placed) and start.layout.spot_of(placed.block) is none
}

// The basket's blocks that have as good a claim to this spot as the block that's on it. They're its
// maker's, and those of any maker who has fewer placed.
internal fn stand_ins(quilt: Quilt, spot: Spot) -> List<BlockId> {
  claim every id in result { is_waiting(quilt, id) }
  claim every id, other in quilt.blocks {
    if is_waiting(quilt, id) and quilt.block_at(spot)?.maker == other.maker { result.has(id) }
  }

  maker = (quilt.block_at(spot) else return []).maker
  counts = quilt.placed_counts()
  own_count = counts.get(maker) else 0
  quilt.blocks.keys().filter(id => {
    other = quilt.block(id).maker
    (other == maker or (counts.get(other) else 0) < own_count) and quilt.layout.spot_of(id) is none
  })
}

internal fn exchanged(take quilt: Quilt, exchange: Exchange) -> Quilt {
  spec before = old quilt
  spec spot = exchange.spot
  spec is_possible = is_waiting(before, exchange.block)
    and before.layout.has(spot)
    and not before.layout.is_pinned(spot)
  claim differs_only_in_layout(before, result) and is_same_size(before.layout, result.layout)
  claim if is_possible {
    turn = if before.block(exchange.block).keeps_upright { Turn.upright } else { exchange.turn }
    laid = Placed { block: exchange.block, turn }
    every at: Spot {
      result.layout.placed.get(at)
        == if at == spot { some(laid) } else { before.layout.placed.get(at) }
    }
  }

  claim if is_possible and is_filled(before) { is_filled(result) }
  claim if is_possible and is_stood_up(before) { is_stood_up(result) }

  quilt.place(exchange.block, exchange.spot)
  prove if is_possible and is_filled(before) { is_filled(quilt) }
  turn_unless_marked(edit quilt, exchange.spot, exchange.turn)
  quilt
}

// The block that leaves wasn't on the quilt at the start, so it wasn't pinned either.
internal proof fn exchange_respects(start: Quilt, quilt: Quilt, exchange: Exchange) {
  require respects(start, quilt) and exchange.is_allowed(start, quilt)
  claim not quilt.layout.is_pinned(exchange.spot)
  claim if exchanged(quilt, exchange) returns after { respects(start, after) }

  spot = exchange.spot
  prove not quilt.layout.is_pinned(spot) and quilt.layout.has(spot)

  if exchanged(quilt, exchange) returns after {
    prove every at: Spot {
      at == spot or after.layout.placed.get(at) == quilt.layout.placed.get(at)
    }

    prove after.layout.placed.has(spot) and not after.layout.is_pinned(spot)
    prove keeps_pins(start.layout, after.layout)
    prove adds_no_pins(start.layout, after.layout)
    prove keeps_blocks(start.layout, after.layout)
    prove differs_only_in_layout(start, after)
  }
}

// Returns the first exchange that reaches the size.
internal fn exchange_for_size(start: Quilt, quilt: Quilt) -> Exchange? {
  claim match result {
    some(exchange) =>
      exchange.is_allowed(start, quilt) and plan(exchanged(quilt, exchange)).missed is none
    none => no_exchange_reaches_size(start, quilt)
  }

  for spot, _ in quilt.layout.placed {
    invariant every done, _ in quilt.layout.placed {
      _rest.has(done) or not is_brought_in(start, quilt, done) or no_exchange_helps(quilt, done)
    }

    if not is_brought_in(start, quilt, spot) { continue }
    ids = stand_ins(quilt, spot)
    for i, id in ids {
      invariant every done in ids[..i] { still_misses(quilt, spot, done) }

      for turn in Turn.all {
        exchange = Exchange { spot, block: id, turn }
        if plan(exchanged(copy quilt, exchange)).missed is none { return exchange }
      }
    }
  }

  none
}
