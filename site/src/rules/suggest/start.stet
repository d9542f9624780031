// Chooses where the search begins, with the marked blocks upright and the spots filled.
import ../block { Outline }
import ../layout { Spot }
import ../plan/pieces { finished }
import ../plan/plan { plan }
import ../quilt { Quilt }
import ./moves { Swap, turn_unless_marked }
import ./promises {
  is_filled, is_standing, is_stood_up, only_rearranges, respect_carries, respects,
}
import ./score { gap }

// Stands each marked block upright where it lies, unless it's pinned.
internal fn stood_up(start: Quilt) -> Quilt {
  claim only_rearranges(start, result) and is_stood_up(result)
  claim if is_stood_up(start) { identical(result, start) }

  var quilt = start
  for spot, placed in start.layout.placed {
    invariant respects(start, quilt)
    invariant if is_stood_up(start) { identical(quilt, start) }
    invariant every at, now in quilt.layout.placed {
      if _rest.has(at) { start.layout.placed.get(at) == now } else { is_standing(quilt, now) }
    }

    if not placed.is_pinned
        and placed.turn != :upright
        and start.block(placed.block).keeps_upright {
      quilt.turn(spot, placed.turn.undone())
    }
  }

  quilt
}

// Fills the empty spots from the basket, each time for the maker who has fewest on the quilt.
internal fn filled(start: Quilt, prefers: Preference = :earliest) -> Quilt {
  claim only_rearranges(start, result) and is_filled(result)
  claim if is_filled(start) { identical(result, start) }

  var quilt = start
  spots = start.layout.spots()
  for i, spot in spots {
    invariant respects(start, quilt)
    invariant every done in spots[..i] { quilt.layout.placed.has(done) }

    if quilt.layout.placed.has(spot) { continue }
    counts = quilt.placed_counts()
    id = (quilt.basket().min_by(block => {
      turned = if block.keeps_upright { block.outline } else { block.outline.turned(:right) }
      misfit = min(prefers.misfit(block.outline, start), prefers.misfit(turned, start))
      (counts.get(block.maker) else 0, misfit)
    }) else break).id

    quilt.place(id, spot)
  }

  quilt
}

// Which block comes in, of those whose makers have equally few placed. A size needs either blocks
// that make it exactly, or ones that leave room for a border.
internal type Preference = earliest | closest | roomiest

// Compares a block with one spot's share of the size that's asked for. Lower is better.
fn Preference.misfit(self, outline: Outline, quilt: Quilt) -> Int {
  goal = quilt.goal() else return 0
  across = finished(outline.width, quilt.sewing) - goal.width / quilt.layout.columns
  down = finished(outline.height, quilt.sewing) - goal.height / quilt.layout.rows
  match self {
    :earliest => 0
    :closest => across.abs() + down.abs()
    :roomiest => max(across, down)
  }
}

// The layout that the search begins from, which is the nearest of several to the size that's asked
// for. The plainest are tried first, and win a tie. So unless it helps with a size, the blocks stay
// as they lie, and the basket's come in the order that they were added.
internal fn head_start(start: Quilt) -> Quilt {
  claim only_rearranges(start, result) and is_filled(result)

  nearest_to_size(Preference.all.map(preference => filled_and_sorted(start, preference)))
}

// A size may need every block to lie the same way, or the tall ones to share a row, and one move at
// a time would seldom find that.
fn filled_and_sorted(start: Quilt, preference: Preference) -> Quilt {
  claim only_rearranges(start, result) and is_filled(result)

  full = filled(start, prefers: preference)
  (wide, tall) = (all_lying(full, is_wide: true), all_lying(full, is_wide: false))
  spec unsorted = full
  sorted = nearest_to_size([full, wide, tall, tallest_first(wide), tallest_first(tall)])
  proof respect_carries(start, unsorted, sorted)
  sorted
}

// Of several that are equally near, it's the first.
fn nearest_to_size(quilts: [Quilt]) -> Quilt {
  claim any quilt in quilts { identical(result, quilt) }

  quilts.min_by(quilt => gap(plan(quilt))) else panic("there are none to choose from")
}

// Turns each block that may be turned so that its longer side runs across the quilt, or else down.
fn all_lying(start: Quilt, is_wide: Bool) -> Quilt {
  claim only_rearranges(start, result)

  var quilt = start
  for spot, placed in start.layout.placed {
    outline = start.outline_of(placed)
    if outline.width != outline.height and (outline.width > outline.height) != is_wide {
      turn_unless_marked(edit quilt, spot, :right)
    }
  }

  quilt
}

// Sorts the unpinned blocks by height, in reading order.
fn tallest_first(start: Quilt) -> Quilt {
  claim only_rearranges(start, result)

  var quilt = start
  spots = start.layout.spots().filter(spot => not start.layout.is_pinned(spot))
  for i, here in spots {
    there = spots[i..].max_by(spot => height_at(quilt, spot)) else break
    Swap { here, there }.make(edit quilt)
  }

  quilt
}

fn height_at(quilt: Quilt, spot: Spot) -> Int {
  quilt.outline_of(quilt.layout.placed.get(spot) else return 0).height
}
