import ./helpers { AnyLayout, block_by, quilt_of }
import ./quilt { Rules }

fn found(take quilt: Quilt) -> List<Flag> {
  quilt.rules = Rules {}
  flags.flags(quilt, [])
}

fn count_at_edges(quilt: Quilt) -> Int { found(quilt).count(flag => flag is :edges_only(_)) }

// Whether any swap of two spots would leave fewer makers only at the edges.
fn can_be_lessened(take quilt: Quilt) -> Bool {
  for spot in quilt.layout.spots() {
    if quilt.layout.is_pinned(spot) { quilt.toggle_pin(spot) }
  }

  before = count_at_edges(quilt)
  quilt.layout.spots().any(here => quilt.layout.spots().any(there => {
    var moved = copy quilt
    moved.swap(here, there)
    count_at_edges(moved) < before
  }))
}

test "flags share an entry just when there are several, and no move can lessen them" (
  drawn: AnyLayout,
) {
  set_time_limit(120s)
  quilt = drawn.quilt()
  listed = listing(quilt, found(quilt))
  is_shared = count_at_edges(quilt) >= 2 and not can_be_lessened(quilt)
  expect listed.crowded_out.size == if is_shared { count_at_edges(quilt) } else { 0 }
  expect listed.singles.size + listed.crowded_out.size == found(quilt).size
}

test "a maker with two inside spots could give one up, so the others keep their own entries" {
  // B2 and B3 are the inside spots.
  var quilt =
    quilt_of(3, 4, List.filled_by(12, i => block_by(["Ann", "Bea", "Cora", "Dot"][i / 2 % 4])))
  expect listing(quilt, found(quilt)).crowded_out == ["Ann", "Bea"]
  quilt.swap(Spot { row: 1, column: 0 }, Spot { row: 1, column: 2 })
  expect listing(quilt, found(quilt)).crowded_out.is_empty() and count_at_edges(quilt) == 3
}
