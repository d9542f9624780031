// How the flags are listed. Makers who can't be given an inside spot share one entry.
import ./flags { Flag }
import ./layout { Spot }
import ./quilt { Quilt }

// Each of `singles` has its own entry, and its marks on the wall.
pub data Listing { singles: List<Flag>, crowded_out: List<Text> }

pub fn listing(quilt: Quilt, flagged: [Flag]) -> Listing {
  // No flag is dropped or made up, and only those for the edges share an entry.
  claim every flag: Flag {
    flagged.has(flag)
      == (result.singles.has(flag)
        or (flag is :edges_only(maker) and result.crowded_out.has(maker)))
  }

  at_edges = flagged.filter_map(flag => if flag is :edges_only(maker) { some(maker) } else { none })
  if at_edges.size < 2 or has_room_inside(quilt) {
    return Listing { singles: flagged, crowded_out: [] }
  }

  Listing { singles: flagged.filter(flag => flag is not :edges_only(_)), crowded_out: at_edges }
}

// Whether an inside spot is empty, or one maker has two of them.
fn has_room_inside(quilt: Quilt) -> Bool {
  inside = quilt.layout.spots().filter(spot => quilt.layout.is_inside(spot))
  Set.of(inside.filter_map(spot => quilt.block_at(spot)?.maker)).size < inside.size
}
