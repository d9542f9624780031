// What to cut from the filler fabric, and how much of that to buy.
import ./layout { Spot }
import ./plan { Cut, Plan, Unit }

// A bolt of quilting cotton has about this much between its selvages.
pub const fabric_width = 40 * 8

// One size to cut, with the spot that each piece of that size is for.
pub data Batch { short_side: Int, long_side: Int, spots: List<Spot> }

// The widest pieces come first, so that the narrow ones can be cut from what's left.
pub fn batches(plan: Plan) -> List<Batch> {
  var spots_by_size = Map<(Int, Int), List<Spot>>()
  for r, row in plan.rows {
    for column, unit in row.units {
      for cut in filler_pieces(unit) {
        size = (min(cut.width, cut.height), max(cut.width, cut.height))
        spots_by_size.get_or_insert(size, []).push(Spot { row: r, column })
      }
    }
  }

  spots_by_size
    .map((size, spots) => Batch { short_side: size.0, long_side: size.1, spots })
    .sorted_by(batch => (-batch.short_side, -batch.long_side))
}

fn filler_pieces(unit: Unit) -> List<Cut> {
  plain_patch = if unit.placed is none { some(unit.size) } else { none }
  [plain_patch, unit.below, unit.beside].filter_map(piece => piece)
}

// A band that's cut from selvage to selvage, and how much of its length is still free.
data Band { depth: Int, free: Int }

// The length of fabric that the pieces take, when each is cut from the first band that it fits.
pub fn fabric_length(to_cut: [Batch]) -> Int {
  var bands = List<Band>()
  for batch in to_cut {
    // A piece that's too long to lie across the bolt is cut along it.
    (depth, across) = if batch.long_side > fabric_width {
      (batch.long_side, batch.short_side)
    } else {
      (batch.short_side, batch.long_side)
    }

    for _ in batch.spots {
      if edit bands.first_where(it => it.depth >= depth and it.free >= across) is some(band) {
        band.free -= across
      } else {
        bands.push(Band { depth, free: fabric_width - across })
      }
    }
  }

  bands.sum(band => band.depth)
}

// Fabric is sold by the eighth of a yard. Two inches are allowed for squaring its ends.
pub fn eighths_of_a_yard(to_cut: [Batch]) -> Int {
  if to_cut.is_empty() { 0 } else { (fabric_length(to_cut) + 2 * 8).ceil_div(36) }
}
