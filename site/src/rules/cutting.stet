// What to cut from the filler and the border's fabric, and how much of each to buy.
import ./block { FabricId, Side }
import ./fillers
import ./layout { Spot }
import ./plan/pieces { Cut }
import ./plan/plan { Plan }
import ./quilt { Quilt, Seam }
import ./surround { Strip }

// A bolt of quilting cotton has about this much between its selvages.
pub const fabric_width = 40 * 8

// What a piece is for.
pub type Use = spot(Spot) | frame(Spot, Side) | border(Side)

// One size to cut, with the use of each piece of that size.
pub data Batch { short_side: Int, long_side: Int, uses: List<Use> }

pub data CutList { key fabric: FabricId, batches: List<Batch> }

// One list for each fabric that has anything to cut, with the filler's first.
pub fn lists(quilt: Quilt, plan: Plan) -> List<CutList> {
  var by_fabric = Map<FabricId, List<(Cut, Use)>>()
  by_fabric[quilt.filler] = filler_pieces(plan)
  if quilt.border is some(border) {
    by_fabric.get_or_insert(border.fabric, []).append(border_pieces(plan))
  }

  by_fabric.retain((_, pieces) => not pieces.is_empty())
  by_fabric.map((fabric, pieces) => CutList { fabric, batches: batches(pieces) })
}

// The widest pieces come first, so that the narrow ones can be cut from what's left.
fn batches(pieces: [(Cut, Use)]) -> List<Batch> {
  var uses_by_size = Map<(Int, Int), List<Use>>()
  for (cut, use) in pieces {
    size = (min(cut.width, cut.height), max(cut.width, cut.height))
    uses_by_size.get_or_insert(size, []).push(use)
  }

  uses_by_size
    .map((size, uses) => Batch { short_side: size.0, long_side: size.1, uses })
    .sorted_by(batch => (-batch.short_side, -batch.long_side))
}

fn filler_pieces(plan: Plan) -> List<(Cut, Use)> {
  var pieces = List<(Cut, Use)>()
  for r, row in plan.rows {
    for column, unit in row.units {
      spot = Spot { row: r, column }
      plain_patch = if unit.placed is none { some(unit.size) } else { none }
      for cut in [plain_patch, unit.below, unit.beside] {
        pieces.push((cut else continue, :spot(spot)))
      }

      frame = unit.framing(plan.sewing) else continue
      for strip in frame.strips() { pieces.push((strip.cut(), :frame(spot, strip.side))) }
    }
  }

  pieces
}

fn border_pieces(plan: Plan) -> List<(Cut, Use)> {
  plan.bordering()
    .strips()
    .flat_map(
      strip => piece_lengths(strip.length, plan.sewing.seam)
        .map(length => (Strip { ..strip, length }.cut(), Use.border(strip.side)))
    )
}

// The pieces that are joined end to end to make a border strip of this length.
pub fn piece_lengths(length: Size, seam: Seam) -> List<Int> {
  require length > 2 * seam
  claim result.sum() - (result.size - 1) * 2 * seam == length
  claim every piece in result {
    piece <= 40 * 8 and every other in result { other <= piece + 1 }
  }

  // With one fewer, even pieces of 40" would fall short.
  claim (result.size - 1) * 40 * 8 - (result.size - 2) * 2 * seam < length

  join = 2 * seam
  count = (length - join).ceil_div(fabric_width - join)
  fillers.deal(length + (count - 1) * join, List.filled_by(count, i => i), count)
}

// Names each piece, as in "A1, B2" or "A1's frame (left, right), the border (2 top, 2 bottom)".
pub fn Batch.purpose(self) -> Text {
  var names = List<Text>(), sides = Map<Text, List<Text>>()
  for use in @uses {
    match use {
      :spot(spot) => names.push(spot.name())
      :frame(spot, side) => sides.get_or_insert("{spot.name()}'s frame", []).push(side.name)
      :border(side) => sides.get_or_insert("the border", []).push(side.name)
    }
  }

  (names + sides.map((whole, parts) => "{whole} ({tally(parts)})")).join(", ")
}

fn tally(names: [Text]) -> Text {
  var counts = Map<Text, Int>()
  for name in names { counts.get_or_insert(name, 0) += 1 }
  counts.map((name, count) => if count == 1 { "{name}" } else { "{count} {name}" }).join(", ")
}

// A band that's cut from selvage to selvage, and how much of its length is still free.
data Band { depth: Int, free: Int }

// The length of fabric that the pieces take, when each is cut from the first band that it fits.
pub fn fabric_length(to_cut: [Batch]) -> Int {
  var bands = List<Band>()
  for batch in to_cut {
    // A piece that's too long to lie across the bolt is cut along it.
    (depth, across) = if batch.long_side > fabric_width {
      (batch.long_side, batch.short_side)
    } else {
      (batch.short_side, batch.long_side)
    }

    for _ in batch.uses {
      if edit bands.first_where(it => it.depth >= depth and it.free >= across) is some(band) {
        band.free -= across
      } else {
        bands.push(Band { depth, free: fabric_width - across })
      }
    }
  }

  bands.sum(band => band.depth)
}

// Fabric is sold by the eighth of a yard. Two inches are allowed for squaring its ends.
pub fn eighths_of_a_yard(to_cut: [Batch]) -> Int {
  if to_cut.is_empty() { 0 } else { (fabric_length(to_cut) + 2 * 8).ceil_div(36) }
}
