// The pieces that a plan is made of, and what they measure.
import ../layout { Placed, Spot }
import ../margins { Margins }
import ../quilt { Quilt, Sewing }
import ../surround { Surround, surround }
import ./promises { sewn_width }

// A size from raw edge to raw edge, with a seam allowance on all four sides.
pub data Cut { width: Int, height: Int }

// What goes on one spot. If the spot has no block, `size` is that of a plain patch of filler.
pub data Unit {
  placed: Placed?,
  size: Cut,
  // A strip that makes a short block as tall as its row.
  below: Cut? = none,
  // A strip to the right, which makes a short row as long as the others.
  beside: Cut? = none,
  // Four strips round a block, in place of those two.
  frame: Margins? = none,
}

// A row's height, and the plan's width, are finished sizes.
pub data Row { units: List<Unit>, height: Int }

// Rows that have been brought to one length, which is their finished `width`.
internal data EvenRows { rows: List<Row>, width: Int }

// What shows of a cut length, once both of its ends are in seams.
pub fn finished(cut: Int, sewing: Sewing) -> Int { cut - 2 * sewing.seam }

pub fn with_seams(finished_length: Int, sewing: Sewing) -> Int { finished_length + 2 * sewing.seam }

// What's on a spot before it has any filler. That's its block as it lies, or a patch of this size.
internal fn bare_unit(quilt: Quilt, spot: Spot, patch: Cut) -> Unit {
  placed = quilt.layout.placed.get(spot) else return Unit { placed: none, size: patch }
  outline = quilt.outline_of(placed)
  Unit { placed, size: Cut { width: outline.width, height: outline.height } }
}

pub fn Unit.finished_width(self, sewing: Sewing) -> Int {
  finished(@size.width, sewing)
    + (if @frame is some(frame) { frame.across() } else { 0 })
    + if @beside is some(strip) { finished(strip.width, sewing) } else { 0 }
}

pub fn Unit.framing(self, sewing: Sewing) -> Surround? { surround(@size, try @frame, sewing) }

internal fn Row.has_patch(self) -> Bool { @units.any(unit => unit.placed is none) }

pub fn Row.length(self, sewing: Sewing) -> Int {
  claim result == @units.sum(unit => sewn_width(unit, sewing.seam))

  var total = 0
  for unit in @units { total += unit.finished_width(sewing) }
  total
}

// How much longer the strips between its blocks make a row.
pub fn Row.added_length(self, sewing: Sewing) -> Int {
  @units.filter_map(unit => unit.beside).sum(strip => finished(strip.width, sewing))
}
