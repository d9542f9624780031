// Evens the rows with frames, which bring every block to one size.
import ../layout { Spot }
import ../margins { Margins }
import ../quilt { Quilt }
import ./pieces { Cut, EvenRows, Row, Unit, bare_unit, finished }
import ./promises {
  differs_only_in_basket, fills, follows_layout, is_longest, is_rectangle, sewn_width,
}
import ./usual { placed_outlines, usual_block }

internal fn framed_rows(quilt: Quilt) -> EvenRows {
  claim follows_layout(result.rows, quilt)
  claim every row in result.rows { is_rectangle(row, result.width, quilt.sewing) }
  claim every row in result.rows {
    every unit in row.units {
      fills(unit, framed_size(quilt), max(quilt.frames, quilt.sewing.narrowest_strip))
    }
  }

  size = framed_size(quilt)
  rows = List.filled_by(quilt.layout.rows, row => framed_row(quilt, row, size))
  EvenRows { rows, width: quilt.layout.columns * finished(size.width, quilt.sewing) }
}

// What every framed block and plain patch measures.
internal fn framed_size(quilt: Quilt) -> Cut {
  spec both = 2 * max(quilt.frames, quilt.sewing.narrowest_strip)
  claim if quilt.layout.placed.is_empty() {
    result.width == usual_block(quilt).width + both
      and result.height == usual_block(quilt).height + both
  } else {
    is_longest(result.width - both, :top, quilt) and is_longest(result.height - both, :left, quilt)
  }

  frames = 2 * max(Int(quilt.frames), quilt.sewing.narrowest_strip)
  outlines = placed_outlines(quilt)
  widest = outlines.map(outline => Int(outline.width)).max() else usual_block(quilt).width
  tallest = outlines.map(outline => Int(outline.height)).max() else usual_block(quilt).height
  Cut { width: widest + frames, height: tallest + frames }
}

fn framed_row(quilt: Quilt, row: Int, size: Cut) -> Row {
  claim result.units.sum(unit => sewn_width(unit, quilt.sewing.seam))
    == quilt.layout.columns * (size.width - 2 * quilt.sewing.seam)

  units =
    List.filled_by(quilt.layout.columns, column => framed_unit(quilt, Spot { row, column }, size))
  Row { units, height: finished(size.height, quilt.sewing) }
}

fn framed_unit(quilt: Quilt, spot: Spot, size: Cut) -> Unit {
  unit = bare_unit(quilt, spot, size)
  if unit.placed is none { return unit }
  Unit {
    ..unit,
    frame: Margins.sharing(size.width - unit.size.width, size.height - unit.size.height),
  }
}

internal proof fn frames_ignore_basket(quilt: Quilt, other: Quilt) {
  require differs_only_in_basket(quilt, other) and not quilt.layout.placed.is_empty()
  claim if framed_rows(other) returns a and framed_rows(quilt) returns b { identical(a, b) }

  size = framed_size(quilt)
  prove framed_size(other) == size
  (a, b) = (framed_rows(other), framed_rows(quilt))
  prove every r in 0..quilt.layout.rows {
    every c in 0..quilt.layout.columns { a.rows[r].units[c] == b.rows[r].units[c] }
  }

  prove every r in 0..quilt.layout.rows { identical(a.rows[r], b.rows[r]) }
}
