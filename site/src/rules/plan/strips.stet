// Evens the rows with filler strips, which go below short blocks and between those of a short row.
import ../fillers
import ../layout { Spot }
import ../quilt { Quilt, Sewing }
import ./pieces { Cut, EvenRows, Row, Unit, bare_unit, finished, with_seams }
import ./promises {
  bare_length, could_gain, differs_only_in_basket, follows_layout, has_even_patches,
  has_least_height, has_no_needless_filler, is_rectangle, is_square_in_row, is_untrimmed,
  sewn_width,
}
import ./usual { placed_outlines, usual_block }

internal fn evened_rows(quilt: Quilt) -> EvenRows {
  claim follows_layout(result.rows, quilt)
  claim every row in result.rows { is_rectangle(row, result.width, quilt.sewing) }
  claim has_no_needless_filler(result.rows, result.width, usual_block(quilt), quilt.sewing)

  sewing = quilt.sewing
  usual = usual_block(quilt)
  short_rows = List.filled_by(quilt.layout.rows, row => level_row(quilt, row, usual))
  lengths = short_rows.map(row => row.length(sewing))
  width = common_width(short_rows, lengths, sewing)
  rows = List.filled_by(
    short_rows.size,
    r => lengthened(short_rows[r], width - lengths[r], usual, sewing),
  )
  EvenRows { rows, width }
}

// Makes all that's in a row the same height.
fn level_row(quilt: Quilt, row: Int, usual: Cut) -> Row {
  claim result.units.size == quilt.layout.columns
  claim has_least_height(result, usual, quilt.sewing)
  claim every unit in result.units {
    unit.placed is not none or (unit.below is none and unit.size.width == usual.width)
  }

  claim every column, unit in result.units {
    is_untrimmed(unit, quilt, Spot { row, column })
      and is_square_in_row(unit, result.height, quilt.sewing)
      and unit.beside is none
      and unit.frame is none
  }

  sewing = quilt.sewing
  units =
    List.filled_by(quilt.layout.columns, column => bare_unit(quilt, Spot { row, column }, usual))
  heights =
    units.filter(unit => unit.placed is not none).map(unit => finished(unit.size.height, sewing))
  height = if heights.is_empty() {
    finished(usual.height, sewing)
  } else {
    fillers.common_length(heights, sewing.narrowest_strip)
  }

  Row { units: units.map(unit => heightened(unit, height, sewing)), height }
}

fn heightened(unit: Unit, height: Int, sewing: Sewing) -> Unit {
  if unit.placed is none {
    return Unit { ..unit, size: Cut { ..unit.size, height: with_seams(height, sewing) } }
  }

  shortfall = height - finished(unit.size.height, sewing)
  if shortfall == 0 { return unit }
  Unit { ..unit, below: Cut { width: unit.size.width, height: with_seams(shortfall, sewing) } }
}

// A plain patch can be cut wider by as little as an eighth, so only the rows that have none need
// room for a strip.
fn common_width(rows: [Row], lengths: [Int], sewing: Sewing) -> Int {
  proved require lengths.size == rows.size
  claim every r, row in rows { could_gain(row, result - lengths[r], sewing) }
  claim any length in lengths { result <= length + sewing.narrowest_strip }
  claim every shorter: Int {
    shorter >= result or any r, row in rows { not could_gain(row, shorter - lengths[r], sewing) }
  }

  var full = List<Int>()
  for r, row in rows {
    invariant every done in 0..r { rows[done].has_patch() or full.has(lengths[done]) }
    invariant every length in full {
      any done in 0..r { not rows[done].has_patch() and lengths[done] == length }
    }

    if not row.has_patch() { full.push(lengths[r]) }
  }

  longest = lengths.max() else panic("there are no rows")
  fillers.common_length(full, sewing.narrowest_strip, at_least: longest)
}

// A row that has plain patches needs no strips, since those can be cut wider. Each of them comes
// in at the `usual` width.
fn lengthened(row: Row, shortfall: Size, usual: Cut, sewing: Sewing) -> Row {
  proved require row.units.size >= 2
  proved require could_gain(row, shortfall, sewing)
  proved require every unit in row.units {
    unit.placed is not none or (unit.below is none and unit.size.width == usual.width)
  }

  proved require every unit in row.units {
    is_square_in_row(unit, row.height, sewing) and unit.beside is none and unit.frame is none
  }

  claim has_even_patches(result, usual)
  claim if has_least_height(row, usual, sewing) { has_least_height(result, usual, sewing) }
  claim bare_length(result, usual, sewing.seam)
    == row.units.sum(unit => sewn_width(unit, sewing.seam))
  claim result.height == row.height and result.units.size == row.units.size
  claim result.units.sum(unit => sewn_width(unit, sewing.seam))
    == row.units.sum(unit => sewn_width(unit, sewing.seam)) + shortfall
  claim every c, unit in result.units {
    is_square_in_row(unit, row.height, sewing)
      and unit.frame is none
      and unit.placed == row.units[c].placed
      and (unit.placed is none or unit.size == row.units[c].size)
  }

  columns = row.units.size
  plain = List.filled_by(columns, c => c).filter(c => row.units[c].placed is none)
  shares = if plain.is_empty() {
    fillers.between_blocks(shortfall, columns)
  } else {
    fillers.deal(shortfall, plain, columns)
  }

  var units = List<Unit>()
  for c, unit in row.units {
    invariant units.size == c
    invariant units.sum(done => sewn_width(done, sewing.seam))
      == row.units[..c].sum(done => sewn_width(done, sewing.seam)) + shares[..c].sum()

    units.push(widened(unit, shares[c], row.height, sewing))
  }

  Row { units, height: row.height }
}

fn widened(unit: Unit, share: Int, height: Int, sewing: Sewing) -> Unit {
  if share == 0 { return unit }
  if unit.placed is none {
    return Unit { ..unit, size: Cut { ..unit.size, width: unit.size.width + share } }
  }

  Unit {
    ..unit,
    beside: Cut { width: with_seams(share, sewing), height: with_seams(height, sewing) },
  }
}

internal proof fn strips_ignore_basket(quilt: Quilt, other: Quilt) {
  require differs_only_in_basket(quilt, other) and not quilt.layout.placed.is_empty()
  claim if evened_rows(other) returns a and evened_rows(quilt) returns b { identical(a, b) }

  prove identical(placed_outlines(other), placed_outlines(quilt))

  usual = usual_block(quilt)
  prove usual_block(other) == usual
  prove every spot: Spot {
    bare_unit(other, spot, usual) == bare_unit(quilt, spot, usual)
  }

  prove every row in 0..quilt.layout.rows {
    identical(level_row(other, row, usual), level_row(quilt, row, usual))
  }

  (a, b) = (evened_rows(other), evened_rows(quilt))
  prove a.width == b.width
  prove every r in 0..quilt.layout.rows { identical(a.rows[r], b.rows[r]) }
}
