// Works out every piece of the quilt top, at the size that it's cut.
import ./fillers
import ./layout { Placed, Spot }
import ./quilt { Quilt, Sewing }

// A size from raw edge to raw edge, with a seam allowance on all four sides.
pub data Cut { width: Int, height: Int }

// What goes on one spot. If the spot has no block, `size` is that of a plain patch of filler.
pub data Unit {
  placed: Placed?,
  size: Cut,
  // A strip that makes a short block as tall as its row.
  below: Cut? = none,
  // A strip to the right, which makes a short row as long as the others.
  beside: Cut? = none,
}

// A row's height, and the plan's width, are finished sizes.
pub data Row { units: List<Unit>, height: Int }
pub data Plan { rows: List<Row>, width: Int, sewing: Sewing }

// What shows of a cut length, once both of its ends are in seams.
pub fn finished(cut: Int, sewing: Sewing) -> Int { cut - 2 * sewing.seam }

pub fn with_seams(finished_length: Int, sewing: Sewing) -> Int { finished_length + 2 * sewing.seam }

pub fn Plan.height(self) -> Int { @rows.sum(row => row.height) }

pub fn Unit.finished_width(self, sewing: Sewing) -> Int {
  finished(@size.width, sewing)
    + if @beside is some(strip) { finished(strip.width, sewing) } else { 0 }
}

// These three say what a plan has to be. They do their own arithmetic, so that a slip in the
// code's can't hide in them.
spec fn sewn_width(unit: Unit, seam: Int) -> Int {
  unit.size.width - 2 * seam + if unit.beside is some(strip) { strip.width - 2 * seam } else { 0 }
}

// The unit is a rectangle as tall as its row, and none of its strips is too thin to sew.
spec fn is_square_in_row(unit: Unit, height: Int, sewing: Sewing) -> Bool {
  lost = 2 * sewing.seam
  is_tall_enough = match unit.below {
    some(strip) => unit.size.height - lost + strip.height - lost == height
      and strip.width == unit.size.width
      and strip.height - lost >= sewing.narrowest_strip
    none => unit.size.height - lost == height
  }

  is_tall_enough
    and if unit.beside is some(strip) {
      strip.height - lost == height and strip.width - lost >= sewing.narrowest_strip
    }
}

// The unit has the block that the layout puts there, at its whole size.
spec fn is_untrimmed(unit: Unit, quilt: Quilt, spot: Spot) -> Bool {
  unit.placed == quilt.layout.placed.get(spot)
    and if unit.placed is some(placed) {
      outline = quilt.block(placed.block).outline
      is_on_side = placed.turn is :right | :left
      unit.size.width == (if is_on_side { outline.height } else { outline.width })
        and unit.size.height == (if is_on_side { outline.width } else { outline.height })
    }
}

pub fn plan(quilt: Quilt) -> Plan {
  claim result.rows.size == quilt.layout.rows and result.sewing == quilt.sewing
  claim every row in result.rows { row.units.size == quilt.layout.columns }

  // With seams deducted and fillers added, all rows match to the eighth of an inch.
  claim every row in result.rows {
    row.units.sum(unit => sewn_width(unit, quilt.sewing.seam)) == result.width
  }

  claim every row in result.rows {
    every unit in row.units { is_square_in_row(unit, row.height, quilt.sewing) }
  }

  // No block is ever trimmed.
  claim every r, row in result.rows {
    every c, unit in row.units { is_untrimmed(unit, quilt, Spot { row: r, column: c }) }
  }

  sewing = quilt.sewing
  usual = usual_side(quilt)
  short_rows = List.filled_by(quilt.layout.rows, row => level_row(quilt, row, usual))
  width = common_width(short_rows, sewing)
  rows = short_rows.map(row => lengthened(row, width - row.length(sewing), sewing))
  Plan { rows, width, sewing }
}

// A plain patch can be cut wider by as little as an eighth, so only the rows that have none need
// room for a strip.
fn common_width(rows: [Row], sewing: Sewing) -> Int {
  full = rows.filter(row => not row.has_patch()).map(row => row.length(sewing))
  longest = rows.map(row => row.length(sewing)).max() else panic("there are no rows")
  fillers.common_length(full, sewing.narrowest_strip, at_least: longest)
}

fn Row.has_patch(self) -> Bool { @units.any(unit => unit.placed is none) }

pub fn Row.length(self, sewing: Sewing) -> Int {
  claim result == @units.sum(unit => sewn_width(unit, sewing.seam))

  var total = 0
  for unit in @units { total += unit.finished_width(sewing) }
  total
}

// How much longer the strips between its blocks make a row.
pub fn Row.added_length(self, sewing: Sewing) -> Int {
  @units.filter_map(unit => unit.beside).sum(strip => finished(strip.width, sewing))
}

// The middle one of all the blocks' sides, which is what an empty spot starts from.
fn usual_side(quilt: Quilt) -> Int {
  var sides = List<Int>()
  for _, block in quilt.blocks {
    sides.extend([Int(block.outline.width), block.outline.height])
  }

  sides.sort()
  sides.get(sides.size / 2) else 100
}

// Makes all that's in a row the same height.
fn level_row(quilt: Quilt, row: Int, usual: Int) -> Row {
  claim result.units.size == quilt.layout.columns
  claim every unit in result.units { unit.placed is not none or unit.below is none }
  claim every column, unit in result.units {
    is_untrimmed(unit, quilt, Spot { row, column })
      and is_square_in_row(unit, result.height, quilt.sewing)
      and unit.beside is none
  }

  sewing = quilt.sewing
  units =
    List.filled_by(quilt.layout.columns, column => bare_unit(quilt, Spot { row, column }, usual))
  heights =
    units.filter(unit => unit.placed is not none).map(unit => finished(unit.size.height, sewing))
  height = if heights.is_empty() {
    finished(usual, sewing)
  } else {
    fillers.common_length(heights, sewing.narrowest_strip)
  }

  Row { units: units.map(unit => heightened(unit, height, sewing)), height }
}

fn bare_unit(quilt: Quilt, spot: Spot, usual: Int) -> Unit {
  placed = quilt.layout.placed.get(spot)
    else return Unit { placed: none, size: Cut { width: usual, height: usual } }
  outline = quilt.block(placed.block).outline.turned(placed.turn)
  Unit { placed, size: Cut { width: outline.width, height: outline.height } }
}

fn heightened(unit: Unit, height: Int, sewing: Sewing) -> Unit {
  if unit.placed is none {
    return Unit { ..unit, size: Cut { ..unit.size, height: with_seams(height, sewing) } }
  }

  shortfall = height - finished(unit.size.height, sewing)
  if shortfall == 0 { return unit }
  Unit { ..unit, below: Cut { width: unit.size.width, height: with_seams(shortfall, sewing) } }
}

// A row that has plain patches needs no strips, since those can be cut wider.
fn lengthened(row: Row, shortfall: Size, sewing: Sewing) -> Row {
  proved require row.units.size >= 2
  proved require shortfall == 0 or shortfall >= sewing.narrowest_strip or row.has_patch()
  proved require every unit in row.units { unit.placed is not none or unit.below is none }
  proved require every unit in row.units {
    is_square_in_row(unit, row.height, sewing) and unit.beside is none
  }

  claim result.height == row.height and result.units.size == row.units.size
  claim result.units.sum(unit => sewn_width(unit, sewing.seam))
    == row.units.sum(unit => sewn_width(unit, sewing.seam)) + shortfall
  claim every c, unit in result.units {
    is_square_in_row(unit, row.height, sewing)
      and unit.placed == row.units[c].placed
      and (unit.placed is none or unit.size == row.units[c].size)
  }

  columns = row.units.size
  plain = List.filled_by(columns, c => c).filter(c => row.units[c].placed is none)
  shares = if plain.is_empty() {
    fillers.between_blocks(shortfall, columns)
  } else {
    fillers.deal(shortfall, plain, columns)
  }

  var units = List<Unit>()
  for c, unit in row.units {
    invariant units.size == c
    invariant units.sum(done => sewn_width(done, sewing.seam))
      == row.units[..c].sum(done => sewn_width(done, sewing.seam)) + shares[..c].sum()

    units.push(widened(unit, shares[c], row.height, sewing))
  }

  Row { units, height: row.height }
}

fn widened(unit: Unit, share: Int, height: Int, sewing: Sewing) -> Unit {
  if share == 0 { return unit }
  if unit.placed is none {
    return Unit { ..unit, size: Cut { ..unit.size, width: unit.size.width + share } }
  }

  Unit {
    ..unit,
    beside: Cut { width: with_seams(share, sewing), height: with_seams(height, sewing) },
  }
}
