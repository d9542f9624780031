// Works out every piece of the quilt top, at the size that it's cut.
import ../block { Outline, standard_side }
import ../border { Goal, can_border }
import ../fillers
import ../inches
import ../layout { Spot }
import ../margins { Margins, is_centered }
import ../quilt { Quilt, Sewing }
import ../surround { Surround, sews_true, surround }
import ./pieces { Cut, EvenRows, Row, Unit, bare_unit, finished, with_seams }
import ./promises {
  bare_length, could_gain, fills, follows_layout, has_even_patches, has_least_height,
  has_no_needless_filler, is_longest, is_middle, is_rectangle, is_square_in_row, is_untrimmed,
  lengths_along, sewn_width,
}

// Its width and height are those of the joined rows, without the border.
pub type Plan {
  pub readonly rows: List<Row>,
  pub readonly width: Int,
  pub readonly sewing: Sewing,
  pub readonly border: Margins,
  // The size that's asked for, if it can't be reached.
  pub readonly missed: Goal?,
}
  // With seams deducted and fillers added, all rows match to the eighth of an inch.
  claim every row in @rows {
    row.units.sum(unit => sewn_width(unit, @sewing.seam)) == @width
  }
  claim every row in @rows {
    every unit in row.units { is_square_in_row(unit, row.height, @sewing) }
  }
  // The border's strips come in pairs, and none is too thin to sew.
  claim is_centered(@border)
  claim @border.left + @border.right == 0 or @border.left >= @sewing.narrowest_strip
  claim @border.top + @border.bottom == 0 or @border.top >= @sewing.narrowest_strip
  // A plain patch is cut to fit, so it's never pieced.
  claim every row in @rows {
    every unit in row.units {
      unit.placed is not none or (unit.below is none and unit.frame is none)
    }
  }

pub fn Plan.height(self) -> Int { @rows.sum(row => row.height) }

// The quilt's finished size, with its border.
pub fn Plan.whole_width(self) -> Int { @width + @border.across() }
pub fn Plan.whole_height(self) -> Int { @height() + @border.down() }

pub fn Plan.bordering(self) -> Surround {
  // Its strips bring the joined rows to exactly the finished size, with a seam allowance all round.
  spec lost = 2 * @sewing.seam
  claim sews_true((@width + lost, @rows.sum(row => row.height) + lost), result, @sewing.seam)
  claim result.measure.width == @whole_width() + lost
    and result.measure.height == @whole_height() + lost

  joined = Cut { width: with_seams(@width, @sewing), height: with_seams(@height(), @sewing) }
  surround(joined, @border, @sewing)
}

pub fn Plan.size_warning(self) -> Text? {
  goal = try @missed
  (made, asked) = (inches.show_size(@width, @height()), inches.show_size(goal.width, goal.height))
  "The blocks make {made}, so a border can't bring the quilt to {asked}."
}

pub fn plan(quilt: Quilt) -> Plan {
  claim result.sewing == quilt.sewing

  // No block is ever trimmed.
  claim follows_layout(result.rows, quilt)
  claim if quilt.frames == 0 {
    has_no_needless_filler(result.rows, result.width, usual_block(quilt), quilt.sewing)
  }

  claim if quilt.frames > 0 {
    every row in result.rows {
      every unit in row.units {
        fills(unit, framed_size(quilt), max(quilt.frames, quilt.sewing.narrowest_strip))
      }
    }
  }

  // With frames, every spot is as wide as every other, so no seam misses the one in the next row.
  claim if quilt.frames > 0 {
    every row in result.rows {
      every unit in row.units {
        sewn_width(unit, quilt.sewing.seam)
          == sewn_width(result.rows[0].units[0], quilt.sewing.seam)
      }
    }
  }

  // The quilt is the size that's asked for, unless no border could make it so. Then it has none.
  spec rows_height = result.rows.sum(row => row.height)
  spec narrowest = quilt.sewing.narrowest_strip
  claim match quilt.border?.fit {
    none => result.missed is none and result.border == Margins {}
    some(:even(all)) => result.missed is none
      and result.border == Margins { left: all, right: all, top: all, bottom: all }
    some(:to_size(goal)) => if can_border(result.width, goal.width, narrowest)
        and can_border(rows_height, goal.height, narrowest) {
      result.missed is none
        and result.whole_width() == goal.width
        and result.whole_height() == goal.height
    } else {
      result.missed == goal and result.border == Margins {}
    }
  }

  sewing = quilt.sewing
  EvenRows { rows, width } = if quilt.has_frames() {
    framed_rows(quilt)
  } else {
    evened_rows(quilt)
  }

  fitted = match quilt.border {
    some(it) => it.fit.margins(width, rows.sum(row => row.height), sewing.narrowest_strip)
    none => some(Margins {})
  }

  missed = if fitted is none { quilt.goal() } else { none }
  Plan { rows, width, sewing, border: fitted else Margins {}, missed }
}

// Once a block is placed, what's in the basket never changes a measurement.
pub proof fn basket_changes_nothing(quilt: Quilt, other: Quilt) {
  require identical(other.layout, quilt.layout) and not quilt.layout.placed.is_empty()
  require (other.sewing, other.frames, other.border) == (quilt.sewing, quilt.frames, quilt.border)
  require every _, it in quilt.layout.placed { other.block(it.block) == quilt.block(it.block) }
  claim if plan(quilt) returns top and plan(other) returns other_top { other_top == top }

  prove identical(placed_outlines(other), placed_outlines(quilt))

  usual = usual_block(quilt)
  prove usual_block(other) == usual
  size = framed_size(quilt)
  prove framed_size(other) == size
  prove every spot: Spot {
    bare_unit(other, spot, usual) == bare_unit(quilt, spot, usual)
  }

  prove every spot: Spot { bare_unit(other, spot, size) == bare_unit(quilt, spot, size) }
  prove every row in 0..quilt.layout.rows {
    identical(level_row(other, row, usual), level_row(quilt, row, usual))
  }

  if quilt.frames > 0 {
    (a, b) = (framed_rows(other), framed_rows(quilt))
    prove every r in 0..quilt.layout.rows {
      every c in 0..quilt.layout.columns { a.rows[r].units[c] == b.rows[r].units[c] }
    }

    prove every r in 0..quilt.layout.rows { identical(a.rows[r], b.rows[r]) }
    prove identical(a, b)
  } else {
    (a, b) = (evened_rows(other), evened_rows(quilt))
    prove a.width == b.width
    prove every r in 0..quilt.layout.rows { identical(a.rows[r], b.rows[r]) }
    prove identical(a, b)
  }
}

fn framed_rows(quilt: Quilt) -> EvenRows {
  claim follows_layout(result.rows, quilt)
  claim every row in result.rows { is_rectangle(row, result.width, quilt.sewing) }
  claim every row in result.rows {
    every unit in row.units {
      fills(unit, framed_size(quilt), max(quilt.frames, quilt.sewing.narrowest_strip))
    }
  }

  size = framed_size(quilt)
  rows = List.filled_by(quilt.layout.rows, row => framed_row(quilt, row, size))
  EvenRows { rows, width: quilt.layout.columns * finished(size.width, quilt.sewing) }
}

// What every framed block and plain patch measures.
fn framed_size(quilt: Quilt) -> Cut {
  spec both = 2 * max(quilt.frames, quilt.sewing.narrowest_strip)
  claim if quilt.layout.placed.is_empty() {
    result.width == usual_block(quilt).width + both
      and result.height == usual_block(quilt).height + both
  } else {
    is_longest(result.width - both, :top, quilt) and is_longest(result.height - both, :left, quilt)
  }

  frames = 2 * max(Int(quilt.frames), quilt.sewing.narrowest_strip)
  outlines = placed_outlines(quilt)
  widest = outlines.map(outline => Int(outline.width)).max() else usual_block(quilt).width
  tallest = outlines.map(outline => Int(outline.height)).max() else usual_block(quilt).height
  Cut { width: widest + frames, height: tallest + frames }
}

fn framed_row(quilt: Quilt, row: Int, size: Cut) -> Row {
  claim result.units.sum(unit => sewn_width(unit, quilt.sewing.seam))
    == quilt.layout.columns * (size.width - 2 * quilt.sewing.seam)

  units =
    List.filled_by(quilt.layout.columns, column => framed_unit(quilt, Spot { row, column }, size))
  Row { units, height: finished(size.height, quilt.sewing) }
}

fn framed_unit(quilt: Quilt, spot: Spot, size: Cut) -> Unit {
  unit = bare_unit(quilt, spot, size)
  if unit.placed is none { return unit }
  Unit {
    ..unit,
    frame: Margins.sharing(size.width - unit.size.width, size.height - unit.size.height),
  }
}

fn evened_rows(quilt: Quilt) -> EvenRows {
  claim follows_layout(result.rows, quilt)
  claim every row in result.rows { is_rectangle(row, result.width, quilt.sewing) }
  claim has_no_needless_filler(result.rows, result.width, usual_block(quilt), quilt.sewing)

  sewing = quilt.sewing
  usual = usual_block(quilt)
  short_rows = List.filled_by(quilt.layout.rows, row => level_row(quilt, row, usual))
  lengths = short_rows.map(row => row.length(sewing))
  width = common_width(short_rows, lengths, sewing)
  rows = List.filled_by(
    short_rows.size,
    r => lengthened(short_rows[r], width - lengths[r], usual, sewing),
  )
  EvenRows { rows, width }
}

// A plain patch can be cut wider by as little as an eighth, so only the rows that have none need
// room for a strip.
fn common_width(rows: [Row], lengths: [Int], sewing: Sewing) -> Int {
  proved require lengths.size == rows.size
  claim every r, row in rows { could_gain(row, result - lengths[r], sewing) }
  claim any length in lengths { result <= length + sewing.narrowest_strip }
  claim every shorter: Int {
    shorter >= result or any r, row in rows { not could_gain(row, shorter - lengths[r], sewing) }
  }

  var full = List<Int>()
  for r, row in rows {
    invariant every done in 0..r { rows[done].has_patch() or full.has(lengths[done]) }
    invariant every length in full {
      any done in 0..r { not rows[done].has_patch() and lengths[done] == length }
    }

    if not row.has_patch() { full.push(lengths[r]) }
  }

  longest = lengths.max() else panic("there are no rows")
  fillers.common_length(full, sewing.narrowest_strip, at_least: longest)
}

// What an empty spot starts from. It has the middle one of the placed blocks' widths, and of their
// heights, as they lie. An empty wall goes by the basket's blocks, upright.
fn usual_block(quilt: Quilt) -> Cut {
  spec twelve_and_a_half_inches = 100
  claim if quilt.blocks.is_empty() {
    result == Cut { width: twelve_and_a_half_inches, height: twelve_and_a_half_inches }
  } else {
    is_middle(result.width, lengths_along(:top, quilt))
      and is_middle(result.height, lengths_along(:left, quilt))
  }

  if quilt.blocks.is_empty() { return Cut { width: standard_side, height: standard_side } }
  outlines = if quilt.layout.placed.is_empty() {
    quilt.blocks.values().map(block => block.outline)
  } else {
    placed_outlines(quilt)
  }

  Cut {
    width: middle(outlines.map(outline => Int(outline.width))),
    height: middle(outlines.map(outline => Int(outline.height))),
  }
}

fn middle(lengths: [Int]) -> Int {
  require not lengths.is_empty()
  claim is_middle(result, lengths)

  lengths.sorted()[lengths.size / 2]
}

fn placed_outlines(quilt: Quilt) -> List<Outline> {
  quilt.layout.placed.values().map(placed => quilt.outline_of(placed))
}

// Makes all that's in a row the same height.
fn level_row(quilt: Quilt, row: Int, usual: Cut) -> Row {
  claim result.units.size == quilt.layout.columns
  claim has_least_height(result, usual, quilt.sewing)
  claim every unit in result.units {
    unit.placed is not none or (unit.below is none and unit.size.width == usual.width)
  }

  claim every column, unit in result.units {
    is_untrimmed(unit, quilt, Spot { row, column })
      and is_square_in_row(unit, result.height, quilt.sewing)
      and unit.beside is none
      and unit.frame is none
  }

  sewing = quilt.sewing
  units =
    List.filled_by(quilt.layout.columns, column => bare_unit(quilt, Spot { row, column }, usual))
  heights =
    units.filter(unit => unit.placed is not none).map(unit => finished(unit.size.height, sewing))
  height = if heights.is_empty() {
    finished(usual.height, sewing)
  } else {
    fillers.common_length(heights, sewing.narrowest_strip)
  }

  Row { units: units.map(unit => heightened(unit, height, sewing)), height }
}

fn heightened(unit: Unit, height: Int, sewing: Sewing) -> Unit {
  if unit.placed is none {
    return Unit { ..unit, size: Cut { ..unit.size, height: with_seams(height, sewing) } }
  }

  shortfall = height - finished(unit.size.height, sewing)
  if shortfall == 0 { return unit }
  Unit { ..unit, below: Cut { width: unit.size.width, height: with_seams(shortfall, sewing) } }
}

// A row that has plain patches needs no strips, since those can be cut wider. Each of them comes
// in at the `usual` width.
fn lengthened(row: Row, shortfall: Size, usual: Cut, sewing: Sewing) -> Row {
  proved require row.units.size >= 2
  proved require could_gain(row, shortfall, sewing)
  proved require every unit in row.units {
    unit.placed is not none or (unit.below is none and unit.size.width == usual.width)
  }

  proved require every unit in row.units {
    is_square_in_row(unit, row.height, sewing) and unit.beside is none and unit.frame is none
  }

  claim has_even_patches(result, usual)
  claim if has_least_height(row, usual, sewing) { has_least_height(result, usual, sewing) }
  claim bare_length(result, usual, sewing.seam)
    == row.units.sum(unit => sewn_width(unit, sewing.seam))
  claim result.height == row.height and result.units.size == row.units.size
  claim result.units.sum(unit => sewn_width(unit, sewing.seam))
    == row.units.sum(unit => sewn_width(unit, sewing.seam)) + shortfall
  claim every c, unit in result.units {
    is_square_in_row(unit, row.height, sewing)
      and unit.frame is none
      and unit.placed == row.units[c].placed
      and (unit.placed is none or unit.size == row.units[c].size)
  }

  columns = row.units.size
  plain = List.filled_by(columns, c => c).filter(c => row.units[c].placed is none)
  shares = if plain.is_empty() {
    fillers.between_blocks(shortfall, columns)
  } else {
    fillers.deal(shortfall, plain, columns)
  }

  var units = List<Unit>()
  for c, unit in row.units {
    invariant units.size == c
    invariant units.sum(done => sewn_width(done, sewing.seam))
      == row.units[..c].sum(done => sewn_width(done, sewing.seam)) + shares[..c].sum()

    units.push(widened(unit, shares[c], row.height, sewing))
  }

  Row { units, height: row.height }
}

fn widened(unit: Unit, share: Int, height: Int, sewing: Sewing) -> Unit {
  if share == 0 { return unit }
  if unit.placed is none {
    return Unit { ..unit, size: Cut { ..unit.size, width: unit.size.width + share } }
  }

  Unit {
    ..unit,
    beside: Cut { width: with_seams(share, sewing), height: with_seams(height, sewing) },
  }
}
