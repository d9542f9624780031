// What a plan has to be. These spec functions do their own arithmetic, so that a slip in the code's
// can't hide in them.
import ../block { Side }
import ../layout { Spot }
import ../margins { Margins, is_centered }
import ../quilt { Quilt, Sewing }
import ./pieces { Cut, Row, Unit }

pub spec fn sewn_width(unit: Unit, seam: Int) -> Int {
  framing = if unit.frame is some(frame) { frame.left + frame.right } else { 0 }
  unit.size.width
    - 2 * seam
    + framing
    + if unit.beside is some(strip) { strip.width - 2 * seam } else { 0 }
}

// The unit is a rectangle as tall as its row, and none of its strips is too thin to sew.
internal spec fn is_square_in_row(unit: Unit, height: Int, sewing: Sewing) -> Bool {
  lost = 2 * sewing.seam
  if unit.frame is some(frame) {
    return unit.below is none
      and unit.beside is none
      and frame.top + unit.size.height - lost + frame.bottom == height
      and shows_at_least(frame, sewing.narrowest_strip)
  }

  is_tall_enough = match unit.below {
    some(strip) => unit.size.height - lost + strip.height - lost == height
      and strip.width == unit.size.width
      and strip.height - lost >= sewing.narrowest_strip
    none => unit.size.height - lost == height
  }

  is_tall_enough
    and if unit.beside is some(strip) {
      strip.height - lost == height and strip.width - lost >= sewing.narrowest_strip
    }
}

spec fn shows_at_least(frame: Margins, least: Int) -> Bool {
  frame.left >= least and frame.right >= least and frame.top >= least and frame.bottom >= least
}

// What a Plan asks of each of its rows.
internal spec fn is_rectangle(row: Row, width: Int, sewing: Sewing) -> Bool {
  row.units.sum(unit => sewn_width(unit, sewing.seam)) == width and every unit in row.units {
    is_square_in_row(unit, row.height, sewing)
      and (unit.placed is not none or (unit.below is none and unit.frame is none))
  }
}

// The unit has the block that the layout puts there, at its whole size.
internal spec fn is_untrimmed(unit: Unit, quilt: Quilt, spot: Spot) -> Bool {
  unit.placed == quilt.layout.placed.get(spot)
    and if unit.placed is some(placed) {
      outline = quilt.block(placed.block).outline
      is_on_side = placed.turn is :right | :left
      unit.size.width == (if is_on_side { outline.height } else { outline.width })
        and unit.size.height == (if is_on_side { outline.width } else { outline.height })
    }
}

// The rows have the layout's blocks, whole and on their spots.
internal spec fn follows_layout(rows: [Row], quilt: Quilt) -> Bool {
  rows.size == quilt.layout.rows and every r, row in rows {
    row.units.size == quilt.layout.columns
      and every c, unit in row.units { is_untrimmed(unit, quilt, Spot { row: r, column: c }) }
  }
}

// The two have the same blocks on the same spots, and are sewn, framed and bordered alike.
internal spec fn differs_only_in_basket(quilt: Quilt, other: Quilt) -> Bool {
  identical(other.layout, quilt.layout)
    and (other.sewing, other.frames, other.border) == (quilt.sewing, quilt.frames, quilt.border)
    and every _, it in quilt.layout.placed { other.block(it.block) == quilt.block(it.block) }
}

// These are for filler strips.

// Whether each of the row's blocks could be brought to this height, with no strip or a whole one.
spec fn could_be_as_tall(row: Row, height: Int, sewing: Sewing) -> Bool {
  every unit in row.units {
    shortfall = height - (unit.size.height - 2 * sewing.seam)
    unit.placed is none or shortfall == 0 or shortfall >= sewing.narrowest_strip
  }
}

// A row is no taller than its blocks need, and one with no blocks is as tall as a usual block.
internal spec fn has_least_height(row: Row, usual: Cut, sewing: Sewing) -> Bool {
  if every unit in row.units { unit.placed is none } {
    return row.height == usual.height - 2 * sewing.seam
  }

  every lower: Int {
    lower >= row.height or not could_be_as_tall(row, lower, sewing)
  }
}

// A row's length before it's given any filler, with a usual block on each empty spot.
internal spec fn bare_length(row: Row, usual: Cut, seam: Int) -> Int {
  row.units.sum(
    unit => (if unit.placed is none { usual.width } else { unit.size.width }) - 2 * seam
  )
}

// Whether the row could be made this much longer, by wider patches, no strip or a whole one.
internal spec fn could_gain(row: Row, gain: Int, sewing: Sewing) -> Bool {
  if any unit in row.units { unit.placed is none } { return gain >= 0 }
  gain == 0 or gain >= sewing.narrowest_strip
}

// A patch is one piece, and no narrower than a usual block. A row's patches share its whole
// shortfall, to within an eighth of each other.
internal spec fn has_even_patches(row: Row, usual: Cut) -> Bool {
  every patch in row.units {
    if patch.placed is none {
      patch.below is none and patch.size.width >= usual.width and every other in row.units {
        other.beside is none
          and (other.placed is not none or other.size.width <= patch.size.width + 1)
      }
    }
  }
}

// No row could be lower, and the rows couldn't all be shorter. However the blocks fall, filler
// makes the quilt at most an inch wider than its longest row.
internal spec fn has_no_needless_filler(
  rows: [Row],
  width: Int,
  usual: Cut,
  sewing: Sewing,
) -> Bool {
  (every row in rows {
    has_least_height(row, usual, sewing) and has_even_patches(row, usual)
  })
    and (every row in rows {
      every unit in row.units { unit.frame is none }
    })
    and (any row in rows { width <= bare_length(row, usual, sewing.seam) + 8 })
    and every shorter: Int {
      shorter >= width or any row in rows {
        not could_gain(row, shorter - bare_length(row, usual, sewing.seam), sewing)
      }
    }
}

// These are for frames.

// The unit is cut to this size as one plain patch, or comes to it as a block in the middle of a
// frame.
internal spec fn fills(unit: Unit, size: Cut, least: Int) -> Bool {
  unit.below is none and unit.beside is none and match unit.frame {
    none => unit.placed is none and unit.size == size
    some(frame) => unit.placed is not none
      and is_centered(frame)
      and shows_at_least(frame, least)
      and frame.left + unit.size.width + frame.right == size.width
      and frame.top + unit.size.height + frame.bottom == size.height
  }
}

// Whether this is the most that any placed block measures along that side, as it's turned.
internal spec fn is_longest(length: Int, side: Side, quilt: Quilt) -> Bool {
  (every _, it in quilt.layout.placed {
    quilt.block(it.block).outline.turned(it.turn).length_of(side) <= length
  })
    and any _, it in quilt.layout.placed {
      quilt.block(it.block).outline.turned(it.turn).length_of(side) == length
    }
}

// These are for the usual block.

// What each placed block measures along that side, as it's turned, or each block if none is placed.
internal spec fn lengths_along(side: Side, quilt: Quilt) -> [Int] {
  if quilt.layout.placed.is_empty() {
    return quilt.blocks.values().map(block => Int(block.outline.length_of(side)))
  }

  quilt.layout.placed.values()
    .map(it => Int(quilt.block(it.block).outline.turned(it.turn).length_of(side)))
}

// At most half of the lengths are shorter, and under half are longer. So of two middle ones, it's
// the larger.
internal spec fn is_middle(length: Int, lengths: [Int]) -> Bool {
  lengths.has(length)
    and 2 * lengths.count(other => other < length) <= lengths.size
    and 2 * lengths.count(other => other > length) < lengths.size
}
