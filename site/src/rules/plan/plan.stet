// Works out every piece of the quilt top, at the size that it's cut.
import ../border { Goal, can_border }
import ../inches
import ../margins { Margins, is_centered }
import ../quilt { Quilt, Sewing }
import ../surround { Surround, sews_true, surround }
import ./frames { framed_rows, framed_size, frames_ignore_basket }
import ./pieces { Cut, EvenRows, Row, with_seams }
import ./promises {
  differs_only_in_basket, fills, follows_layout, has_no_needless_filler, is_square_in_row,
  sewn_width,
}
import ./strips { evened_rows, strips_ignore_basket }
import ./usual { usual_block }

// Its width and height are those of the joined rows, without the border.
pub type Plan {
  pub readonly rows: List<Row>,
  pub readonly width: Int,
  pub readonly sewing: Sewing,
  pub readonly border: Margins,
  // The size that's asked for, if it can't be reached.
  pub readonly missed: Goal?,
}
  // With seams deducted and fillers added, all rows match to the eighth of an inch.
  claim every row in @rows {
    row.units.sum(unit => sewn_width(unit, @sewing.seam)) == @width
  }
  claim every row in @rows {
    every unit in row.units { is_square_in_row(unit, row.height, @sewing) }
  }
  // The border's strips come in pairs, and none is too thin to sew.
  claim is_centered(@border)
  claim @border.left + @border.right == 0 or @border.left >= @sewing.narrowest_strip
  claim @border.top + @border.bottom == 0 or @border.top >= @sewing.narrowest_strip
  // A plain patch is cut to fit, so it's never pieced.
  claim every row in @rows {
    every unit in row.units {
      unit.placed is not none or (unit.below is none and unit.frame is none)
    }
  }

pub fn Plan.height(self) -> Int { @rows.sum(row => row.height) }

// The quilt's finished size, with its border.
pub fn Plan.whole_width(self) -> Int { @width + @border.across() }
pub fn Plan.whole_height(self) -> Int { @height() + @border.down() }

pub fn Plan.bordering(self) -> Surround {
  // Its strips bring the joined rows to exactly the finished size, with a seam allowance all round.
  spec lost = 2 * @sewing.seam
  claim sews_true((@width + lost, @rows.sum(row => row.height) + lost), result, @sewing.seam)
  claim result.measure.width == @whole_width() + lost
    and result.measure.height == @whole_height() + lost

  joined = Cut { width: with_seams(@width, @sewing), height: with_seams(@height(), @sewing) }
  surround(joined, @border, @sewing)
}

pub fn Plan.size_warning(self) -> Text? {
  goal = try @missed
  (made, asked) = (inches.show_size(@width, @height()), inches.show_size(goal.width, goal.height))
  "The blocks make {made}, so a border can't bring the quilt to {asked}."
}

pub fn plan(quilt: Quilt) -> Plan {
  claim result.sewing == quilt.sewing

  // No block is ever trimmed.
  claim follows_layout(result.rows, quilt)
  claim if quilt.frames == 0 {
    has_no_needless_filler(result.rows, result.width, usual_block(quilt), quilt.sewing)
  }

  claim if quilt.frames > 0 {
    every row in result.rows {
      every unit in row.units {
        fills(unit, framed_size(quilt), max(quilt.frames, quilt.sewing.narrowest_strip))
      }
    }
  }

  // With frames, every spot is as wide as every other, so no seam misses the one in the next row.
  claim if quilt.frames > 0 {
    every row in result.rows {
      every unit in row.units {
        sewn_width(unit, quilt.sewing.seam)
          == sewn_width(result.rows[0].units[0], quilt.sewing.seam)
      }
    }
  }

  // The quilt is the size that's asked for, unless no border could make it so. Then it has none.
  spec rows_height = result.rows.sum(row => row.height)
  spec narrowest = quilt.sewing.narrowest_strip
  claim match quilt.border?.fit {
    none => result.missed is none and result.border == Margins {}
    some(:even(all)) => result.missed is none
      and result.border == Margins { left: all, right: all, top: all, bottom: all }
    some(:to_size(goal)) => if can_border(result.width, goal.width, narrowest)
        and can_border(rows_height, goal.height, narrowest) {
      result.missed is none
        and result.whole_width() == goal.width
        and result.whole_height() == goal.height
    } else {
      result.missed == goal and result.border == Margins {}
    }
  }

  sewing = quilt.sewing
  EvenRows { rows, width } = if quilt.has_frames() {
    framed_rows(quilt)
  } else {
    evened_rows(quilt)
  }

  fitted = match quilt.border {
    some(it) => it.fit.margins(width, rows.sum(row => row.height), sewing.narrowest_strip)
    none => some(Margins {})
  }

  missed = if fitted is none { quilt.goal() } else { none }
  Plan { rows, width, sewing, border: fitted else Margins {}, missed }
}

// Once a block is placed, what's in the basket never changes a measurement.
pub proof fn basket_changes_nothing(quilt: Quilt, other: Quilt) {
  require differs_only_in_basket(quilt, other) and not quilt.layout.placed.is_empty()
  claim if plan(quilt) returns top and plan(other) returns other_top { other_top == top }

  if quilt.frames > 0 {
    frames_ignore_basket(quilt, other)
  } else {
    strips_ignore_basket(quilt, other)
  }
}
