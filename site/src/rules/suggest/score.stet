// How good a layout is.
import ../flags
import ../plan/plan { Plan, plan }
import ../quilt { Quilt }
import ../tiles

// Lower is better, and each field only breaks a tie in the one before it.
pub data Score { misses_size: Bool = false, flags: Int, strips: Int, filler_area: Int }
pub Score is Ordered

// `gap` is how far the blocks are from a size that the border could finish, in eighths. It steers
// the search, but isn't in the score, since a near miss is no better than a far one.
internal data Trial { score: Score, gap: Int }

pub fn score(quilt: Quilt) -> Score {
  claim result.misses_size == (plan(quilt).missed is not none)

  trial(quilt).score
}

internal fn trial(quilt: Quilt) -> Trial {
  top = plan(quilt)
  laid = tiles.tiles(top)
  var strips = 0, filler_area = 0
  for tile in laid {
    for area in tile.strips() {
      strips += 1
      filler_area += area.width * area.height
    }
  }

  flagged = flags.flags(quilt, tiles.meetings(laid)).size
  Trial {
    score: Score { misses_size: top.missed is not none, flags: flagged, strips, filler_area },
    gap: gap(top),
  }
}

internal fn gap(top: Plan) -> Int {
  goal = top.missed else return 0
  spares = [goal.width - top.width, goal.height - top.height()]
  spares.sum(spare => min(spare.abs(), max(0, 2 * top.sewing.narrowest_strip - spare)))
}
