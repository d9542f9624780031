// The strips that are sewn round a rectangle, at the sizes that they're cut.
import ./block { Side }
import ./margins { Margins }
import ./plan/pieces { Cut, with_seams }
import ./quilt { Sewing }

// `length` runs along the edge that the strip is sewn to.
pub data Strip { side: Side, width: Int, length: Int }

// The left and the right strip, or the top and the bottom one.
pub data Pair { first: Strip, second: Strip }

// The pairs are in sewing order, and `measure` is what they bring the rectangle to.
pub data Surround { pairs: List<Pair>, measure: Cut }

// The size once a pair is sewn on, or none if its strips don't fit two opposite edges.
spec fn with_pair(size: (Int, Int)?, pair: Pair, seam: Int) -> (Int, Int)? {
  (width, height) = size else return none
  gain = pair.first.width + pair.second.width - 4 * seam
  (sides, lengths) = ((pair.first.side, pair.second.side), (pair.first.length, pair.second.length))
  if sides is (:left, :right) and lengths == (height, height) { return (width + gain, height) }
  if sides is (:top, :bottom) and lengths == (width, width) { return (width, height + gain) }
  none
}

// Whether sewing the pairs on in order brings this size to exactly the measure.
pub spec fn sews_true(start: (Int, Int), order: Surround, seam: Int) -> Bool {
  sewn = match order.pairs {
    [] => some(start)
    [only] => with_pair(start, only, seam)
    [first, second] => with_pair(with_pair(start, first, seam), second, seam)
    else => none
  }

  sewn == some((order.measure.width, order.measure.height))
}

// The sides go on first, so the top and the bottom run past them.
pub fn surround(inner: Cut, margins: Margins, sewing: Sewing) -> Surround {
  claim result.measure.width == margins.left + inner.width + margins.right
  claim result.measure.height == margins.top + inner.height + margins.bottom
  claim sews_true((inner.width, inner.height), result, sewing.seam)
  claim every pair in result.pairs {
    shown = (pair.first.width - 2 * sewing.seam, pair.second.width - 2 * sewing.seam)
    shown
      == if pair.first.side == :left {
        (margins.left, margins.right)
      } else {
        (margins.top, margins.bottom)
      }
  }

  measure = Cut { width: inner.width + margins.across(), height: inner.height + margins.down() }
  var pairs = List<Pair>()
  if margins.across() != 0 {
    pairs.push(Pair {
      first: Strip { side: :left, width: with_seams(margins.left, sewing), length: inner.height },
      second: Strip {
        side: :right,
        width: with_seams(margins.right, sewing),
        length: inner.height,
      },
    })
  }

  if margins.down() != 0 {
    pairs.push(Pair {
      first: Strip { side: :top, width: with_seams(margins.top, sewing), length: measure.width },
      second: Strip {
        side: :bottom,
        width: with_seams(margins.bottom, sewing),
        length: measure.width,
      },
    })
  }

  Surround { pairs, measure }
}

pub fn Surround.strips(self) -> List<Strip> { @pairs.flat_map(pair => [pair.first, pair.second]) }

// Its size as it lies in the quilt.
pub fn Strip.cut(self) -> Cut {
  if @side is :left | :right { return Cut { width: @width, height: @length } }
  Cut { width: @length, height: @width }
}
