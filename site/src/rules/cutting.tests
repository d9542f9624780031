import ./border { Fit }
import ./helpers { AnyLayout, AnySize, HalfInches, with_border, with_frames }
import ./plan/plan { plan }
import ./tiles { Area }

fn batch(count: Size, short_side: Int, long_side: Int) -> Batch {
  Batch { short_side, long_side, uses: List.filled(count, Use.spot(Spot { row: 0, column: 0 })) }
}

test "three strips of 12½ inches share a band, and a narrower one uses what's left" {
  expect fabric_length([batch(3, 12, 100)]) == 12
  expect fabric_length([batch(4, 12, 100), batch(2, 8, 100)]) == 24
  expect fabric_length([batch(4, 12, 100), batch(3, 8, 100)]) == 32
}

test "a piece that's longer than the bolt is wide is cut along it" {
  expect fabric_length([batch(2, 100, 400)]) == 400
}

test "a piece doesn't share a band that's too shallow for it, or too full by an eighth" {
  expect fabric_length([batch(1, 100, 200), batch(1, 20, 400)]) == 500
  expect fabric_length([batch(2, 12, 160)]) == 12 and fabric_length([batch(2, 12, 161)]) == 24
  expect fabric_length([batch(1, 12, 320)]) == 12 and fabric_length([batch(1, 12, 321)]) == 321
}

test "yardage is rounded up" {
  expect eighths_of_a_yard([]) == 0
  expect eighths_of_a_yard([batch(1, 20, 100)]) == 1
  expect eighths_of_a_yard([batch(1, 21, 100)]) == 2
}

test "the pieces that are cut, and the blocks, make exactly the finished top" (drawn: AnyLayout) {
  quilt = drawn.quilt()
  top = plan(quilt)
  lost = 2 * quilt.sewing.seam
  to_cut = batches(filler_pieces(top))
  filler = to_cut.sum(it => it.uses.size * (it.short_side - lost) * (it.long_side - lost))
  outlines = quilt.layout.placed.values().map(placed => quilt.block(placed.block).outline)
  expect filler + outlines.sum(it => (it.width - lost) * (it.height - lost))
    == top.width * top.height()
  expect fabric_length(to_cut) * fabric_width
    >= to_cut.sum(it => it.uses.size * it.short_side * it.long_side)
}

test "the fabric that's bought is long enough for every piece, on a quilt of any size" (
  drawn: AnySize,
) {
  to_cut = batches(filler_pieces(plan(drawn.quilt())))
  bought = eighths_of_a_yard(to_cut) * 36
  expect bought * 320 >= to_cut.sum(it => it.uses.size * it.short_side * it.long_side)
  expect to_cut.all(it => it.short_side <= 320)
  expect to_cut.all(it => bought >= if it.long_side > 320 { it.long_side } else { it.short_side })

  // Two pieces that are both over half the bolt's width, whichever way they lie, can't be abreast.
  expect bought >= to_cut.filter(it => it.short_side > 160).sum(it => it.uses.size * it.short_side)
}

// Chalks each piece on the bolt in the list's order, with x across it and y along it. A piece goes
// beside the last one on the first line that has room, or else starts a line below all the others.
fn chalked(to_cut: [Batch]) -> List<Area> {
  var marks = List<Area>()
  for sized in to_cut {
    (long, short) = (sized.long_side, sized.short_side)
    (width, height) = if long <= 320 { (long, short) } else { (short, long) }
    for _ in sized.uses {
      var x = 0, y = marks.map(mark => mark.bottom()).max() else 0
      for first in marks.filter(mark => mark.x == 0 and mark.height >= height) {
        used = marks.filter(mark => mark.y == first.y).sum(mark => mark.width)
        if used + width <= 320 {
          (x, y) = (used, first.y)
          break
        }
      }

      marks.push(Area { x, y, width, height })
    }
  }

  marks
}

fn expect_room_for(to_cut: [Batch]) {
  marks = chalked(to_cut)
  squared_length = eighths_of_a_yard(to_cut) * 36 - 16
  for i, a in marks {
    expect a.right() <= 320 and a.bottom() <= squared_length
    expect marks[..i].all(
      b => a.right() <= b.x or b.right() <= a.x or a.bottom() <= b.y or b.bottom() <= a.y
    )
  }
}

test "every piece can be marked out on the fabric that's bought" (drawn: AnySize) {
  set_time_limit(120s)
  expect_room_for(batches(filler_pieces(plan(drawn.quilt()))))
}

test "frames and a border can be marked out too, on one fabric or two" (
  drawn: AnySize,
  width: HalfInches,
  fit: Fit,
  is_filler: Bool,
) {
  set_time_limit(5m)
  var quilt = with_border(with_frames(drawn.quilt(), width), fit)
  if not is_filler { quilt.choose_border_fabric(2) }
  for list in lists(quilt, plan(quilt)) { expect_room_for(list.batches) }
}

test "a strip is pieced only once it's over 40 inches, with its joins counted" {
  expect piece_lengths(320, 2) == [320] and piece_lengths(321, 2) == [163, 162]
  expect piece_lengths(636, 2) == [320, 320] and piece_lengths(637, 2) == [215, 215, 215]
  expect piece_lengths(636, 4) == [218, 217, 217]
}
