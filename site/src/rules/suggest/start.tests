import ../block { Block }
import ../helpers {
  AnyLayout, FewLines, HalfInches, block_by, brought_to, circle, framed_quilt, quilt_of,
  tall_blocks, with_frames, with_spare,
}
import ./score { score }
import ./searching { Offer, searched, suggested }

test "no maker gets another spot while one who has fewer is kept waiting" (drawn: AnyLayout) {
  before = drawn.quilt()
  after = suggested(before, steps: 0)
  for added in before.basket() {
    if after.layout.spot_of(added.id) is none { continue }
    for waiting in after.basket() {
      expect after.spots_of(added.maker).size <= after.spots_of(waiting.maker).size + 1
    }
  }
}

test "an empty wall is filled from the basket, even though that brings flags" {
  var quilt = quilt_of(2, 2, List.filled(5, block_by("Ruth")))
  quilt.clear_unpinned()
  after = suggested(quilt)
  expect after.layout.is_full() and after.basket().size == 1

  // Four seams are each flagged for their fabric and for their maker, who has no inside spot.
  expect (score(quilt).flags, score(after).flags) == (0, 9)
}

test "a gap before a pinned block is filled, and the pin stays" {
  var quilt = quilt_of(2, 2, List.filled(4, block_by("Ruth")))
  quilt.toggle_pin(Spot { row: 1, column: 1 })
  quilt.clear_unpinned()
  after = suggested(quilt)
  expect after.layout.is_full() and after.layout.spot_of(4) == Spot { row: 1, column: 1 }
}

test "empty spots go first to makers who aren't on the quilt yet" {
  var quilt = quilt_of(
    2,
    2,
    ["Ruth", "Ruth", "Ruth", "Ruth", "June", "June", "Pearl"].map(maker => block_by(maker)),
  )
  quilt.take_off(3)
  quilt.take_off(4)
  expect suggested(quilt).basket().map(block => block.id) == [3, 4, 6]
}

test "every block is turned if the size needs it, however many flags that leaves" {
  set_time_limit(120s)
  quilt = each(
    brought_to(tall_blocks(5, 6), 84 * 8, 60 * 8),
    brought_to(with_frames(tall_blocks(5, 6), 2), 100 * 8, 72 * 8),
  )
  after = score(suggested(quilt))
  expect score(quilt).misses_size and not after.misses_size and after.flags == 25
}

test "of two blocks with as good a claim to a spot, the smaller is taken if the size needs it" {
  var quilt = framed_quilt()
  quilt.update_block(Block { ..block_by("Dot", width: 160, height: 160), id: 4 })
  quilt.take_off(4)
  quilt.add_block(block_by("Eva"))
  expect suggested(quilt).basket().map(block => block.id) == [5]
  expect searched(brought_to(quilt, 240, 240)).best.basket().map(block => block.id) == [4]
}

test "with frames, the size is reached even if every maker's first block is too long for it" (
  rows: FewLines,
  columns: FewLines,
  offer: Offer,
  frames: HalfInches,
) {
  set_time_limit(5m)
  fitting = List.filled_by(rows * columns, i => Block {
    ..block_by("Maker {i}", width: offer.width, height: offer.height),
    keeps_upright: offer.keeps_upright,
  })

  too_long =
    fitting.map(it => Block { ..it, outline: Outline { ..it.outline, width: 88, height: 105 } })
  var quilt = with_frames(quilt_of(rows, columns, too_long + fitting), frames)
  quilt.clear_unpinned()
  quilt.choose_border(
    with_spare(with_frames(quilt_of(rows, columns, fitting), frames), 0, 0).border?.fit
  )
  expect not score(searched(quilt, steps: 0).best).misses_size
}

test "a size that the blocks have to make exactly gets those that do, and not the smallest" {
  // Only the 12½" blocks make just 24" × 24". The others are too large, or leave too thin a border.
  blocks = [104, 99, 100].flat_map(
    side => circle[..4].map(maker => block_by(maker, width: side, height: side))
  )
  var quilt = brought_to(quilt_of(2, 2, blocks), 24 * 8, 24 * 8)
  quilt.clear_unpinned()
  expect not score(searched(quilt, steps: 0).best).misses_size
}

test "a maker's first block comes in if it keeps the size, though a later one is smaller" {
  var quilt = brought_to(framed_quilt(), 240, 248)
  quilt.take_off(4)
  quilt.add_block(block_by("Dot", width: 96, height: 96))
  expect suggested(quilt).basket().map(block => block.id) == [5]
}
