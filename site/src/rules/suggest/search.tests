import ../block { Block }
import ../helpers {
  AnyLayout, AnySize, HalfInches, Spare, block_by, brought_to, quilt_of, tall_blocks, uneven_solids,
  with_frames, with_marks, with_spare,
}
import ../quilt { Rules }
import ./searching { marked, suggested }

test "a suggestion keeps every pin and every placed block, and fills what it can" (
  drawn: AnyLayout,
  seed: u16,
) {
  before = drawn.quilt()
  after = suggested(before, steps: 30, seed: seed)
  for spot, placed in before.layout.placed {
    expect after.layout.spot_of(placed.block) is not none
    if placed.is_pinned { expect after.layout.placed.get(spot) == placed }
  }

  room = before.layout.rows * before.layout.columns
  expect after.layout.placed.size == min(room, before.blocks.size)

  // Blocks from the basket can bring flags with them, but moving blocks about never does harm.
  expect score(after) <= score(filled(before))
  if after.layout.placed.size == before.layout.placed.size { expect score(after) <= score(before) }
}

test "a suggestion turns and sorts the blocks until nothing is flagged or needs filler" {
  // Every block has one red edge, and they'd all fit with the short ones in one row.
  quilt = quilt_of(2, 2, [
    block_by("Ruth", edges: [3, 2, 4, 5]),
    block_by("June", height: 92, edges: [3, 5, 4, 2]),
    block_by("Pearl", width: 92, edges: [4, 2, 3, 5]),
    block_by("Ida", edges: [4, 5, 3, 2]),
  ])
  expect score(quilt).flags > 4

  // With no inside spots, all four makers stay flagged.
  expect score(suggested(quilt)) == Score { flags: 4, strips: 0, filler_area: 0 }
}

test "a quilt that's all pinned is left as it is" {
  var quilt = quilt_of(2, 2, List.filled(4, block_by("Ruth")))
  for spot in quilt.layout.spots() { quilt.toggle_pin(spot) }
  expect suggested(quilt) == quilt
}

test "only the turns that help are kept" {
  var quilt =
    quilt_of(2, 2, [block_by("Ruth", edges: [3, 2, 4, 5]), block_by("June", edges: [3, 5, 4, 2])])
  for spot in quilt.layout.spots() { quilt.turn(spot, :right) }
  after = suggested(quilt, steps: 0)

  // With both upright, their red edges would meet.
  expect (after.layout.turn_of(1), after.layout.turn_of(2)) == (:upright, :right)
}

test "a quilt of any size gets a suggestion that's no worse" (drawn: AnySize) {
  set_time_limit(120s)
  quilt = drawn.quilt()
  expect score(suggested(quilt, steps: 3)) <= score(quilt)
}

test "a suggestion counts a match across a strip of the same fabric, and parts it" {
  quilt = uneven_solids([2, 1, 3, 1], height: 92)
  expect (score(quilt).flags, score(suggested(quilt)).flags) == (1, 0)
}

test "the search is drawn to a size that no turn will reach" {
  set_time_limit(120s)

  // The four large blocks have to share a row, though they're all by Ruth.
  blocks = List.filled_by(16, i => if i % 5 == 0 {
    block_by("Ruth", width: 116, height: 116)
  } else {
    block_by("Maker {i}")
  })

  var quilt = brought_to(quilt_of(4, 4, blocks), 60 * 8, 50 * 8)
  quilt.rules = Rules { fabrics_apart: false, makers_inside: false }
  after = score(suggested(quilt, steps: 2000, seed: each(0..5)))
  expect not after.misses_size and after.flags == 3
}

test "a size that's out of reach doesn't keep the flags from being cleared" {
  quilt = each(tall_blocks(2, 2), with_frames(tall_blocks(2, 2), 2))
  after = score(suggested(brought_to(quilt, 96, 96)))
  expect after.misses_size and after.flags == 0
}

test "with frames and a size, a suggestion keeps every pin and is no worse" (
  drawn: AnyLayout,
  width: HalfInches,
  across: Spare,
  down: Spare,
) {
  set_time_limit(5m)
  before = with_spare(with_frames(filled(drawn.quilt()), width), across, down)
  after = suggested(before, steps: 10)
  expect score(after) <= score(before)
  expect before.layout.placed.all(
    (spot, it) => not it.is_pinned or after.layout.placed.get(spot) == it
  )
}

test "a suggestion leaves each marked block upright, or as its pin holds it" (
  drawn: AnyLayout,
  marks: List<Bool>,
  spare: (Spare, Spare)?,
  seed: u16,
) {
  set_time_limit(5m)
  var before = marked(drawn.quilt(), marks)
  if spare is some((across, down)) { before = with_spare(before, across, down) }
  for spot, placed in suggested(before, steps: 10, seed: seed).layout.placed {
    if before.layout.is_pinned(spot) {
      expect before.layout.placed.get(spot) == placed
    } else if before.block(placed.block).keeps_upright {
      expect placed.turn == :upright
    }
  }
}

test "a marked block isn't laid on its side to reach the size" {
  after = suggested(with_marks(brought_to(tall_blocks(2, 2), 28 * 8, 24 * 8), [1]))
  expect after.layout.turn_of(1) == :upright and score(after).misses_size
}

test "the size is still reached by turning the others, if the marked blocks allow it" {
  set_time_limit(120s)
  var quilt = brought_to(tall_blocks(5, 6), 84 * 8, 60 * 8)
  for id in [3, 14, 25] {
    quilt.update_block(Block { ..block_by("Ann", width: 116), id })
  }

  quilt.turn(Spot { row: 0, column: 2 }, :right)
  after = suggested(with_marks(quilt, [3, 14, 25]))
  expect not score(after).misses_size and after.marked_but_turned().is_empty()
}
