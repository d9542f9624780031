import ./block { Block }
import ./helpers {
  AnyLayout, AnySize, FewLines, HalfInches, Spare, block_by, brought_to, circle, four_solids,
  framed_quilt, quilt_of, tall_blocks, with_frames, with_marks, with_spare,
}
import ./quilt { FrameWidth, Rules }

// A search that has taken its steps. Tests of its start or its steps stop here, since `finish`
// could make up for a fault in those.
fn searched(quilt: Quilt, steps: Int = 400, seed: Int = 7) -> Search {
  var search = Search(quilt, seed)
  for step in 0..steps { search.step(F64(step) / F64(steps)) }
  search
}

// What the page suggests, in fewer steps.
fn suggested(quilt: Quilt, steps: Int = 400, seed: Int = 7) -> Quilt {
  var search = searched(quilt, steps: steps, seed: seed)
  search.finish()
  search.best
}

// Marks the blocks in order of number, for as long as there are answers.
fn marked(quilt: Quilt, marks: [Bool]) -> Quilt {
  with_marks(quilt, quilt.blocks.keys().filter(id => marks.get(id - 1) == true))
}

test "a suggestion keeps every pin and every placed block, and fills what it can" (
  drawn: AnyLayout,
  seed: u16,
) {
  before = drawn.quilt()
  after = suggested(before, steps: 30, seed: seed)
  for spot, placed in before.layout.placed {
    expect after.layout.spot_of(placed.block) is not none
    if placed.is_pinned { expect after.layout.placed.get(spot) == placed }
  }

  room = before.layout.rows * before.layout.columns
  expect after.layout.placed.size == min(room, before.blocks.size)

  // Blocks from the basket can bring flags with them, but moving blocks about never does harm.
  expect score(after) <= score(filled(before))
  if after.layout.placed.size == before.layout.placed.size { expect score(after) <= score(before) }
}

test "no maker gets another spot while one who has fewer is kept waiting" (drawn: AnyLayout) {
  before = drawn.quilt()
  after = suggested(before, steps: 0)
  for added in before.basket() {
    if after.layout.spot_of(added.id) is none { continue }
    for waiting in after.basket() {
      expect after.spots_of(added.maker).size <= after.spots_of(waiting.maker).size + 1
    }
  }
}

test "an empty wall is filled from the basket, even though that brings flags" {
  var quilt = quilt_of(2, 2, List.filled(5, block_by("Ruth")))
  quilt.clear_unpinned()
  after = suggested(quilt)
  expect after.layout.is_full() and after.basket().size == 1

  // Four seams are each flagged for their fabric and for their maker, who has no inside spot.
  expect (score(quilt).flags, score(after).flags) == (0, 9)
}

test "a gap before a pinned block is filled, and the pin stays" {
  var quilt = quilt_of(2, 2, List.filled(4, block_by("Ruth")))
  quilt.toggle_pin(Spot { row: 1, column: 1 })
  quilt.clear_unpinned()
  after = suggested(quilt)
  expect after.layout.is_full() and after.layout.spot_of(4) == Spot { row: 1, column: 1 }
}

test "a score counts the flags, the strips and what shows of them" {
  // One strip of 12" × 1" goes below a short block, and one of ¾" × 12" into the short row.
  sizes = [(100, 100), (100, 92), (98, 100), (96, 100)]
  var quilt = quilt_of(2, 2, sizes.map(it => block_by("Ruth", width: it.0, height: it.1)))
  quilt.rules = Rules { fabrics_apart: false, makers_apart: false }
  expect score(quilt) == Score { flags: 1, strips: 2, filler_area: 96 * 8 + 6 * 96 }
}

test "fewer flags beat fewer strips, and fewer strips beat less filler" {
  expect Score { flags: 1, strips: 9, filler_area: 9 }
    < Score { flags: 2, strips: 0, filler_area: 0 }
  expect Score { flags: 1, strips: 1, filler_area: 9 }
    < Score { flags: 1, strips: 2, filler_area: 0 }
}

test "a suggestion turns and sorts the blocks until nothing is flagged or needs filler" {
  // Every block has one red edge, and they'd all fit with the short ones in one row.
  quilt = quilt_of(2, 2, [
    block_by("Ruth", edges: [3, 2, 4, 5]),
    block_by("June", height: 92, edges: [3, 5, 4, 2]),
    block_by("Pearl", width: 92, edges: [4, 2, 3, 5]),
    block_by("Ida", edges: [4, 5, 3, 2]),
  ])
  expect score(quilt).flags > 4

  // With no inside spots, all four makers stay flagged.
  expect score(suggested(quilt)) == Score { flags: 4, strips: 0, filler_area: 0 }
}

test "empty spots go first to makers who aren't on the quilt yet" {
  var quilt = quilt_of(
    2,
    2,
    ["Ruth", "Ruth", "Ruth", "Ruth", "June", "June", "Pearl"].map(maker => block_by(maker)),
  )
  quilt.take_off(3)
  quilt.take_off(4)
  expect suggested(quilt).basket().map(block => block.id) == [3, 4, 6]
}

test "a quilt that's all pinned is left as it is" {
  var quilt = quilt_of(2, 2, List.filled(4, block_by("Ruth")))
  for spot in quilt.layout.spots() { quilt.toggle_pin(spot) }
  expect suggested(quilt) == quilt
}

test "a turn or a swap can be taken back" (
  drawn: AnyLayout,
  turn_here: Turn,
  turn_there: Turn,
  is_one_spot: Bool,
  marks: List<Bool>,
) {
  var quilt = marked(drawn.quilt(), marks)
  for spot in quilt.layout.spots() {
    if quilt.layout.is_pinned(spot) { quilt.toggle_pin(spot) }
  }

  before = copy quilt
  (here, there) = (Spot { row: 0, column: 0 }, Spot { row: 0, column: 1 })
  change = if is_one_spot {
    Change.turn(here, turn_here)
  } else {
    Change.swap(Swap { here, there, turn_here, turn_there })
  }

  change.make(edit quilt).make(edit quilt)
  expect quilt == before
}

test "an exchange can be taken back" {
  spot = Spot { row: 0, column: 1 }
  var quilt = with_marks(quilt_of(2, 2, List.filled(6, block_by("Ruth"))), [6])
  quilt.turn(spot, each(Turn.all))
  (before, block) = (copy quilt, each(5, 6))
  undo = Change.exchange(Exchange { spot, block, turn: each(Turn.all) }).make(edit quilt)
  expect quilt.layout.spot_of(block) == spot and quilt.marked_but_turned().is_empty()
  undo.make(edit quilt)
  expect quilt == before
}

test "only the turns that help are kept" {
  var quilt =
    quilt_of(2, 2, [block_by("Ruth", edges: [3, 2, 4, 5]), block_by("June", edges: [3, 5, 4, 2])])
  for spot in quilt.layout.spots() { quilt.turn(spot, :right) }
  after = suggested(quilt, steps: 0)

  // With both upright, their red edges would meet.
  expect (after.layout.turn_of(1), after.layout.turn_of(2)) == (:upright, :right)
}

test "a quilt of any size gets a suggestion that's no worse" (drawn: AnySize) {
  set_time_limit(120s)
  quilt = drawn.quilt()
  expect score(suggested(quilt, steps: 3)) <= score(quilt)
}

test "a suggestion counts a match across a strip of the same fabric, and parts it" {
  quilt = four_solids([2, 1, 3, 1], height: 92)
  expect (score(quilt).flags, score(suggested(quilt)).flags) == (1, 0)
}

test "each frame counts as four filler strips" {
  blocks = 96 * 96 + 92 * 96 + 95 * 94 + 96 * 100
  expect score(framed_quilt()) == Score { flags: 0, strips: 16, filler_area: 224 * 232 - blocks }
}

test "every block is turned if the size needs it, however many flags that leaves" {
  set_time_limit(120s)
  quilt = each(
    brought_to(tall_blocks(5, 6), 84 * 8, 60 * 8),
    brought_to(with_frames(tall_blocks(5, 6), 2), 100 * 8, 72 * 8),
  )
  after = score(suggested(quilt))
  expect score(quilt).misses_size and not after.misses_size and after.flags == 25
}

test "the search is drawn to a size that no turn will reach" {
  set_time_limit(120s)

  // The four large blocks have to share a row, though they're all by Ruth.
  blocks = List.filled_by(16, i => if i % 5 == 0 {
    block_by("Ruth", width: 116, height: 116)
  } else {
    block_by("Maker {i}")
  })

  var quilt = brought_to(quilt_of(4, 4, blocks), 60 * 8, 50 * 8)
  quilt.rules = Rules { fabrics_apart: false, makers_inside: false }
  after = score(suggested(quilt, steps: 2000, seed: each(0..5)))
  expect not after.misses_size and after.flags == 3
}

test "a size that's out of reach doesn't keep the flags from being cleared" {
  quilt = each(tall_blocks(2, 2), with_frames(tall_blocks(2, 2), 2))
  after = score(suggested(brought_to(quilt, 96, 96)))
  expect after.misses_size and after.flags == 0
}

test "of two blocks with as good a claim to a spot, the smaller is taken if the size needs it" {
  var quilt = framed_quilt()
  quilt.update_block(Block { ..block_by("Dot", width: 160, height: 160), id: 4 })
  quilt.take_off(4)
  quilt.add_block(block_by("Eva"))
  expect suggested(quilt).basket().map(block => block.id) == [5]
  expect searched(brought_to(quilt, 240, 240)).best.basket().map(block => block.id) == [4]
}

test "with frames and a size, a suggestion keeps every pin and is no worse" (
  drawn: AnyLayout,
  width: HalfInches,
  across: Spare,
  down: Spare,
) {
  set_time_limit(5m)
  before = with_spare(with_frames(filled(drawn.quilt()), width), across, down)
  after = suggested(before, steps: 10)
  expect score(after) <= score(before)
  expect before.layout.placed.all(
    (spot, it) => not it.is_pinned or after.layout.placed.get(spot) == it
  )
}

test "a suggestion leaves each marked block upright, or as its pin holds it" (
  drawn: AnyLayout,
  marks: List<Bool>,
  spare: (Spare, Spare)?,
  seed: u16,
) {
  set_time_limit(5m)
  var before = marked(drawn.quilt(), marks)
  if spare is some((across, down)) { before = with_spare(before, across, down) }
  for spot, placed in suggested(before, steps: 10, seed: seed).layout.placed {
    if before.layout.is_pinned(spot) {
      expect before.layout.placed.get(spot) == placed
    } else if before.block(placed.block).keeps_upright {
      expect placed.turn == :upright
    }
  }
}

test "a marked block isn't laid on its side to reach the size" {
  after = suggested(with_marks(brought_to(tall_blocks(2, 2), 28 * 8, 24 * 8), [1]))
  expect after.layout.turn_of(1) == :upright and score(after).misses_size
}

test "the size is still reached by turning the others, if the marked blocks allow it" {
  set_time_limit(120s)
  var quilt = brought_to(tall_blocks(5, 6), 84 * 8, 60 * 8)
  for id in [3, 14, 25] {
    quilt.update_block(Block { ..block_by("Ann", width: 116), id })
  }

  quilt.turn(Spot { row: 0, column: 2 }, :right)
  after = suggested(with_marks(quilt, [3, 14, 25]))
  expect not score(after).misses_size and after.marked_but_turned().is_empty()
}

// These are nearly one size, so that which of them come in decides whether a size is reached.
type NearSide = Int where 96 <= it <= 104
data Offer { is_ruths: Bool, width: NearSide, height: NearSide, keeps_upright: Bool }

// Six blocks by two makers for four spots. The first few are placed, and the others wait. The size
// is one that the last four make, give or take what's spare.
data Choice {
  offers: (Offer, Offer, Offer, Offer, Offer, Offer),
  placed: FewPlaced,
  frames: FrameWidth,
  across: Spare,
  down: Spare,
}

type FewPlaced = Int where 0 <= it <= 3

fn Choice.quilt(self) -> Quilt {
  (a, b, c, d, e, f) = @offers
  blocks = [a, b, c, d, e, f].map(it => Block {
    ..block_by(if it.is_ruths { "Ruth" } else { "June" }, width: it.width, height: it.height),
    keeps_upright: it.keeps_upright,
  })

  var quilt = quilt_of(2, 2, blocks), last_four = quilt_of(2, 2, blocks[2..])
  (quilt.frames, last_four.frames) = (@frames, @frames)
  for id in @placed + 1..=4 { quilt.take_off(id) }
  quilt.choose_border(with_spare(last_four, @across, @down).border?.fit)
  quilt
}

test "a suggestion never misses a size that another of a maker's blocks would reach" (
  drawn: Choice,
  seed: u16,
) {
  set_time_limit(5m)
  before = drawn.quilt()
  after = suggested(before, steps: seed % 8, seed: seed)
  expect before.layout.placed.all((_, it) => after.layout.spot_of(it.block) is not none)
  if plan.plan(after).missed is none { return }

  for brought in before.basket() {
    spot = after.layout.spot_of(brought.id) else continue
    for other in after.basket().filter(block => block.maker == brought.maker) {
      for turn in Turn.all.filter(it => it == :upright or not other.keeps_upright) {
        var by_hand = copy after
        by_hand.place(other.id, spot)
        by_hand.turn(spot, turn)
        expect plan.plan(by_hand).missed is not none
      }
    }
  }
}

test "with frames, the size is reached even if every maker's first block is too long for it" (
  rows: FewLines,
  columns: FewLines,
  offer: Offer,
  frames: HalfInches,
) {
  set_time_limit(5m)
  fitting = List.filled_by(rows * columns, i => Block {
    ..block_by("Maker {i}", width: offer.width, height: offer.height),
    keeps_upright: offer.keeps_upright,
  })

  too_long =
    fitting.map(it => Block { ..it, outline: Outline { ..it.outline, width: 88, height: 105 } })
  var quilt = with_frames(quilt_of(rows, columns, too_long + fitting), frames)
  quilt.clear_unpinned()
  quilt.choose_border(
    with_spare(with_frames(quilt_of(rows, columns, fitting), frames), 0, 0).border?.fit
  )
  expect not score(searched(quilt, steps: 0).best).misses_size
}

test "no exchange gives a maker another spot while one who has fewer is kept waiting" (
  drawn: Choice,
  seed: u16,
) {
  set_time_limit(5m)
  before = drawn.quilt()
  after = suggested(before, steps: 20, seed: seed)
  for added in before.basket().filter(block => after.layout.spot_of(block.id) is not none) {
    expect after.basket()
      .all(waiting => after.spots_of(added.maker).size <= after.spots_of(waiting.maker).size + 1)
  }
}

test "a size that the blocks have to make exactly gets those that do, and not the smallest" {
  // Only the 12½" blocks make just 24" × 24". The others are too large, or leave too thin a border.
  blocks = [104, 99, 100].flat_map(
    side => circle[..4].map(maker => block_by(maker, width: side, height: side))
  )
  var quilt = brought_to(quilt_of(2, 2, blocks), 24 * 8, 24 * 8)
  quilt.clear_unpinned()
  expect not score(searched(quilt, steps: 0).best).misses_size
}

test "a maker's first block comes in if it keeps the size, though a later one is smaller" {
  var quilt = brought_to(framed_quilt(), 240, 248)
  quilt.take_off(4)
  quilt.add_block(block_by("Dot", width: 96, height: 96))
  expect suggested(quilt).basket().map(block => block.id) == [5]
}

test "the search exchanges blocks as it goes, for a size that no start or single exchange reaches" {
  sizes = [(95, 107), (103, 89), (99, 92), (103, 100), (100, 98), (98, 98), (98, 99), (99, 96)]
  blocks = List.filled_by(8, i => block_by(circle[i % 2], width: sizes[i].0, height: sizes[i].1))
  var quilt = brought_to(with_frames(with_marks(quilt_of(2, 2, blocks), [1, 3, 5]), 2), 232, 222)
  quilt.clear_unpinned()
  expect score(suggested(quilt, steps: 0)).misses_size
  expect not score(searched(quilt, steps: 2000).best).misses_size
}
