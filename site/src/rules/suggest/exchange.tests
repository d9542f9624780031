import ../block { Block }
import ../helpers {
  Spare, block_by, brought_to, circle, quilt_of, with_frames, with_marks, with_spare,
}
import ../quilt { FrameWidth }
import ./score { score }
import ./searching { Offer, searched, suggested }

// Six blocks by two makers for four spots. The first few are placed, and the others wait. The size
// is one that the last four make, give or take what's spare.
data Choice {
  offers: (Offer, Offer, Offer, Offer, Offer, Offer),
  placed: FewPlaced,
  frames: FrameWidth,
  across: Spare,
  down: Spare,
}

type FewPlaced = Int where 0 <= it <= 3

fn Choice.quilt(self) -> Quilt {
  (a, b, c, d, e, f) = @offers
  blocks = [a, b, c, d, e, f].map(it => Block {
    ..block_by(if it.is_ruths { "Ruth" } else { "June" }, width: it.width, height: it.height),
    keeps_upright: it.keeps_upright,
  })

  var quilt = quilt_of(2, 2, blocks), last_four = quilt_of(2, 2, blocks[2..])
  (quilt.frames, last_four.frames) = (@frames, @frames)
  for id in @placed + 1..=4 { quilt.take_off(id) }
  quilt.choose_border(with_spare(last_four, @across, @down).border?.fit)
  quilt
}

test "a suggestion never misses a size that another of a maker's blocks would reach" (
  drawn: Choice,
  seed: u16,
) {
  set_time_limit(5m)
  before = drawn.quilt()
  after = suggested(before, steps: seed % 8, seed: seed)
  expect before.layout.placed.all((_, it) => after.layout.spot_of(it.block) is not none)
  if plan(after).missed is none { return }

  for brought in before.basket() {
    spot = after.layout.spot_of(brought.id) else continue
    for other in after.basket().filter(block => block.maker == brought.maker) {
      for turn in Turn.all.filter(it => it == :upright or not other.keeps_upright) {
        var by_hand = copy after
        by_hand.place(other.id, spot)
        by_hand.turn(spot, turn)
        expect plan(by_hand).missed is not none
      }
    }
  }
}

test "no exchange gives a maker another spot while one who has fewer is kept waiting" (
  drawn: Choice,
  seed: u16,
) {
  set_time_limit(5m)
  before = drawn.quilt()
  after = suggested(before, steps: 20, seed: seed)
  for added in before.basket().filter(block => after.layout.spot_of(block.id) is not none) {
    expect after.basket()
      .all(waiting => after.spots_of(added.maker).size <= after.spots_of(waiting.maker).size + 1)
  }
}

test "the search exchanges blocks as it goes, for a size that no start or single exchange reaches" {
  sizes = [(95, 107), (103, 89), (99, 92), (103, 100), (100, 98), (98, 98), (98, 99), (99, 96)]
  blocks = List.filled_by(8, i => block_by(circle[i % 2], width: sizes[i].0, height: sizes[i].1))
  var quilt = brought_to(with_frames(with_marks(quilt_of(2, 2, blocks), [1, 3, 5]), 2), 232, 222)
  quilt.clear_unpinned()
  expect score(suggested(quilt, steps: 0)).misses_size
  expect not score(searched(quilt, steps: 2000).best).misses_size
}
