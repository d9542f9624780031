// Looks for a better arrangement by simulated annealing. The search can be run a little at a time,
// so that the page stays awake while it works.
import random
import ./block { Turn }
import ./flags
import ./layout { Spot, adds_no_pins, is_same_size, keeps_blocks, keeps_pins }
import ./plan
import ./quilt { Quilt, differs_only_in_layout }
import ./tiles

// Lower is better, and each field only breaks a tie in the one before it.
pub data Score { flags: Int, strips: Int, filler_area: Int }
pub Score is Ordered

pub fn score(quilt: Quilt) -> Score {
  laid = tiles.tiles(plan.plan(quilt))
  var strips = 0, filler_area = 0
  for tile in laid {
    for area in tile.strips() {
      strips += 1
      filler_area += area.width * area.height
    }
  }

  Score { flags: flags.flags(quilt, tiles.meetings(laid)).size, strips, filler_area }
}

// The search itself trades these off smoothly, with a flag worth about five strips.
fn Score.energy(self) -> F64 {
  F64(@flags) + F64(@strips) / 5.0 + F64(@filler_area) / 20_000.0
}

const first_heat = 0.5
const last_heat = 0.03

// What a suggestion promises about the quilt that it started from.
spec fn respects(start: Quilt, other: Quilt) -> Bool {
  keeps_pins(start.layout, other.layout)
    and adds_no_pins(start.layout, other.layout)
    and keeps_blocks(start.layout, other.layout)
    and is_same_size(start.layout, other.layout)
    and differs_only_in_layout(start, other)
}

// No spot is empty while a block waits in the basket.
spec fn is_filled(quilt: Quilt) -> Bool {
  has_no_gap = every spot: Spot { not quilt.layout.has(spot) or quilt.layout.placed.has(spot) }
  has_no_gap or every id, _ in quilt.blocks { quilt.layout.spot_of(id) is not none }
}

pub type Search {
  pub readonly start: Quilt,
  pub readonly best: Quilt,
  pub readonly best_score: Score,
  current: Quilt,
  energy: F64,
  free_spots: List<Spot>,
  rng: random.Rng,
}
  // A suggestion never moves, turns or unpins a pinned block, and never takes a block off the
  // quilt. All that it changes is where the other blocks lie, and which way up.
  claim respects(@start, @best) and respects(@start, @current)
  claim is_filled(@best) and is_filled(@current)
  // The score that the page reports is the suggestion's own. Unless there were spots to fill, it's
  // never worse than the organizer's.
  claim @best_score == score(@best)
  claim if is_filled(@start) { @best_score <= score(@start) }

pub fn Search.new(quilt: Quilt, seed: Int) -> Search {
  claim identical(result.start, quilt)

  full = filled(quilt)
  first_score = score(full)
  Search {
    start: quilt,
    best: full,
    best_score: first_score,
    current: full,
    energy: first_score.energy(),
    free_spots: quilt.layout.spots().filter(spot => not quilt.layout.is_pinned(spot)),
    rng: random.new(seed),
  }
}

// Fills the empty spots from the basket, each time for the maker who has fewest on the quilt.
fn filled(start: Quilt) -> Quilt {
  claim respects(start, result) and is_filled(result)
  claim if is_filled(start) { identical(result, start) }

  var quilt = start
  spots = start.layout.spots()
  for i, spot in spots {
    invariant respects(start, quilt)
    invariant every done in spots[..i] { quilt.layout.placed.has(done) }
    invariant if is_filled(start) { identical(quilt, start) }

    if quilt.layout.placed.has(spot) { continue }
    id = (quilt.basket().min_by(block => quilt.placed_count(block.maker)) else break).id
    quilt.place(id, spot)
  }

  quilt
}

// Tries one change. `progress` runs from 0 to 1 over the whole search, and the further along it is,
// the less often a change for the worse is kept.
pub fn Search.step(edit self, progress: F64) {
  claim identical(@start, old @start)
  claim @best_score <= old @best_score

  here = @rng.choice(@free_spots) else return
  there = if @rng.chance(0.25) { here } else { @rng.choice(@free_spots) else return }
  move = Move {
    here,
    there,
    turn_here: Turn.all[@rng.below(4)],
    turn_there: Turn.all[@rng.below(4)],
  }

  move.make(edit @current)

  tried = score(@current)
  if tried < @best_score { (@best, @best_score) = (@current, tried) }
  heat = first_heat * (last_heat / first_heat).pow(progress)
  if @rng.float() < ((@energy - tried.energy()) / heat).exp() {
    @energy = tried.energy()
  } else {
    move.undone().make(edit @current)
  }
}

// The search leaves many turns that make no difference, and each is a chance for a mistake at the
// sewing machine. This stands every block upright that does as well that way.
pub fn Search.straighten(edit self) {
  claim identical(@start, old @start)
  claim @best_score <= old @best_score

  for spot in copy @free_spots {
    invariant identical(@start, old @start) and respects(@start, @best)

    turn = (@best.layout.placed.get(spot) else continue).turn
    var straightened = copy @best
    Move { here: spot, there: spot, turn_here: turn.undone(), turn_there: :upright }.make(
      edit straightened
    )
    tried = score(straightened)
    if tried <= @best_score { (@best, @best_score) = (straightened, tried) }
  }
}

// Swaps what's on two spots, which may be the same one, and then turns what has landed on each.
data Move { here: Spot, there: Spot, turn_here: Turn, turn_there: Turn }

fn Move.make(self, edit quilt: Quilt) {
  claim respects(old quilt, quilt)
  claim if is_filled(old quilt) { is_filled(quilt) }

  quilt.swap(@here, @there)
  quilt.turn(@here, @turn_here)
  quilt.turn(@there, @turn_there)
}

fn Move.undone(self) -> Move {
  Move { ..self, turn_here: @turn_there.undone(), turn_there: @turn_here.undone() }
}
