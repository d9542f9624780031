// Looks for a better arrangement by simulated annealing. The search can be run a little at a time,
// so that the page stays awake while it works.
import random
import ./block { BlockId, Outline, Turn }
import ./flags
import ./layout { Placed, Spot, adds_no_pins, is_same_size, keeps_blocks, keeps_pins }
import ./plan/pieces { finished }
import ./plan/plan { Plan }
import ./quilt { Quilt, differs_only_in_layout }
import ./tiles

// Lower is better, and each field only breaks a tie in the one before it.
pub data Score { misses_size: Bool = false, flags: Int, strips: Int, filler_area: Int }
pub Score is Ordered

// `gap` is how far the blocks are from a size that the border could finish, in eighths. It steers
// the search, but isn't in the score, since a near miss is no better than a far one.
data Trial { score: Score, gap: Int }

pub fn score(quilt: Quilt) -> Score {
  claim result.misses_size == (plan.plan(quilt).missed is not none)

  trial(quilt).score
}

fn trial(quilt: Quilt) -> Trial {
  top = plan.plan(quilt)
  laid = tiles.tiles(top)
  var strips = 0, filler_area = 0
  for tile in laid {
    for area in tile.strips() {
      strips += 1
      filler_area += area.width * area.height
    }
  }

  flagged = flags.flags(quilt, tiles.meetings(laid)).size
  Trial {
    score: Score { misses_size: top.missed is not none, flags: flagged, strips, filler_area },
    gap: gap(top),
  }
}

fn gap(top: Plan) -> Int {
  goal = top.missed else return 0
  spares = [goal.width - top.width, goal.height - top.height()]
  spares.sum(spare => min(spare.abs(), max(0, 2 * top.sewing.narrowest_strip - spare)))
}

// The search itself trades these off smoothly, with a flag worth about five strips.
fn Trial.energy(self, quilt: Quilt, progress: F64) -> F64 {
  // One turn can widen every frame, and that mustn't outweigh a flag.
  area_per_flag = if quilt.has_frames() { 1_000_000.0 } else { 20_000.0 }
  faults = F64(@score.flags) + F64(@score.strips) / 5.0 + F64(@score.filler_area) / area_per_flag
  if not @score.misses_size { return faults }

  // It never lets go of the size, and minds little else until it has that. If it hasn't by halfway,
  // it spends the rest of its time on the flags.
  1000.0 + if progress < 0.5 { F64(@gap) / 2.0 + faults / 4.0 } else { faults }
}

const first_heat = 0.5
const last_heat = 0.03

// What a suggestion promises about the quilt that it started from.
spec fn respects(start: Quilt, other: Quilt) -> Bool {
  keeps_pins(start.layout, other.layout)
    and adds_no_pins(start.layout, other.layout)
    and keeps_blocks(start.layout, other.layout)
    and is_same_size(start.layout, other.layout)
    and differs_only_in_layout(start, other)
}

proof fn respect_carries(first: Quilt, second: Quilt, third: Quilt) {
  require respects(first, second) and respects(second, third)
  claim respects(first, third)
}

// No spot is empty while a block waits in the basket.
spec fn is_filled(quilt: Quilt) -> Bool {
  has_no_gap = every spot: Spot { not quilt.layout.has(spot) or quilt.layout.placed.has(spot) }
  has_no_gap or every id, _ in quilt.blocks { quilt.layout.spot_of(id) is not none }
}

// Every marked block is upright, but for those that a pin holds.
spec fn is_stood_up(quilt: Quilt) -> Bool {
  every _, placed in quilt.layout.placed { is_standing(quilt, placed) }
}

spec fn is_standing(quilt: Quilt, placed: Placed) -> Bool {
  placed.turn == :upright or placed.is_pinned or not quilt.block(placed.block).keeps_upright
}

// What holds of every layout that the search tries.
spec fn keeps_promises(start: Quilt, quilt: Quilt) -> Bool {
  respects(start, quilt) and is_filled(quilt) and is_stood_up(quilt)
}

// What each part of a suggestion promises. It respects the quilt that it's given, and undoes
// neither the filling nor the standing up.
spec fn only_rearranges(before: Quilt, after: Quilt) -> Bool {
  respects(before, after)
    and (if is_filled(before) { is_filled(after) } else { true })
    and if is_stood_up(before) { is_stood_up(after) }
}

spec fn is_waiting(quilt: Quilt, id: BlockId) -> Bool {
  quilt.blocks.has(id) and quilt.layout.spot_of(id) is none
}

// The size is missed whichever block that wasn't on the quilt at the start is exchanged for another
// of its maker's from the basket, and however that one is turned.
spec fn no_exchange_reaches_size(start: Quilt, quilt: Quilt) -> Bool {
  every spot, placed in quilt.layout.placed {
    start.layout.spot_of(placed.block) is not none or no_exchange_helps(quilt, spot)
  }
}

spec fn no_exchange_helps(quilt: Quilt, spot: Spot) -> Bool {
  every id, other in quilt.blocks {
    if is_waiting(quilt, id) and quilt.block_at(spot)?.maker == other.maker {
      still_misses(quilt, spot, id)
    }
  }
}

spec fn still_misses(quilt: Quilt, spot: Spot, id: BlockId) -> Bool {
  every turn: Turn {
    plan.plan(exchanged(quilt, Exchange { spot, block: id, turn })).missed is not none
  }
}

pub type Search {
  pub readonly start: Quilt,
  pub readonly best: Quilt,
  pub readonly best_score: Score,
  current: Quilt,
  current_trial: Trial,
  free_spots: List<Spot>,
  rng: random.Rng,
}
  // A suggestion never moves, turns or unpins a pinned block, and never takes a block off the
  // quilt. All that it changes is where the other blocks lie, and which way up.
  claim respects(@start, @best) and respects(@start, @current)
  claim is_filled(@best) and is_filled(@current)
  // Being upright isn't in the score, since nothing is traded for it.
  claim is_stood_up(@best) and is_stood_up(@current)
  // The score that the page reports is the suggestion's own. Unless there were spots to fill or
  // marked blocks to stand up, it's never worse than the organizer's.
  claim @best_score == score(@best)
  claim if is_filled(@start) and is_stood_up(@start) { @best_score <= score(@start) }
  // Nor is it worse than just standing those blocks up where they lie.
  claim if is_filled(@start) { @best_score <= score(stood_up(@start)) }
  // So moving blocks about never loses a size that was reached.
  claim if is_filled(@start) and is_stood_up(@start) and not score(@start).misses_size {
    not @best_score.misses_size
  }

// A marked block that's upright, or in the basket, is never turned by a suggestion.
pub proof fn never_tips_over(search: Search, id: BlockId) {
  require search.start.blocks.get(id)?.keeps_upright == true
  claim if search.start.layout.turn_of(id) == :upright {
    search.best.layout.turn_of(id) == :upright
  }
}

pub fn Search.new(quilt: Quilt, seed: Int) -> Search {
  claim identical(result.start, quilt)

  stood = stood_up(quilt)
  full = filled(stood)
  first = head_start(stood)
  proof respect_carries(quilt, stood, full)
  proof respect_carries(quilt, stood, first)
  first_trial = trial(first)
  best = if first_trial.score < score(full) { first } else { full }
  Search {
    start: quilt,
    best_score: score(best),
    best,
    current: first,
    current_trial: first_trial,
    free_spots: quilt.layout.spots().filter(spot => not quilt.layout.is_pinned(spot)),
    rng: random.new(seed),
  }
}

// Stands each marked block upright where it lies, unless it's pinned.
fn stood_up(start: Quilt) -> Quilt {
  claim only_rearranges(start, result) and is_stood_up(result)
  claim if is_stood_up(start) { identical(result, start) }

  var quilt = start
  for spot, placed in start.layout.placed {
    invariant respects(start, quilt)
    invariant if is_stood_up(start) { identical(quilt, start) }
    invariant every at, now in quilt.layout.placed {
      if _rest.has(at) { start.layout.placed.get(at) == now } else { is_standing(quilt, now) }
    }

    if not placed.is_pinned
        and placed.turn != :upright
        and start.block(placed.block).keeps_upright {
      quilt.turn(spot, placed.turn.undone())
    }
  }

  quilt
}

// Fills the empty spots from the basket, each time for the maker who has fewest on the quilt.
fn filled(start: Quilt, prefers: Preference = :earliest) -> Quilt {
  claim only_rearranges(start, result) and is_filled(result)
  claim if is_filled(start) { identical(result, start) }

  var quilt = start
  spots = start.layout.spots()
  for i, spot in spots {
    invariant respects(start, quilt)
    invariant every done in spots[..i] { quilt.layout.placed.has(done) }

    if quilt.layout.placed.has(spot) { continue }
    counts = quilt.placed_counts()
    id = (quilt.basket().min_by(block => {
      turned = if block.keeps_upright { block.outline } else { block.outline.turned(:right) }
      misfit = min(prefers.misfit(block.outline, start), prefers.misfit(turned, start))
      (counts.get(block.maker) else 0, misfit)
    }) else break).id

    quilt.place(id, spot)
  }

  quilt
}

// Which block comes in, of those whose makers have equally few placed. A size needs either blocks
// that make it exactly, or ones that leave room for a border.
type Preference = earliest | closest | roomiest

// Compares a block with one spot's share of the size that's asked for. Lower is better.
fn Preference.misfit(self, outline: Outline, quilt: Quilt) -> Int {
  goal = quilt.goal() else return 0
  across = finished(outline.width, quilt.sewing) - goal.width / quilt.layout.columns
  down = finished(outline.height, quilt.sewing) - goal.height / quilt.layout.rows
  match self {
    :earliest => 0
    :closest => across.abs() + down.abs()
    :roomiest => max(across, down)
  }
}

// The layout that the search begins from, which is the nearest of several to the size that's asked
// for. The plainest are tried first, and win a tie. So unless it helps with a size, the blocks stay
// as they lie, and the basket's come in the order that they were added.
fn head_start(start: Quilt) -> Quilt {
  claim only_rearranges(start, result) and is_filled(result)

  nearest_to_size(Preference.all.map(preference => filled_and_sorted(start, preference)))
}

// A size may need every block to lie the same way, or the tall ones to share a row, and one move at
// a time would seldom find that.
fn filled_and_sorted(start: Quilt, preference: Preference) -> Quilt {
  claim only_rearranges(start, result) and is_filled(result)

  full = filled(start, prefers: preference)
  (wide, tall) = (all_lying(full, is_wide: true), all_lying(full, is_wide: false))
  spec unsorted = full
  sorted = nearest_to_size([full, wide, tall, tallest_first(wide), tallest_first(tall)])
  prove only_rearranges(unsorted, sorted)
  proof respect_carries(start, unsorted, sorted)
  sorted
}

// Of several that are equally near, it's the first.
fn nearest_to_size(quilts: [Quilt]) -> Quilt {
  claim any quilt in quilts { identical(result, quilt) }

  quilts.min_by(quilt => gap(plan.plan(quilt))) else panic("there are none to choose from")
}

// Turns each block that may be turned so that its longer side runs across the quilt, or else down.
fn all_lying(start: Quilt, is_wide: Bool) -> Quilt {
  claim only_rearranges(start, result)

  var quilt = start
  for spot, placed in start.layout.placed {
    outline = start.outline_of(placed)
    if outline.width != outline.height and (outline.width > outline.height) != is_wide {
      turn_unless_marked(edit quilt, spot, :right)
    }
  }

  quilt
}

// Sorts the unpinned blocks by height, in reading order.
fn tallest_first(start: Quilt) -> Quilt {
  claim only_rearranges(start, result)

  var quilt = start
  spots = start.layout.spots().filter(spot => not start.layout.is_pinned(spot))
  for i, here in spots {
    there = spots[i..].max_by(spot => height_at(quilt, spot)) else break
    Swap { here, there }.make(edit quilt)
  }

  quilt
}

fn height_at(quilt: Quilt, spot: Spot) -> Int {
  quilt.outline_of(quilt.layout.placed.get(spot) else return 0).height
}

// Tries one change. `progress` runs from 0 to 1 over the whole search, and the further along it is,
// the less often a change for the worse is kept.
pub fn Search.step(edit self, progress: F64) {
  claim identical(@start, old @start)
  claim @best_score <= old @best_score

  change = @random_change() else return
  undo = change.make(edit @current)
  if not @keeps_change(progress) { undo.make(edit @current) }
}

// Returns none if every spot is pinned. Exchanges are only tried while the size is missed.
fn Search.random_change(edit self) -> Change? {
  claim identical(self, Search { ..old self, rng: @rng })
  claim if result is some(change) { change.is_allowed(@start, @current) }

  here = try @rng.choice(@free_spots)
  may_exchange = @current_trial.score.misses_size and is_brought_in(@start, @current, here)
  if may_exchange and @rng.chance(0.25) and @rng.choice(stand_ins(@current, here)) is some(block) {
    return Change.exchange(Exchange { spot: here, block, turn: random_turn(edit @rng) })
  }

  there = if @rng.chance(0.25) { here } else { try @rng.choice(@free_spots) }
  (turn_here, turn_there) = (random_turn(edit @rng), random_turn(edit @rng))
  if there == here { return Change.turn(here, turn_here.then(turn_there)) }
  Change.swap(Swap { here, there, turn_here, turn_there })
}

fn random_turn(edit rng: random.Rng) -> Turn { Turn.all[rng.below(4)] }

// Weighs the change that has just been made to `current`. If it isn't kept, the caller takes it
// back.
fn Search.keeps_change(edit self, progress: F64) -> Bool {
  claim identical(@start, old @start) and identical(@current, old @current)
  claim @best_score <= old @best_score

  tried = trial(@current)
  if tried.score < @best_score { (@best, @best_score) = (@current, tried.score) }
  heat = first_heat * (last_heat / first_heat).pow(progress)
  gain = @current_trial.energy(@start, progress) - tried.energy(@start, progress)
  is_kept = @rng.float() < (gain / heat).exp()
  if is_kept { @current_trial = tried }
  is_kept
}

// Makes the suggestion ready to show. The random steps may have overlooked the one exchange that
// reaches the size, so this tries them all.
pub fn Search.finish(edit self) {
  claim identical(@start, old @start)
  claim @best_score <= old @best_score
  claim if @best_score.misses_size { no_exchange_reaches_size(@start, @best) }

  @straighten()
  if not @best_score.misses_size { return }
  exchange = exchange_for_size(@start, @best) else return
  proof exchange_respects(@start, @best, exchange)
  reached = exchanged(@best, exchange)
  (@best, @best_score) = (reached, score(reached))
  @straighten()
}

// Returns the first exchange that reaches the size.
fn exchange_for_size(start: Quilt, quilt: Quilt) -> Exchange? {
  claim match result {
    some(exchange) =>
      exchange.is_allowed(start, quilt) and plan.plan(exchanged(quilt, exchange)).missed is none
    none => no_exchange_reaches_size(start, quilt)
  }

  for spot, _ in quilt.layout.placed {
    invariant every done, _ in quilt.layout.placed {
      _rest.has(done) or not is_brought_in(start, quilt, done) or no_exchange_helps(quilt, done)
    }

    if not is_brought_in(start, quilt, spot) { continue }
    ids = stand_ins(quilt, spot)
    for i, id in ids {
      invariant every done in ids[..i] { still_misses(quilt, spot, done) }

      for turn in Turn.all {
        exchange = Exchange { spot, block: id, turn }
        if plan.plan(exchanged(copy quilt, exchange)).missed is none { return exchange }
      }
    }
  }

  none
}

// The search leaves many turns that make no difference, and each is a chance for a mistake at the
// sewing machine. This stands every block upright that does as well that way.
fn Search.straighten(edit self) {
  claim identical(@start, old @start)
  claim @best_score <= old @best_score

  for spot in copy @free_spots {
    invariant identical(@start, old @start) and respects(@start, @best)

    turn = (@best.layout.placed.get(spot) else continue).turn
    var straightened = copy @best
    turn_unless_marked(edit straightened, spot, turn.undone())
    tried = score(straightened)
    if tried <= @best_score { (@best, @best_score) = (straightened, tried) }
  }
}

// A marked block may be moved by any of these, but is never turned.
type Change = turn(Spot, Turn) | swap(Swap) | exchange(Exchange)

// A pin refuses a turn or a swap by itself, so only an exchange has to be chosen with care.
spec fn Change.is_allowed(self, start: Quilt, quilt: Quilt) -> Bool {
  if self is :exchange(exchange) { exchange.is_allowed(start, quilt) }
}

// Returns the change that takes this one back.
fn Change.make(self, edit quilt: Quilt) -> ignorable Change {
  claim every start: Quilt {
    if keeps_promises(start, old quilt) and @is_allowed(start, old quilt) {
      keeps_promises(start, quilt) and result.is_allowed(start, quilt)
    }
  }

  match self {
    :turn(spot, turn) => {
      turn_unless_marked(edit quilt, spot, turn)
      :turn(spot, turn.undone())
    }
    :swap(swap) => {
      swap.make(edit quilt)
      :swap(swap.undone())
    }
    :exchange(exchange) => {
      undo = exchange.undone(quilt)
      spec before = quilt
      quilt = exchanged(quilt, exchange)
      prove every start: Quilt {
        if keeps_promises(start, before) and exchange.is_allowed(start, before) {
          respects(start, quilt)
        }
      } by {
        if keeps_promises(start, before) and exchange.is_allowed(start, before) {
          exchange_respects(start, before, exchange)
        }
      }

      :exchange(undo)
    }
  }
}

// Swaps what's on two spots, and then turns what has landed on each.
data Swap { here: Spot, there: Spot, turn_here: Turn = :upright, turn_there: Turn = :upright }

fn Swap.make(self, edit quilt: Quilt) {
  claim only_rearranges(old quilt, quilt)

  spec before = quilt
  quilt.swap(@here, @there)
  prove if is_filled(before) { is_filled(quilt) }
  prove if is_stood_up(before) { is_stood_up(quilt) }
  spec swapped = quilt
  turn_unless_marked(edit quilt, @here, @turn_here)
  proof respect_carries(before, swapped, quilt)
  turn_unless_marked(edit quilt, @there, @turn_there)
}

fn turn_unless_marked(edit quilt: Quilt, spot: Spot, turn: Turn) {
  claim only_rearranges(old quilt, quilt)

  if not (quilt.block_at(spot) else return).keeps_upright { quilt.turn(spot, turn) }
}

fn Swap.undone(self) -> Swap {
  Swap { ..self, turn_here: @turn_there.undone(), turn_there: @turn_here.undone() }
}

// Lays a block from the basket on a spot, whose own block goes back. A marked one stays upright.
data Exchange { spot: Spot, block: BlockId, turn: Turn }

// A block that was on the quilt at the start never leaves it.
spec fn Exchange.is_allowed(self, start: Quilt, quilt: Quilt) -> Bool {
  is_brought_in(start, quilt, @spot) and is_waiting(quilt, @block)
}

// The exchange that brings back the block that's on the spot `before` this one is made.
fn Exchange.undone(self, before: Quilt) -> Exchange {
  leaving = before.layout.placed.get(@spot) else panic("the spot is empty")
  Exchange { spot: @spot, block: leaving.block, turn: leaving.turn }
}

// Whether the block on this spot was in the basket at the start.
fn is_brought_in(start: Quilt, quilt: Quilt, spot: Spot) -> Bool {
  quilt.layout.placed.get(spot) is some(placed) and start.layout.spot_of(placed.block) is none
}

// The basket's blocks that have as good a claim to this spot as the block that's on it. They're its
// maker's, and those of any maker who has fewer placed.
fn stand_ins(quilt: Quilt, spot: Spot) -> List<BlockId> {
  claim every id in result { is_waiting(quilt, id) }
  claim every id, other in quilt.blocks {
    if is_waiting(quilt, id) and quilt.block_at(spot)?.maker == other.maker { result.has(id) }
  }

  maker = (quilt.block_at(spot) else return []).maker
  counts = quilt.placed_counts()
  own_count = counts.get(maker) else 0
  quilt.blocks.keys().filter(id => {
    other = quilt.block(id).maker
    (other == maker or (counts.get(other) else 0) < own_count) and quilt.layout.spot_of(id) is none
  })
}

fn exchanged(take quilt: Quilt, exchange: Exchange) -> Quilt {
  spec before = old quilt
  spec spot = exchange.spot
  spec is_possible = is_waiting(before, exchange.block)
    and before.layout.has(spot)
    and not before.layout.is_pinned(spot)
  claim differs_only_in_layout(before, result) and is_same_size(before.layout, result.layout)
  claim if is_possible {
    turn = if before.block(exchange.block).keeps_upright { Turn.upright } else { exchange.turn }
    laid = Placed { block: exchange.block, turn }
    every at: Spot {
      result.layout.placed.get(at)
        == if at == spot { some(laid) } else { before.layout.placed.get(at) }
    }
  }

  claim if is_possible and is_filled(before) { is_filled(result) }
  claim if is_possible and is_stood_up(before) { is_stood_up(result) }

  quilt.place(exchange.block, exchange.spot)
  prove if is_possible and is_filled(before) { is_filled(quilt) }
  turn_unless_marked(edit quilt, exchange.spot, exchange.turn)
  quilt
}

// The block that leaves wasn't on the quilt at the start, so it wasn't pinned either.
proof fn exchange_respects(start: Quilt, quilt: Quilt, exchange: Exchange) {
  require respects(start, quilt) and exchange.is_allowed(start, quilt)
  claim not quilt.layout.is_pinned(exchange.spot)
  claim if exchanged(quilt, exchange) returns after { respects(start, after) }

  spot = exchange.spot
  prove not quilt.layout.is_pinned(spot) and quilt.layout.has(spot)

  if exchanged(quilt, exchange) returns after {
    prove every at: Spot {
      at == spot or after.layout.placed.get(at) == quilt.layout.placed.get(at)
    }

    prove after.layout.placed.has(spot) and not after.layout.is_pinned(spot)
    prove keeps_pins(start.layout, after.layout)
    prove adds_no_pins(start.layout, after.layout)
    prove keeps_blocks(start.layout, after.layout)
    prove differs_only_in_layout(start, after)
  }
}
