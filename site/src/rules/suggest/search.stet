// Looks for a better arrangement by simulated annealing. The search can be run a little at a time,
// so that the page stays awake while it works.
import random
import ../block { BlockId, Turn }
import ../layout { Spot }
import ../quilt { Quilt }
import ./change { Change }
import ./exchange {
  Exchange, exchange_for_size, exchange_respects, exchanged, is_brought_in, stand_ins,
}
import ./moves { Swap, turn_unless_marked }
import ./promises { is_filled, is_stood_up, no_exchange_reaches_size, respect_carries, respects }
import ./score { Score, Trial, score, trial }
import ./start { filled, head_start, stood_up }

const first_heat = 0.5
const last_heat = 0.03

pub type Search {
  pub readonly start: Quilt,
  pub readonly best: Quilt,
  pub readonly best_score: Score,
  current: Quilt,
  current_trial: Trial,
  free_spots: List<Spot>,
  rng: random.Rng,
}
  // A suggestion never moves, turns or unpins a pinned block, and never takes a block off the
  // quilt. All that it changes is where the other blocks lie, and which way up.
  claim respects(@start, @best) and respects(@start, @current)
  claim is_filled(@best) and is_filled(@current)
  // Being upright isn't in the score, since nothing is traded for it.
  claim is_stood_up(@best) and is_stood_up(@current)
  // The score that the page reports is the suggestion's own. Unless there were spots to fill or
  // marked blocks to stand up, it's never worse than the organizer's.
  claim @best_score == score(@best)
  claim if is_filled(@start) and is_stood_up(@start) { @best_score <= score(@start) }
  // Nor is it worse than just standing those blocks up where they lie.
  claim if is_filled(@start) { @best_score <= score(stood_up(@start)) }
  // So moving blocks about never loses a size that was reached.
  claim if is_filled(@start) and is_stood_up(@start) and not score(@start).misses_size {
    not @best_score.misses_size
  }

// A marked block that's upright, or in the basket, is never turned by a suggestion.
pub proof fn never_tips_over(search: Search, id: BlockId) {
  require search.start.blocks.get(id)?.keeps_upright == true
  claim if search.start.layout.turn_of(id) == :upright {
    search.best.layout.turn_of(id) == :upright
  }
}

pub fn Search.new(quilt: Quilt, seed: Int) -> Search {
  claim identical(result.start, quilt)

  stood = stood_up(quilt)
  full = filled(stood)
  first = head_start(stood)
  proof respect_carries(quilt, stood, full)
  proof respect_carries(quilt, stood, first)
  first_trial = trial(first)
  best = if first_trial.score < score(full) { first } else { full }
  Search {
    start: quilt,
    best_score: score(best),
    best,
    current: first,
    current_trial: first_trial,
    free_spots: quilt.layout.spots().filter(spot => not quilt.layout.is_pinned(spot)),
    rng: random.new(seed),
  }
}

// Tries one change. `progress` runs from 0 to 1 over the whole search, and the further along it is,
// the less often a change for the worse is kept.
pub fn Search.step(edit self, progress: F64) {
  claim identical(@start, old @start)
  claim @best_score <= old @best_score

  change = @random_change() else return
  undo = change.make(edit @current)
  if not @keeps_change(progress) { undo.make(edit @current) }
}

// Returns none if every spot is pinned. Exchanges are only tried while the size is missed.
fn Search.random_change(edit self) -> Change? {
  claim identical(self, Search { ..old self, rng: @rng })
  claim if result is some(change) { change.is_allowed(@start, @current) }

  here = try @rng.choice(@free_spots)
  may_exchange = @current_trial.score.misses_size and is_brought_in(@start, @current, here)
  if may_exchange and @rng.chance(0.25) and @rng.choice(stand_ins(@current, here)) is some(block) {
    return Change.exchange(Exchange { spot: here, block, turn: random_turn(edit @rng) })
  }

  there = if @rng.chance(0.25) { here } else { try @rng.choice(@free_spots) }
  (turn_here, turn_there) = (random_turn(edit @rng), random_turn(edit @rng))
  if there == here { return Change.turn(here, turn_here.then(turn_there)) }
  Change.swap(Swap { here, there, turn_here, turn_there })
}

fn random_turn(edit rng: random.Rng) -> Turn { Turn.all[rng.below(4)] }

// Weighs the change that has just been made to `current`. If it isn't kept, the caller takes it
// back.
fn Search.keeps_change(edit self, progress: F64) -> Bool {
  claim identical(@start, old @start) and identical(@current, old @current)
  claim @best_score <= old @best_score

  tried = trial(@current)
  if tried.score < @best_score { (@best, @best_score) = (@current, tried.score) }
  heat = first_heat * (last_heat / first_heat).pow(progress)
  gain = energy(@current_trial, @start, progress) - energy(tried, @start, progress)
  is_kept = @rng.float() < (gain / heat).exp()
  if is_kept { @current_trial = tried }
  is_kept
}

// The search trades a score's parts off smoothly, with a flag worth about five strips.
fn energy(tried: Trial, quilt: Quilt, progress: F64) -> F64 {
  // One turn can widen every frame, and that mustn't outweigh a flag.
  area_per_flag = if quilt.has_frames() { 1_000_000.0 } else { 20_000.0 }
  faults = F64(tried.score.flags)
    + F64(tried.score.strips) / 5.0
    + F64(tried.score.filler_area) / area_per_flag
  if not tried.score.misses_size { return faults }

  // It never lets go of the size, and minds little else until it has that. If it hasn't by halfway,
  // it spends the rest of its time on the flags.
  1000.0 + if progress < 0.5 { F64(tried.gap) / 2.0 + faults / 4.0 } else { faults }
}

// Makes the suggestion ready to show. The random steps may have overlooked the one exchange that
// reaches the size, so this tries them all.
pub fn Search.finish(edit self) {
  claim identical(@start, old @start)
  claim @best_score <= old @best_score
  claim if @best_score.misses_size { no_exchange_reaches_size(@start, @best) }

  @straighten()
  if not @best_score.misses_size { return }
  exchange = exchange_for_size(@start, @best) else return
  proof exchange_respects(@start, @best, exchange)
  reached = exchanged(@best, exchange)
  (@best, @best_score) = (reached, score(reached))
  @straighten()
}

// The search leaves many turns that make no difference, and each is a chance for a mistake at the
// sewing machine. This stands every block upright that does as well that way.
fn Search.straighten(edit self) {
  claim identical(@start, old @start)
  claim @best_score <= old @best_score

  for spot in copy @free_spots {
    invariant identical(@start, old @start) and respects(@start, @best)

    turn = (@best.layout.placed.get(spot) else continue).turn
    var straightened = copy @best
    turn_unless_marked(edit straightened, spot, turn.undone())
    tried = score(straightened)
    if tried <= @best_score { (@best, @best_score) = (straightened, tried) }
  }
}
