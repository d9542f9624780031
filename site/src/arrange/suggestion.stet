// The button that asks for a better arrangement.
import icons { Icon }
import widgets/toasts
import ../rules/inches
import ../rules/suggest/score { Score, score }
import ../rules/suggest/search { Search }
import ../state/document
import ../state/hand

const rounds = 90
const steps_in_round = 200
const overtaken = "The quilt changed, so the search was stopped."

var rounds_done = 0

pub action find() {
  skip if running

  var search = Search(document.quilt, Random.below(1 << 30))
  for round in 0..rounds {
    @rounds_done = round
    _ = await Window.next_frame()

    // An answer for the quilt as it was could move a block that has been pinned since.
    if document.quilt != search.start { return toasts.show(overtaken) }

    for _ in 0..steps_in_round { search.step(F64(round) / F64(rounds)) }
  }

  if search.best == search.start {
    has_pins = search.start.layout.placed.any((_, placed) => placed.is_pinned)
    has_faults = search.best_score.flags > 0
      or search.best_score.misses_size
      or not search.best.marked_but_turned().is_empty()
    advice = if has_pins and has_faults { " Unpinning a block may help." } else { "" }
    return toasts.show("No better layout turned up.{advice}")
  }

  search.finish()
  if not document.replace_with(search.best, search.start) { return toasts.show(overtaken) }
  hand.choose(none)
  toasts.show(outcome(search) + upright_news(search) + size_news(search), kind: :success)
}

// A fuller wall has more to flag and to even up, so it isn't compared with the emptier one.
fn outcome(search: Search) -> Text {
  after = search.best_score
  added = search.best.layout.placed.size - search.start.layout.placed.size
  if added > 0 {
    blocks = added.with_noun("block", "blocks")
    flags = after.flags.with_noun("flag", "flags")
    strips = after.strips.with_noun("filler strip", "filler strips")
    return "Placed {blocks} from the basket. The quilt has {flags} and {strips}."
  }

  comparison(score(search.start), after)
}

fn comparison(before: Score, after: Score) -> Text {
  strips = if before.flags != after.flags and before.strips != after.strips {
    "from {before.strips} to {after.strips}"
  } else {
    movement(before.strips, after.strips)
  }

  "Flags {movement(before.flags, after.flags)}, and filler strips {strips}."
}

fn movement(before: Int, after: Int) -> Text {
  if before == after { "stayed at {after}" } else { "went from {before} to {after}" }
}

fn upright_news(search: Search) -> Text {
  stood = search.start.marked_but_turned().count(id => search.best.layout.turn_of(id) == :upright)
  if stood == 0 { "" } else { " Stood {stood.with_noun("block", "blocks")} upright." }
}

fn size_news(search: Search) -> Text {
  goal = search.best.goal() else return ""
  if search.best_score.misses_size or not score(search.start).misses_size { return "" }
  " It now finishes at {inches.show_size(goal.width, goal.height)}."
}

pub view Suggestion() {
  <section aria-label="Suggestion">
    <button
      class="primary"
      disabled={document.quilt.blocks.is_empty()}
      on.click={if find.running { find.stop() } else { find() }}
    >
      <Icon name={icons.sparkles}/>
      if find.running { "Stop looking" } else { "Suggest a layout" }
    </button>
    <div class="note">
      if find.running {
        <progress aria-label="Looking for a layout" value={@rounds_done} max={rounds}></progress>
      } else {
        <small>"Pinned blocks stay. Nothing is trimmed."</small>
      }
    </div>
  </section>
}
