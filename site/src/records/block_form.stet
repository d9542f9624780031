// The dialog in which a block is recorded or corrected.
import router
import text_search
import widgets/combobox { Combobox }
import widgets/dialog
import widgets/toasts
import ../drawing/cloth { Thumbnail }
import ../field { Field, LengthField, point_out }
import ../rules/block { BlockId }
import ../rules/inches
import ../rules/plan/pieces { finished }
import ../state/document
import ./entry { Entry, EntryField }
import ./painter { Painter, Patterns }
import ./saving { Refusal }
import ./seen { Seen, change_if_same }

const example_length = "e.g. 12 3/8"

data Opened { first: Entry, is_new: Bool }

var opened: Opened? = none

pub fn open_new() {
  @opened = Opened { first: Entry.blank(document.quilt), is_new: true }
}

pub fn open(id: BlockId) {
  block = document.quilt.blocks.get(id) else return
  @opened = Opened { first: Entry.of(block, document.quilt), is_new: false }
}

pub view BlockDialog() {
  if @opened is some(it) {
    <BlockForm first={it.first} is_new={it.is_new} on.close={@opened = none}/>
  }
}

view BlockForm(first: Entry, is_new: Bool, on.close) {
  var entry = first
  var untouched = first
  live seen = if is_new { Seen.nothing } else { Seen.block(first.look) }

  // Problems aren't pointed out until the first try at saving.
  var was_tried = false
  live makers = document.quilt.makers().filter(maker => text_search.contains(maker, @entry.maker))

  task guard_entry {
    run while @entry != @untouched

    await router.ask_before_leaving("Leave without saving this block?")
  }

  fn problem(field: EntryField) -> Text? {
    if @was_tried { @entry.problem(field) } else { none }
  }

  fn save() -> Bool {
    @was_tried = true
    if @entry.first_refused() is some(mistake) {
      point_out(mistake.field.name)
      return false
    }

    (typed, is_adding) = (copy @entry, is_new)
    saving = change_if_same(@seen, quilt => typed.save(edit quilt, is_new: is_adding))
    match saving {
      :refused(why) => refuse(why)
      :saved(id) => if is_new {
        toasts.show(
          "Block #{id} is in the basket. Pin that number to its top edge.",
          kind: :success,
        )
      }
    }

    saving is :saved(_)
  }

  fn save_and_go_on() {
    if not save() { return }
    @entry = Entry { ..@entry, width: "", height: "" }
    @entry.look.keeps_upright = false
    @untouched = @entry
    @was_tried = false
    Window.focus("maker")
  }

  fn delete() {
    id = first.look.id
    saving = change_if_same<BlockId>(@seen, quilt => {
      quilt.remove_block(id)
      :saved(id)
    })

    if saving is :refused(why) { return refuse(why) }
    toasts.show("Deleted {first.look.title()}. Undo brings it back.")
    on.close()
  }

  <dialog.AlertDialog class="block-form" aria-labelledby="block-title" on.close={on.close()}>
    <form on.submit={if save() { on.close() }}>
      <h2 id="block-title">
        if is_new {
          "Add block #{document.quilt.next_block}"
        } else {
          "Edit block #{first.look.id}"
        }
      </h2>
      <Preview entry={@entry}/>
      <div class="fields">
        <div class="facts">
          <Field id="maker" label="Maker" problem={problem(:maker)}>
            <Combobox
              id="maker"
              autofocus
              maxlength="40"
              aria-invalid={problem(:maker) is not none}
              text={@entry.maker}
              options={@makers}
              on.input={@entry.maker = value}
              on.pick={@entry.maker = value}
            >
              view row(maker) { {maker} }
            </Combobox>
          </Field>
          <LengthField
            id="width"
            label="Width"
            typed={edit @entry.width}
            problem={problem(:width)}
            placeholder={example_length}
          />
          <LengthField
            id="height"
            label="Height"
            typed={edit @entry.height}
            problem={problem(:height)}
            placeholder={example_length}
          />
        </div>
        <label>
          <input type="checkbox" checked={edit @entry.look.keeps_upright}/>
          "Keep upright"
        </label>
        <Patterns entry={edit @entry}/>
        <Painter entry={edit @entry}/>
      </div>
      <footer>
        if not is_new {
          <button type="button" class="ghost delete" on.click={delete()}>"Delete"</button>
        }
        <button type="button" class="ghost" on.click={on.close()}>"Cancel"</button>
        if is_new {
          <button type="button" on.click={save_and_go_on()}>"Save and add another"</button>
        }
        <button class="primary">"Save block"</button>
      </footer>
    </form>
  </dialog.AlertDialog>
}

fn refuse(why: Refusal) { toasts.show(why.message("block"), kind: :error) }

view Preview(entry: Entry) {
  <figure>
    <div class="picture"><Thumbnail block={entry.preview()}/></div>
    <figcaption>
      if entry.block() is some(block) {
        sewing = document.quilt.sewing
        "It finishes at {inches.show_size(finished(block.outline.width, sewing), finished(block.outline.height, sewing))}."
      } else {
        "Measure in inches, from raw edge to raw edge."
      }
    </figcaption>
  </figure>
}
