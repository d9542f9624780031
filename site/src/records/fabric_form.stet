// The dialog in which a fabric is added or changed.
import router
import unicode
import widgets/dialog
import ../drawing/cloth { Trial }
import ../field { Field, point_out }
import ../rules/block { FabricId }
import ../rules/fabric { Color, Fabric, Print }
import ../rules/quilt { Quilt }
import ../state/document

const new_fabric = Fabric { name: "", color: Color { red: 122, green: 59, blue: 105 } }
const no_name = "Give the fabric a name."
const name_taken = "There's already a fabric by that name."

const changed_elsewhere =
  "This fabric was changed or deleted in another tab. Cancel, and look at it again."

// `id` is none for a new fabric.
pub view FabricForm(id: FabricId?, on.save: FabricId, on.close) {
  var opened_with = saved_or_new(id)
  var fabric = saved_or_new(id)
  var problem: Text? = none

  task guard_entry {
    run while @fabric != @opened_with

    await router.ask_before_leaving("Leave without saving this fabric?")
  }

  fn refuse(why: Str) {
    @problem = why
    point_out("fabric-name")
  }

  fn save() {
    (target, seen) = (id, copy @opened_with)
    named = Fabric { ..@fabric, name: unicode.trim(@fabric.name) }
    match document.change(quilt => store(edit quilt, target, seen, named)) {
      :refused(message) => refuse(message)
      :stored(stored) => {
        on.save(stored)
        on.close()
      }
    }
  }

  fn delete(old_id: FabricId) {
    seen = copy @opened_with
    is_deleted = document.change(quilt => {
      if quilt.fabrics.has(old_id) and has_changed(quilt, old_id, seen) { return false }
      quilt.remove_fabric(old_id)
      true
    })

    if is_deleted { on.close() } else { refuse(changed_elsewhere) }
  }

  <dialog.AlertDialog aria-labelledby="fabric-title" on.close={on.close()}>
    <form on.submit={save()}>
      <h2 id="fabric-title">
        if id is none { "Add a fabric" } else { "Edit fabric" }
      </h2>
      <Trial fabric={@fabric}/>
      <Field id="fabric-name" label="Name" problem={@problem}>
        <input
          id="fabric-name"
          autofocus
          maxlength="40"
          autocomplete="off"
          aria-invalid={@problem == no_name or @problem == name_taken}
          value={edit @fabric.name}
        />
      </Field>
      <div class="pair">
        <label>
          "Color"
          <input
            type="color"
            value={@fabric.color.hex()}
            on.input={@fabric.color = Color.from_hex(value) else return}
          />
        </label>
        <label>
          "Print"
          <select value={edit @fabric.print}>
            for print in Print.all { <option value={print.name}>{print.label}</option> }
          </select>
        </label>
      </div>
      <footer>
        if id is some(old_id) {
          if document.quilt.is_fabric_used(old_id) {
            <small class="delete muted">"It's in use, so it can't be deleted."</small>
          } else {
            <button type="button" class="ghost delete" on.click={delete(old_id)}>"Delete"</button>
          }
        }
        <button type="button" class="ghost" aria-label="Cancel fabric" on.click={on.close()}>
          "Cancel"
        </button>
        <button class="primary">"Save fabric"</button>
      </footer>
    </form>
  </dialog.AlertDialog>
}

fn saved_or_new(id: FabricId?) -> Fabric {
  document.quilt.fabrics.get(id else return new_fabric) else new_fabric
}

type Outcome = stored(FabricId) | refused(Text)

// A form holds the whole fabric as it was `seen`, so it would take back another tab's correction,
// or its deletion.
fn has_changed(quilt: Quilt, id: FabricId?, seen: Fabric) -> Bool {
  id is some(known) and quilt.fabrics.get(known) != seen
}

fn store(edit quilt: Quilt, id: FabricId?, seen: Fabric, fabric: Fabric) -> Outcome {
  if has_changed(quilt, id, seen) { return :refused(changed_elsewhere) }
  if fabric.name.is_empty() { return :refused(no_name) }

  // One fabric that was entered twice would never be flagged for meeting itself.
  if quilt.fabric_named(fabric.name) is some(other) and id != other { return :refused(name_taken) }

  stored = quilt.store_fabric(id, fabric)
    else return :refused("This quilt has no numbers left for a new fabric.")
  :stored(stored)
}
