// The dialog in which a fabric is added or changed.
import router
import unicode
import widgets/dialog
import ../drawing/cloth { Trial }
import ../field { Field, point_out }
import ../rules/block { FabricId }
import ../rules/fabric { Color, Fabric, Print }
import ../rules/quilt { Quilt }
import ../state/document
import ./saving { Refusal, Saving }
import ./seen { Seen, change_if_same }

const new_fabric = Fabric { name: "", color: Color { red: 122, green: 59, blue: 105 } }

// `id` is none for a new fabric.
pub view FabricForm(id: FabricId?, on.save: FabricId, on.close) {
  var opened_with = saved_or_new(id)
  var fabric = saved_or_new(id)
  var refusal: Refusal? = none
  live seen = if id is some(known) { Seen.fabric(known, @opened_with) } else { Seen.nothing }

  task guard_entry {
    run while @fabric != @opened_with

    await router.ask_before_leaving("Leave without saving this fabric?")
  }

  fn refuse(why: Refusal) {
    @refusal = why
    point_out("fabric-name")
  }

  fn save() {
    (target, named) = (id, Fabric { ..@fabric, name: unicode.trim(@fabric.name) })
    match change_if_same(@seen, quilt => store(edit quilt, target, named)) {
      :refused(why) => refuse(why)
      :saved(stored) => {
        on.save(stored)
        on.close()
      }
    }
  }

  fn delete(old_id: FabricId) {
    saving = change_if_same<FabricId>(@seen, quilt => {
      quilt.remove_fabric(old_id)
      :saved(old_id)
    })

    // If another tab has deleted it too, there's nothing to complain of.
    if saving is :refused(why) and document.quilt.fabrics.has(old_id) { return refuse(why) }
    on.close()
  }

  <dialog.AlertDialog aria-labelledby="fabric-title" on.close={on.close()}>
    <form on.submit={save()}>
      <h2 id="fabric-title">
        if id is none { "Add a fabric" } else { "Edit fabric" }
      </h2>
      <Trial fabric={@fabric}/>
      <Field id="fabric-name" label="Name" problem={@refusal?.message("fabric")}>
        <input
          id="fabric-name"
          autofocus
          maxlength="40"
          autocomplete="off"
          aria-invalid={@refusal is some(:mistyped(_))}
          value={edit @fabric.name}
        />
      </Field>
      <div class="pair">
        <label>
          "Color"
          <input
            type="color"
            value={@fabric.color.hex()}
            on.input={@fabric.color = Color.from_hex(value) else return}
          />
        </label>
        <label>
          "Print"
          <select value={edit @fabric.print}>
            for print in Print.all { <option value={print.name}>{print.label}</option> }
          </select>
        </label>
      </div>
      <footer>
        if id is some(old_id) {
          if document.quilt.is_fabric_used(old_id) {
            <small class="delete muted">"It's in use, so it can't be deleted."</small>
          } else {
            <button type="button" class="ghost delete" on.click={delete(old_id)}>"Delete"</button>
          }
        }
        <button type="button" class="ghost" aria-label="Cancel fabric" on.click={on.close()}>
          "Cancel"
        </button>
        <button class="primary">"Save fabric"</button>
      </footer>
    </form>
  </dialog.AlertDialog>
}

fn saved_or_new(id: FabricId?) -> Fabric {
  document.quilt.fabrics.get(id else return new_fabric) else new_fabric
}

fn store(edit quilt: Quilt, id: FabricId?, fabric: Fabric) -> Saving<FabricId> {
  if fabric.name.is_empty() { return :refused(:mistyped("Give the fabric a name.")) }

  // One fabric that was entered twice would never be flagged for meeting itself.
  if quilt.fabric_named(fabric.name) is some(other) and id != other {
    return :refused(:mistyped("There's already a fabric by that name."))
  }

  if quilt.store_fabric(id, fabric) is some(stored) { return :saved(stored) }
  :refused(if id is none { :no_numbers_left } else { :changed_elsewhere })
}
