// The screen that lists the circle's blocks, makers and fabrics.
import icons { Icon }
import ../drawing/cloth { Swatch }
import ../rules/block { FabricId }
import ../state/document
import ./fabric_form { FabricForm }
import ./register { Register }

pub view Records() {
  <div class="records">
    <section aria-label="Blocks">
      <h2>"Blocks " <small>"{document.quilt.blocks.size}"</small></h2>
      <Register/>
    </section>
    <aside>
      <Makers/>
      <Fabrics/>
    </aside>
  </div>
}

view Makers() {
  quilt = document.quilt
  makers = quilt.makers()

  <section aria-label="Makers">
    <h2>"Makers " <small>"{makers.size}"</small></h2>
    if makers.is_empty() {
      <p class="muted">"They're listed here as their blocks come in."</p>
    }
    <ul>
      for maker in makers {
        brought = quilt.blocks.count((_, block) => block.maker == maker)
        spots = quilt.spots_of(maker)
        inside = spots.count(spot => quilt.layout.is_inside(spot))
        <li class="maker">
          <strong>{maker}</strong>
          <small>"{spots.size} of {brought} placed, {inside} inside"</small>
        </li>
      }
    </ul>
  </section>
}

view Fabrics() {
  var is_adding = false
  var editing: FabricId? = none

  quilt = document.quilt

  <section aria-label="Fabrics">
    <div class="heading">
      <h2>"Fabrics " <small>"{quilt.fabrics.size}"</small></h2>
      <button class="small" on.click={@is_adding = true}>
        <Icon name={icons.plus}/>"Add fabric"
      </button>
    </div>
    <ul>
      for id, fabric in quilt.fabrics key id {
        uses = quilt.blocks.count((_, block) => block.uses(id)).with_noun("block", "blocks")
        <li>
          <button class="fabric plain" aria-label="Edit {fabric.name}" on.click={@editing = id}>
            <Swatch fabric={id}/>
            <strong>{fabric.name}</strong>
            <small>
              if id == quilt.filler { "filler, " }
              if quilt.border?.fabric == id { "border, " }
              "{uses}"
            </small>
          </button>
        </li>
      }
    </ul>
    if @is_adding { <FabricForm id={none} on.close={@is_adding = false}/> }
    if @editing is not none { <FabricForm id={@editing} on.close={@editing = none}/> }
  </section>
}
