// The controls for a block's pattern and fabrics.
import icons { Icon }
import ../drawing/cloth { Swatch, Thumbnail }
import ../drawing/motifs { Part }
import ../rules/block { Block, FabricId, Pattern }
import ../state/document
import ./entry { Entry }
import ./fabric_form { FabricForm }

const all_edges: List<Part> = [:top, :right, :bottom, :left]

pub view Patterns(edit entry: Entry) {
  <fieldset>
    <legend>"Pattern: " <span>{@entry.look.pattern.label}</span></legend>
    <div class="patterns">
      for pattern in Pattern.all {
        <button
          type="button"
          class="choice plain"
          aria-label={pattern.label}
          data-tip={pattern.label}
          aria-pressed={@entry.look.pattern == pattern}
          on.click={@entry.look.pattern = pattern}
        >
          <Thumbnail block={Block { ..@entry.look, pattern }}/>
        </button>
      }
    </div>
  </fieldset>
}

pub view Painter(edit entry: Entry) {
  var parts = all_edges
  var is_adding = false

  fn paint(fabric: FabricId) {
    for part in copy @parts { @entry.paint(part, fabric, document.quilt) }
  }

  fn has_fabric(part: Part, id: FabricId) -> Bool {
    motifs.fabric_of(@entry.look, part) == id and @entry.is_as_chosen(part, document.quilt)
  }

  fn name_of(part: Part) -> Text {
    if @entry.is_as_chosen(part, document.quilt) {
      @entry.chosen[Int(part)].name
    } else {
      "Choose again"
    }
  }

  <fieldset>
    <legend>"Colors: " <span>"choose a part, and then its fabric"</span></legend>
    <div class="parts">
      <button
        type="button"
        class="part all"
        aria-pressed={@parts == all_edges}
        on.click={@parts = all_edges}
      >
        "All four edges"
      </button>
      for part in Part.all {
        fabric = motifs.fabric_of(@entry.look, part)
        <button
          type="button"
          class="part"
          aria-label={part.label}
          aria-pressed={@parts == [part]}
          on.click={@parts = [part]}
        >
          <Swatch fabric={fabric}/>
          <span>
            {part.label} " " <small>{name_of(part)}</small>
          </span>
        </button>
      }
    </div>
    <div class="fabrics">
      for id, fabric in document.quilt.fabrics key id {
        <button
          type="button"
          class="choice plain"
          aria-label={fabric.name}
          data-tip={fabric.name}
          aria-pressed={@parts.all(part => has_fabric(part, id))}
          on.click={paint(id)}
        >
          <Swatch fabric={id}/>
        </button>
      }
      <button type="button" class="small" on.click={@is_adding = true}>
        <Icon name={icons.plus}/>"New fabric"
      </button>
    </div>
    if @is_adding {
      <FabricForm id={none} on.save={paint(value)} on.close={@is_adding = false}/>
    }
  </fieldset>
}
