// Draws fabrics and blocks.
import ../rules/block { Block, FabricId, Turn }
import ../rules/fabric { Fabric }
import ./motifs

// Defines a paint for each fabric. It's drawn once, and every picture on the page refers to it.
pub view Paints(fabrics: Map<FabricId, Fabric>) {
  <svg class="paints" aria-hidden="true">
    <defs>
      for id, fabric in fabrics key id { <Paint id="fabric-{id}" fabric={fabric}/> }
      <radialGradient id="loft" r="0.75">
        <stop offset="0.55" stop-color="#2b1a0c" stop-opacity="0"/>
        <stop offset="1" stop-color="#2b1a0c" stop-opacity="0.2"/>
      </radialGradient>
    </defs>
  </svg>
}

view Paint(id: HtmlName, fabric: Fabric) {
  color = fabric.color

  <pattern id={id} width="10" height="10" patternUnits="userSpaceOnUse">
    <rect x="-1" y="-1" width="12" height="12" fill="rgb({color.red} {color.green} {color.blue})"/>
    <g class="ink" class.on-light={color.is_light()}>
      match fabric.print {
        :solid => {}
        :dots => {
          <circle cx="2.5" cy="2.5" r="0.9"/>
          <circle cx="7.5" cy="7.5" r="0.9"/>
        }
        :calico => <path d="M3 1l.6 1.4L5 3l-1.4 .6L3 5l-.6-1.4L1 3l1.4-.6zM7.5 7h1v1h-1zM8 2h.6v.6H8zM2.5 8h.6v.6h-.6z"/>
        :ticking => <path d="M1 0h1.2v10H1zM3 0h.4v10H3zM6 0h1.2v10H6zM8 0h.4v10H8z" opacity="0.7"/>
        :gingham => {
          <rect width="5" height="10" opacity="0.45"/>
          <rect width="10" height="5" opacity="0.45"/>
        }
      }
    </g>
  </pattern>
}

pub view Swatch(fabric: FabricId) {
  <svg class="swatch" viewBox="0 0 24 24" aria-hidden="true">
    <rect width="24" height="24" fill="url(#fabric-{fabric})"/>
  </svg>
}

// A length of a fabric that hasn't been saved yet.
pub view Trial(fabric: Fabric) {
  <svg class="trial" viewBox="0 0 160 30" aria-hidden="true">
    <Paint id="trial" fabric={fabric}/>
    <rect width="160" height="30" fill="url(#trial)"/>
  </svg>
}

// A block's patches, upright and centered on the origin.
pub view Patchwork(block: Block, width: Int, height: Int) {
  <g
    class="patchwork"
    transform="scale({F64(width) / 120.0} {F64(height) / 120.0}) translate(-60 -60)"
  >
    for i, patch in motifs.patches(block.pattern) key i {
      <polygon
        points={patch.points(block.id)}
        fill="url(#fabric-{motifs.fabric_of(block, patch.part)})"
      />
    }
    <rect class="stitches" x="5" y="5" width="110" height="110"/>
    <rect class="loft" width="120" height="120" fill="url(#loft)"/>
  </g>
}

// A block by itself, in a square picture.
pub view Thumbnail(block: Block, turn: Turn = :upright) {
  (width, height) = (block.outline.width, block.outline.height)
  half = F64(max(width, height)) / 2.0

  <svg class="thumbnail" viewBox="{-half} {-half} {half * 2.0} {half * 2.0}" aria-hidden="true">
    <g transform="rotate({turn.quarters * 90})">
      <Patchwork block={block} width={width} height={height}/>
    </g>
  </svg>
}
