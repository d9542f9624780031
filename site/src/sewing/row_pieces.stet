// One row's pieces as they're laid out before sewing, at their cut sizes and a little apart.
import ../drawing/cloth { Patchwork }
import ../rules/layout { Placed, Spot }
import ../rules/plan { Cut, Row, Unit }
import ../state/document

const gap = 4
const tallest_rems = 26.0

fn spread_width(unit: Unit) -> Int {
  unit.size.width + gap + if unit.beside is some(strip) { strip.width + gap } else { 0 }
}

fn spread_height(unit: Unit) -> Int {
  unit.size.height + if unit.below is some(strip) { strip.height + gap } else { 0 }
}

pub view RowPieces(row: Row, index: Int) {
  height = row.units.map(spread_height).max() else return

  // A row of tall blocks is drawn narrower, so that it fits on a page with its steps.
  rems =
    min(F64(row.units.size * 10), tallest_rems * F64(row.units.sum(spread_width)) / F64(height))

  <ol class="pieces" style.max-width="{rems}rem">
    for column, unit in row.units key column {
      <li style.flex-grow={spread_width(unit)}>
        <svg viewBox="0 0 {spread_width(unit)} {height}" aria-hidden="true">
          <UnitPieces unit={unit}/>
        </svg>
        <Caption spot={Spot { row: index, column }} placed={unit.placed}/>
      </li>
    }
  </ol>
}

view UnitPieces(unit: Unit) {
  if unit.placed is some(placed) {
    block = document.quilt.blocks.get(placed.block) else return
    <g transform="translate({F64(unit.size.width) / 2.0} {F64(unit.size.height) / 2.0}) rotate({placed.turn.quarters * 90})">
      <Patchwork block={block} width={block.outline.width} height={block.outline.height}/>
    </g>
  } else {
    <Filler cut={unit.size} x={0} y={0}/>
  }
  if unit.below is some(strip) { <Filler cut={strip} x={0} y={unit.size.height + gap}/> }
  if unit.beside is some(strip) { <Filler cut={strip} x={unit.size.width + gap} y={0}/> }
}

view Filler(cut: Cut, x: Int, y: Int) {
  <rect
    class="filler"
    x={x}
    y={y}
    width={cut.width}
    height={cut.height}
    fill="url(#fabric-{document.quilt.filler})"
  />
}

view Caption(spot: Spot, placed: Placed?) {
  <p class="caption">
    if placed is some(it) and document.quilt.blocks.get(it.block) is some(block) {
      <strong>"#{block.id} {block.maker}"</strong>
      <span>"{spot.name()}, {it.turn.label}"</span>
    } else {
      <strong>"Plain patch"</strong>
      <span>{spot.name()}</span>
    }
  </p>
}
