// One row's pieces as they're laid out before sewing, at their cut sizes and a little apart.
import ../drawing/cloth { Patchwork }
import ../rules/layout { Placed, Spot }
import ../rules/plan { Cut, Row, Unit }
import ../state/document

const gap = 4
const tallest_rems = 26.0
const page_rems = 44.0

fn spread_width(unit: Unit) -> Int {
  unit.size.width + gap + if unit.beside is some(strip) { strip.width + gap } else { 0 }
}

fn spread_height(unit: Unit) -> Int {
  unit.size.height + if unit.below is some(strip) { strip.height + gap } else { 0 }
}

// The most that a caption needs for its longest word. Six letters in bold are as wide as "upright",
// and a word of more than fourteen may be broken.
fn caption_rems(maker: Str) -> F64 {
  letters = maker.words().list().map(word => word.char_count()).max() else 0
  F64(letters.clamp(6, 14)) * 0.52 + 0.5
}

// If a row's names are all very long, they share what there is, and leave some for the pictures.
fn caption_rooms(row: Row, index: Int) -> List<F64> {
  wanted = List.filled_by(
    row.units.size,
    column => caption_rems(document.quilt.block_at(Spot { row: index, column })?.maker else ""),
  )
  most = page_rems - 3.0
  if wanted.sum() <= most { wanted } else { wanted.map(it => min(it, most / F64(wanted.size))) }
}

// How much of the page's width an eighth of an inch can have, if each unit takes the wider of its
// picture and its caption.
fn page_share(row: Row, rooms: [F64]) -> F64 {
  units = List
    .filled_by(rooms.size, i => (F64(spread_width(row.units[i])), rooms[i]))
    .sorted_by(((width, room)) => width / room)
  var share = 1.0
  for narrow in 0..units.size {
    left = 1.0 - units[..narrow].sum(it => it.1) / page_rems
    share = min(share, left / units[narrow..].sum(it => it.0))
  }

  share
}

pub view RowPieces(row: Row, index: Int) {
  height = row.units.map(spread_height).max() else return
  rooms = caption_rooms(row, index)

  // A row of tall blocks is drawn smaller, so that it fits on a page with its steps.
  rems =
    min(F64(row.units.size * 10) / F64(row.units.sum(spread_width)), tallest_rems / F64(height))

  <ol class="pieces" style.--eighth="min({rems}rem, {page_share(row, rooms) * 100.0}cqw)">
    for column, unit in row.units key column {
      <li style.--eighths={spread_width(unit)} style.--room="{rooms[column]}rem">
        <svg viewBox="0 0 {spread_width(unit)} {height}" aria-hidden="true">
          <UnitPieces unit={unit}/>
        </svg>
        <Caption spot={Spot { row: index, column }} placed={unit.placed}/>
      </li>
    }
  </ol>
}

view UnitPieces(unit: Unit) {
  if unit.placed is some(placed) {
    block = document.quilt.blocks.get(placed.block) else return
    <g transform="translate({F64(unit.size.width) / 2.0} {F64(unit.size.height) / 2.0}) rotate({placed.turn.quarters * 90})">
      <Patchwork block={block} width={block.outline.width} height={block.outline.height}/>
    </g>
  } else {
    <Filler cut={unit.size} x={0} y={0}/>
  }
  if unit.below is some(strip) { <Filler cut={strip} x={0} y={unit.size.height + gap}/> }
  if unit.beside is some(strip) { <Filler cut={strip} x={unit.size.width + gap} y={0}/> }
}

view Filler(cut: Cut, x: Int, y: Int) {
  <rect
    class="filler"
    x={x}
    y={y}
    width={cut.width}
    height={cut.height}
    fill="url(#fabric-{document.quilt.filler})"
  />
}

view Caption(spot: Spot, placed: Placed?) {
  <p class="caption">
    if placed is some(it) and document.quilt.blocks.get(it.block) is some(block) {
      <strong>"#{block.id} {block.maker}"</strong>
      <span>"{spot.name()}, {it.turn.label}"</span>
    } else {
      <strong>"Plain patch"</strong>
      <span>{spot.name()}</span>
    }
  </p>
}
