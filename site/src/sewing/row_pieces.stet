// One row's pieces as they're laid out before sewing, at their cut sizes and a little apart.
import ../drawing/cloth { Patchwork }
import ../rules/layout { Placed, Spot }
import ../rules/plan/pieces { Cut, Row, Unit }
import ../rules/surround { Surround }
import ../state/document

const gap = 4
const tallest_rems = 26.0
const framing_step_rems = 2.0
const page_rems = 44.0

// The widths that a frame's strips are cut, as (left, right, top, bottom).
fn cut_widths(frame: Surround) -> (Int, Int, Int, Int) {
  [left, right, top, bottom] = frame.strips() else panic("a frame has four strips")
  (left.width, right.width, top.width, bottom.width)
}

// Two frames are further apart than a frame's own pieces.
fn spread_width(unit: Unit) -> Int {
  if unit.framing(document.top.sewing) is some(frame) {
    (left, right, _, _) = cut_widths(frame)
    return left + unit.size.width + right + 5 * gap
  }

  unit.size.width + gap + if unit.beside is some(strip) { strip.width + gap } else { 0 }
}

fn spread_height(unit: Unit) -> Int {
  if unit.framing(document.top.sewing) is some(frame) {
    (_, _, top, bottom) = cut_widths(frame)
    return top + unit.size.height + bottom + 2 * gap
  }

  unit.size.height + if unit.below is some(strip) { strip.height + gap } else { 0 }
}

// The most that a caption needs for its longest word. Six letters in bold are as wide as "upright",
// and a word of more than fourteen may be broken.
fn caption_rems(maker: Str) -> F64 {
  letters = maker.words().list().map(word => word.char_count()).max() else 0
  F64(letters.clamp(6, 14)) * 0.52 + 0.5
}

// If a row's names are all very long, they share what there is, and leave some for the pictures.
fn caption_rooms(row: Row, index: Int) -> List<F64> {
  wanted = List.filled_by(
    row.units.size,
    column => caption_rems(document.quilt.block_at(Spot { row: index, column })?.maker else ""),
  )
  most = page_rems - 3.0
  if wanted.sum() <= most { wanted } else { wanted.map(it => min(it, most / F64(wanted.size))) }
}

// How much of the page's width an eighth of an inch can have, if each unit takes the wider of its
// picture and its caption.
fn page_share(row: Row, rooms: [F64]) -> F64 {
  units = List
    .filled_by(rooms.size, i => (F64(spread_width(row.units[i])), rooms[i]))
    .sorted_by(((width, room)) => width / room)
  var share = 1.0
  for narrow in 0..units.size {
    left = 1.0 - units[..narrow].sum(it => it.1) / page_rems
    share = min(share, left / units[narrow..].sum(it => it.0))
  }

  share
}

pub view RowPieces(row: Row, index: Int) {
  height = row.units.map(spread_height).max() else return
  rooms = caption_rooms(row, index)

  // A row of tall blocks is drawn smaller, so that it fits on a page with its steps.
  tallest = tallest_rems - framing_step_rems * F64(row.units.count(unit => unit.frame is not none))
  rems = min(F64(row.units.size * 10) / F64(row.units.sum(spread_width)), tallest / F64(height))

  <ol class="pieces" style.--eighth="min({rems}rem, {page_share(row, rooms) * 100.0}cqw)">
    for column, unit in row.units key column {
      <li style.--eighths={spread_width(unit)} style.--room="{rooms[column]}rem">
        <svg viewBox="0 0 {spread_width(unit)} {height}" aria-hidden="true">
          if unit.framing(document.top.sewing) is some(frame) {
            <FramedPieces unit={unit} frame={frame}/>
          } else {
            <UnitPieces unit={unit}/>
          }
        </svg>
        <Caption spot={Spot { row: index, column }} placed={unit.placed}/>
      </li>
    }
  </ol>
}

view FramedPieces(unit: Unit, frame: Surround) {
  (left, _, top, _) = cut_widths(frame)
  (x, y) = (left + gap, top + gap)
  ends_x = gap + 2 * document.top.sewing.seam

  <g transform="translate({x} {y})"><UnitPieces unit={unit}/></g>
  for strip in frame.strips() key strip.side {
    match strip.side {
      :left => <Filler cut={strip.cut()} x={0} y={y}/>
      :right => <Filler cut={strip.cut()} x={x + unit.size.width + gap} y={y}/>
      :top => <Filler cut={strip.cut()} x={ends_x} y={0}/>
      :bottom => <Filler cut={strip.cut()} x={ends_x} y={y + unit.size.height + gap}/>
    }
  }
}

view UnitPieces(unit: Unit) {
  if unit.placed is some(placed) {
    block = document.quilt.blocks.get(placed.block) else return
    <g transform="translate({F64(unit.size.width) / 2.0} {F64(unit.size.height) / 2.0}) rotate({placed.turn.quarters * 90})">
      <Patchwork block={block} width={block.outline.width} height={block.outline.height}/>
    </g>
  } else {
    <Filler cut={unit.size} x={0} y={0}/>
  }
  if unit.below is some(strip) { <Filler cut={strip} x={0} y={unit.size.height + gap}/> }
  if unit.beside is some(strip) { <Filler cut={strip} x={unit.size.width + gap} y={0}/> }
}

view Filler(cut: Cut, x: Int, y: Int) {
  <rect
    class="filler"
    x={x}
    y={y}
    width={cut.width}
    height={cut.height}
    fill="url(#fabric-{document.quilt.filler})"
  />
}

view Caption(spot: Spot, placed: Placed?) {
  <p class="caption">
    if placed is some(it) and document.quilt.blocks.get(it.block) is some(block) {
      <strong>"#{block.id} {block.maker}"</strong>
      <span>"{spot.name()}, {it.turn.label}"</span>
    } else {
      <strong>"Plain patch"</strong>
      <span>{spot.name()}</span>
    }
  </p>
}
