// The design wall: the quilt top, with a button over each of its spots.
import icons { Icon }
import ../drawing/arrow { Arrow, mark_in_words }
import ../drawing/top { QuiltTop }
import ../rules/inches
import ../rules/layout { Spot }
import ../rules/plan/pieces { Row }
import ../rules/tiles { Tile }
import ../state/document
import ../state/hand
import ./drag
import ./marks { Marks }

pub view Wall(shows_names: Bool) {
  top = document.top

  if top.size_warning() is some(warning) {
    <p class="size-warning alert warning" role="alert">{warning}</p>
  }
  <div
    class="wall"
    class.has-warning={top.missed is not none}
    style.--shape={F64(top.whole_width()) / F64(top.whole_height())}
  >
    <div
      class="column-names"
      aria-hidden="true"
      style.--before={top.border.left}
      style.--after={top.border.right}
    >
      for column, unit in top.rows[0].units key column {
        <span style.flex-grow={unit.finished_width(top.sewing)}>"{column + 1}"</span>
      }
    </div>
    <div
      class="row-names"
      aria-hidden="true"
      style.--before={top.border.top}
      style.--after={top.border.bottom}
    >
      for r, row in top.rows key r {
        <span style.flex-grow={row.height}>{layout.row_name(r)}</span>
      }
    </div>
    <div id="quilt" class="quilt" class.is-carrying={hand.is_carrying}>
      <QuiltTop quilt={document.quilt} plan={top}/>
      for tile in document.laid { <SpotButton tile={tile} shows_name={shows_names}/> }
      <Marks/>
    </div>
    <div class="row-fillers" style.--before={top.border.top} style.--after={top.border.bottom}>
      for r, row in top.rows key r { <RowFiller row={row}/> }
    </div>
    <p class="ruler">
      if document.quilt.has_frames() or document.quilt.border is not none {
        size = inches.show_size(top.whole_width(), top.whole_height())
        <span>"The quilt finishes at " <strong>{size}</strong></span>
      } else {
        <span>"Every row finishes at " <strong>{inches.show(top.width)}</strong></span>
      }
    </p>
  </div>
}

view RowFiller(row: Row) {
  added = row.added_length(document.top.sewing)

  <span class="row-filler" style.flex-grow={row.height}>
    if added > 0 {
      <span><strong>"+{inches.show(added)}"</strong> " " <small>"filler"</small></span>
    }
  </span>
}

pub fn percent(part: Int, whole: Int) -> F64 { F64(part) * 100.0 / F64(whole) }

view SpotButton(tile: Tile, shows_name: Bool) {
  (area, top) = (tile.framed_area(), document.top)
  block = document.quilt.block_at(tile.spot)

  <button
    id="spot-{tile.spot.name()}"
    class="spot plain"
    class.is-empty={block is none}
    class.is-lifted={drag.held is some(id) and tile.placed?.block == id}
    class.is-landing={drag.landing == some(:spot(tile.spot))}
    style.left="{percent(area.x, top.whole_width())}%"
    style.top="{percent(area.y, top.whole_height())}%"
    style.width="{percent(area.width, top.whole_width())}%"
    style.height="{percent(area.height, top.whole_height())}%"
    aria-label={describe(tile)}
    aria-pressed={hand.spot == tile.spot}
    on.keydown={move_focus(tile.spot, event)}
    on.pointerdown={drag.begin(tile.placed?.block, event.handle)}
    on.click={if not drag.caused(event) { hand.press(tile.spot) }}
  >
    if block is some(shown) {
      // The arrow goes with the number, where no flag covers it.
      if shows_name or shown.keeps_upright {
        <span class="tag">
          <b>
            if shown.keeps_upright and tile.placed is some(placed) { <Arrow turn={placed.turn}/> }
            if shows_name { "#{shown.id}" }
          </b>
          if shows_name { " " <span>{shown.maker}</span> }
        </span>
      }
      if tile.placed?.is_pinned == true { <span class="pin"><Icon name={icons.pin}/></span> }
    } else {
      <span>{tile.spot.name()}</span>
    }
  </button>
}

fn move_focus(from: Spot, key: KeyEvent) {
  if key.shift or key.alt or key.ctrl or key.meta { return }
  next = match key.key {
    "ArrowLeft" => Spot { ..from, column: from.column - 1 }
    "ArrowRight" => Spot { ..from, column: from.column + 1 }
    "ArrowUp" => Spot { ..from, row: from.row - 1 }
    "ArrowDown" => Spot { ..from, row: from.row + 1 }
    else => return
  }

  key.prevent_default()
  if document.quilt.layout.has(next) { Window.focus("spot-{next.name()}") }
}

fn describe(tile: Tile) -> Text {
  placed = tile.placed else return "{tile.spot.name()}: empty"
  block = document.quilt.blocks.get(placed.block) else return "{tile.spot.name()}: empty"
  pin = if placed.is_pinned { ", pinned" } else { "" }
  "{tile.spot.name()}: {block.title()} by {block.maker}, {placed.turn.label}{mark_in_words(block)}{pin}"
}
