// Draws the quilt top to scale. One unit is an eighth of an inch.
import ../rules/block { Block, Turn }
import ../rules/plan/plan { Plan }
import ../rules/quilt { Quilt }
import ../rules/tiles { Area, Tile }
import ./cloth { Patchwork }

pub view QuiltTop(quilt: Quilt, plan: Plan) {
  live laid = tiles.tiles(plan)

  <svg
    class="top"
    viewBox="0 0 {plan.whole_width()} {plan.whole_height()}"
    role="img"
    aria-label="The quilt top"
  >
    <Filler area={tiles.field(plan)} fill="url(#fabric-{quilt.filler})"/>
    if quilt.border is some(border) {
      for i, area in tiles.border_strips(plan) key i {
        <Filler class="border" area={area} fill="url(#fabric-{border.fabric})"/>
      }
    }
    for tile in @laid {
      if tile.placed is none { <Filler class="plain-patch" area={tile.area}/> }
      for i, area in tile.strips() key i { <Filler class="strip" area={area}/> }
    }
    // Blocks are drawn in the order of their numbers, so that each keeps its element and can glide.
    for id, block in quilt.blocks key id {
      tile = @laid.first_where(tile => tile.placed?.block == id) else continue
      placed = tile.placed else continue
      <SewnBlock block={block} turn={placed.turn} area={tile.area}/>
    }
  </svg>
}

view Filler(area: Area, ...rect) {
  <rect x={area.x} y={area.y} width={area.width} height={area.height} .../>
}

// A browser animates between two matrices the short way round, as it doesn't between 270° and 0°.
view SewnBlock(block: Block, turn: Turn, area: Area) {
  (cos, sin) = [(1, 0), (0, 1), (-1, 0), (0, -1)][turn.quarters]
  (x, y) = (F64(area.x + area.right()) / 2.0, F64(area.y + area.bottom()) / 2.0)
  (width, height) = if cos == 0 { (area.height, area.width) } else { (area.width, area.height) }

  <g
    class="sewn"
    data-block={block.id}
    style.transform="matrix({cos}, {sin}, {-sin}, {cos}, {x}, {y})"
  >
    <Patchwork block={block} width={width} height={height}/>
  </g>
}
