import ./helpers { Sample }
import ./picture { Touch, touches }
import ./plan { plan }

test "each block lies on its spot at its finished size, in reading order" (sample: Sample) {
  quilt = sample.quilt()
  lost = 2 * quilt.sewing.seam
  laid = tiles(plan(quilt))
  expect laid.map(tile => tile.spot) == quilt.layout.spots()
  expect laid.sorted_by(tile => (tile.area.y, tile.area.x)) == laid
  for tile in laid {
    expect tile.placed == quilt.layout.placed.get(tile.spot)
    placed = tile.placed else continue
    outline = quilt.block(placed.block).outline.turned(placed.turn)
    expect (tile.area.width, tile.area.height) == (outline.width - lost, outline.height - lost)
  }
}

test "the pieces cover the top once, and blocks meet where its picture shows" (sample: Sample) {
  set_time_limit(120s)
  quilt = sample.quilt()
  met = meetings(tiles(plan(quilt))).map(it => Touch {
    first: it.first,
    second: it.second,
    is_downward: it.side == :bottom,
    is_across_strip: it.has_strip_between,
    x: it.along.x,
    y: it.along.y,
    length: it.length(),
  })

  expect met == touches(quilt).sorted_by(it => (it.first.name(), it.second.name()))
}
