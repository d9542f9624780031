import ./helpers { AnyLayout, AnySize, HalfInches, brought_to, with_border, with_frames }
import ./picture { Touch, touches }
import ./plan/plan { plan }
import ./quilt { Quilt }

test "each block lies on its spot at its finished size, in reading order" (drawn: AnyLayout) {
  quilt = drawn.quilt()
  lost = 2 * quilt.sewing.seam
  laid = tiles(plan(quilt))
  expect laid.map(tile => tile.spot) == quilt.layout.spots()
  expect laid.sorted_by(tile => (tile.area.y, tile.area.x)) == laid
  for tile in laid {
    expect tile.placed == quilt.layout.placed.get(tile.spot)
    placed = tile.placed else continue
    outline = quilt.block(placed.block).outline.turned(placed.turn)
    expect (tile.area.width, tile.area.height) == (outline.width - lost, outline.height - lost)
  }
}

fn expect_meetings_to_match_picture(quilt: Quilt) {
  met = meetings(tiles(plan(quilt))).map(it => Touch {
    first: it.first,
    second: it.second,
    is_downward: it.side == :bottom,
    is_across_strip: it.has_strip_between,
    x: it.along.x,
    y: it.along.y,
    length: it.length(),
  })

  expect met == touches(quilt).sorted_by(it => (it.first.name(), it.second.name()))
}

test "the pieces cover the top once, and blocks meet where its picture shows" (drawn: AnyLayout) {
  set_time_limit(120s)
  expect_meetings_to_match_picture(drawn.quilt())
}

test "framed blocks meet where the picture shows" (drawn: AnyLayout, width: HalfInches) {
  set_time_limit(5m)
  expect_meetings_to_match_picture(with_frames(drawn.quilt(), width))
}

test "framed blocks lie on a grid, and meet just their four neighbors" (
  drawn: AnySize,
  width: HalfInches,
) {
  set_time_limit(120s)
  quilt = with_frames(drawn.quilt(), width)
  laid = tiles(plan(quilt))
  cell = laid[0].framed_area()
  var neighbors = List<(Spot, Spot)>()
  for tile in laid {
    Spot { row, column } = tile.spot
    expect tile.framed_area() == Area { ..cell, x: column * cell.width, y: row * cell.height }
    for next in [Spot { row, column: column + 1 }, Spot { row: row + 1, column }] {
      if tile.placed is not none and quilt.layout.placed.has(next) {
        neighbors.push((tile.spot, next))
      }
    }
  }

  expect meetings(laid).map(it => (it.first, it.second)) == neighbors
  expect meetings(laid).all(it => it.has_strip_between)
}

test "a border covers the rest of the top, and blocks still meet where the picture shows" (
  drawn: AnyLayout,
) {
  set_time_limit(120s)
  expect_meetings_to_match_picture(with_border(drawn.quilt(), :even(9)))
  expect_meetings_to_match_picture(brought_to(drawn.quilt(), 171, 160))
}
