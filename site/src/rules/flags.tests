import ./block { Block }
import ./helpers { Sample, block_by, quilt_of }
import ./plan { plan }
import ./quilt { Rules }
import ./tiles { Area, Tile, meetings, tiles }

fn found(quilt: Quilt) -> List<Text> {
  flags(quilt, meetings(tiles(plan(quilt)))).map(flag => match flag {
    :same_fabric(at, fabric) => "{quilt.fabric(fabric).name} {at.first.name()} {at.second.name()}"
    :same_maker(at, maker) => "{maker} {at.first.name()} {at.second.name()}"
    :edges_only(maker) => "{maker} at the edges"
    :left_out(maker) => "{maker} left out"
  })
}

test "only edges that face each other match, so a turn can part them" {
  var quilt =
    quilt_of(2, 2, [block_by("Ruth", edges: [3, 2, 4, 5]), block_by("June", edges: [3, 5, 4, 2])])
  quilt.rules.makers_inside = false
  expect found(quilt) == ["Red A1 A2"]
  quilt.turn(Spot { row: 0, column: 1 }, :half)
  expect found(quilt).is_empty()
  quilt.turn(Spot { row: 0, column: 0 }, :half)
  expect found(quilt) == ["Gold A1 A2"]
}

test "a wide block meets both blocks under it, and corners alone don't meet" {
  var quilt = quilt_of(2, 2, [
    block_by("Ruth", width: 104, edges: [2, 3, 4, 2]),
    block_by("June", width: 96, edges: [2, 2, 5, 6]),
    block_by("Pearl", edges: [5, 7, 2, 2]),
    block_by("Ruth", edges: [4, 2, 2, 8]),
  ])
  quilt.rules.makers_inside = false
  expect found(quilt) == ["Green A1 B2"]

  // A maker's two blocks have to share two inches before they count as neighbors.
  quilt.update_block(block_by("Ruth", width: 116, edges: [2, 3, 4, 2]))
  quilt.update_block(Block { ..block_by("June", width: 84, edges: [2, 2, 5, 6]), id: 2 })
  expect found(quilt) == ["Green A1 B2", "Ruth A1 B2"]

  quilt.update_block(block_by("Ruth", width: 100, edges: [2, 3, 4, 2]))
  quilt.update_block(Block { ..block_by("June", edges: [2, 2, 5, 6]), id: 2 })
  expect found(quilt).is_empty()
}

test "a maker is flagged until one block is inside, or if a full quilt has none of theirs" {
  makers = ["Ruth", "Ruth", "Ruth", "Ruth", "Ruth", "Ruth", "Ruth", "Ruth", "June", "Pearl"]
  var quilt = quilt_of(3, 3, makers.map(maker => block_by(maker)))
  quilt.rules = Rules { fabrics_apart: false, makers_apart: false }
  expect found(quilt) == ["June at the edges", "Pearl left out"]
  quilt.take_off(1)
  expect found(quilt) == ["June at the edges"]
  quilt.place(9, Spot { row: 1, column: 1 })
  expect found(quilt) == ["Ruth at the edges"]
}

test "with every rule off, nothing is flagged" (sample: Sample) {
  var quilt = sample.quilt()
  quilt.rules = Rules { fabrics_apart: false, makers_inside: false, makers_apart: false }
  expect found(quilt).is_empty()
}

// The slow model paints the top in squares of an eighth of an inch. Each square holds the index of
// the tile whose block or patch covers it, or none for a strip.
fn painted(laid: [Tile], width: Int, height: Int) -> Map<(Int, Int), Int?> {
  var squares = Map<(Int, Int), Int?>()
  for i, tile in laid {
    pieces: List<(Area?, Int?)> = [(tile.area, i), (tile.below, none), (tile.beside, none)]
    for (area, owner) in pieces {
      piece = area else continue
      for y in piece.y..piece.y + piece.height {
        for x in piece.x..piece.x + piece.width {
          if x >= width or y >= height or squares.has((x, y)) { panic("a piece is out of place") }
          squares[(x, y)] = owner
        }
      }
    }
  }

  squares
}

// The fabric that shows on a side, counted round from the top as the block was entered.
fn showing(quilt: Quilt, tile: Tile, side: Int) -> FabricId? {
  placed = try tile.placed
  edges = quilt.block(placed.block).outline.edges
  [edges.top, edges.right, edges.bottom, edges.left][(side + 4 - placed.turn.quarters) % 4]
}

test "the pieces cover the top once, and the fabric flags are the matches in its picture" (
  sample: Sample,
) {
  set_time_limit(120s)
  var quilt = sample.quilt()
  quilt.rules = Rules { across_strips: false, makers_inside: false, makers_apart: false }
  top = plan(quilt)
  laid = tiles(top)
  squares = painted(laid, top.width, top.height())
  expect squares.size == top.width * top.height()

  var matches = Set<Text>()
  for (x, y), owner in squares {
    first = owner else continue
    for (next, side) in [((x + 1, y), 1), ((x, y + 1), 2)] {
      some(some(second)) = squares.get(next) else continue
      if second == first { continue }
      fabric = showing(quilt, laid[first], side) else continue
      if showing(quilt, laid[second], side + 2) == fabric {
        matches.add(
          "{quilt.fabric(fabric).name} {laid[first].spot.name()} {laid[second].spot.name()}"
        )
      }
    }
  }

  expect Set.of(found(quilt)) == matches and found(quilt).size == matches.size
}

test "a strip between two edges hides their match only if the circle says so" {
  var quilt = quilt_of(2, 2, [
    block_by("Ruth", height: 92, edges: [2, 3, 4, 2]),
    block_by("June", edges: [2, 2, 5, 6]),
    block_by("Pearl", edges: [4, 7, 2, 2]),
  ])
  quilt.rules.makers_inside = false
  expect found(quilt) == ["Green A1 B1"]
  quilt.rules.across_strips = false
  expect found(quilt).is_empty()
}
