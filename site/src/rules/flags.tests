import ./block { Block }
import ./helpers { AnyLayout, HalfInches, block_by, quilt_of, with_frames }
import ./picture { Touch, touches }
import ./plan/plan { plan }
import ./quilt { Rules }
import ./sample
import ./tiles { meetings, tiles }

fn found(quilt: Quilt) -> List<Text> {
  flags(quilt, meetings(tiles(plan(quilt)))).map(flag => match flag {
    :same_fabric(at, fabric) => "{quilt.fabric(fabric).name} {at.first.name()} {at.second.name()}"
    :same_maker(at, maker) => "{maker} {at.first.name()} {at.second.name()}"
    :edges_only(maker) => "{maker} at the edges"
    :left_out(maker) => "{maker} left out"
  })
}

test "only edges that face each other match, so a turn can part them" {
  var quilt =
    quilt_of(2, 2, [block_by("Ruth", edges: [3, 2, 4, 5]), block_by("June", edges: [3, 5, 4, 2])])
  quilt.rules.makers_inside = false
  expect found(quilt) == ["Red A1 A2"]
  quilt.turn(Spot { row: 0, column: 1 }, :half)
  expect found(quilt).is_empty()
  quilt.turn(Spot { row: 0, column: 0 }, :half)
  expect found(quilt) == ["Gold A1 A2"]
}

test "a wide block meets both blocks under it, and corners alone don't meet" {
  var quilt = quilt_of(2, 2, [
    block_by("Ruth", width: 104, edges: [2, 3, 4, 2]),
    block_by("June", width: 96, edges: [2, 2, 5, 6]),
    block_by("Pearl", edges: [5, 7, 2, 2]),
    block_by("Ruth", edges: [4, 2, 2, 8]),
  ])
  quilt.rules.makers_inside = false
  expect found(quilt) == ["Green A1 B2"]

  // A maker's two blocks have to share two inches before they count as neighbors.
  quilt.update_block(block_by("Ruth", width: 116, edges: [2, 3, 4, 2]))
  quilt.update_block(Block { ..block_by("June", width: 84, edges: [2, 2, 5, 6]), id: 2 })
  expect found(quilt) == ["Green A1 B2", "Ruth A1 B2"]

  quilt.update_block(block_by("Ruth", width: 100, edges: [2, 3, 4, 2]))
  quilt.update_block(Block { ..block_by("June", edges: [2, 2, 5, 6]), id: 2 })
  expect found(quilt).is_empty()
}

test "a maker is flagged until one block is inside, or if a full quilt has none of theirs" {
  makers = ["Ruth", "Ruth", "Ruth", "Ruth", "Ruth", "Ruth", "Ruth", "Ruth", "June", "Pearl"]
  var quilt = quilt_of(3, 3, makers.map(maker => block_by(maker)))
  quilt.rules = Rules { fabrics_apart: false, makers_apart: false }
  expect found(quilt) == ["June at the edges", "Pearl left out"]
  quilt.take_off(1)
  expect found(quilt) == ["June at the edges"]
  quilt.place(9, Spot { row: 1, column: 1 })
  expect found(quilt) == ["Ruth at the edges"]
}

test "with every rule off, nothing is flagged" (drawn: AnyLayout) {
  var quilt = drawn.quilt()
  quilt.rules = Rules { fabrics_apart: false, makers_inside: false, makers_apart: false }
  expect found(quilt).is_empty()
}

// The fabric that shows on a side, counted round from the top as the block was entered.
fn showing(quilt: Quilt, spot: Spot, side: Int) -> FabricId {
  placed = quilt.layout.placed.get(spot) else panic("the spot is empty")
  edges = quilt.block(placed.block).outline.edges
  [edges.top, edges.right, edges.bottom, edges.left][(side + 4 - placed.turn.quarters) % 4]
}

fn maker_at(quilt: Quilt, spot: Spot) -> Text? {
  quilt.block((try quilt.layout.placed.get(spot)).block).maker
}

// What someone with the circle's rules in hand would see in the picture, worded as `found` is.
fn seen(quilt: Quilt, touching: [Touch]) -> List<Text> {
  rules = quilt.rules
  var notes = List<Text>()
  for touch in touching {
    pair = "{touch.first.name()} {touch.second.name()}"
    side = if touch.is_downward { 2 } else { 1 }
    fabric = showing(quilt, touch.first, side)
    is_parted = touch.is_across_strip and quilt.filler != fabric
    is_excused = is_parted and not rules.across_strips
    if rules.fabrics_apart and not is_excused and showing(quilt, touch.second, side + 2) == fabric {
      notes.push("{quilt.fabric(fabric).name} {pair}")
    }

    maker = maker_at(quilt, touch.first) else panic("the spot is empty")
    if rules.makers_apart and touch.length >= 16 and maker_at(quilt, touch.second) == maker {
      notes.push("{maker} {pair}")
    }
  }

  if rules.makers_inside { notes + seen_at_edges(quilt) } else { notes }
}

fn seen_at_edges(quilt: Quilt) -> List<Text> {
  var anywhere = Set<Text>(), inside = Set<Text>(), has_gap = false
  (rows, columns) = (quilt.layout.rows, quilt.layout.columns)
  for row in 0..rows {
    for column in 0..columns {
      maker = maker_at(quilt, Spot { row, column }) else {
        has_gap = true
        continue
      }

      anywhere.add(maker)
      if row != 0 and column != 0 and row != rows - 1 and column != columns - 1 {
        inside.add(maker)
      }
    }
  }

  var notes = List<Text>()
  for maker in Set.of(quilt.blocks.values().map(block => block.maker)) {
    if inside.has(maker) { continue }
    if anywhere.has(maker) {
      notes.push("{maker} at the edges")
    } else if not has_gap {
      notes.push("{maker} left out")
    }
  }

  notes
}

fn expect_flags_to_match_picture(take quilt: Quilt) {
  touching = touches(quilt)
  for switches in 0..16 {
    quilt.rules = Rules {
      fabrics_apart: switches & 1 != 0,
      across_strips: switches & 2 != 0,
      makers_inside: switches & 4 != 0,
      makers_apart: switches & 8 != 0,
    }

    // A generated block's edges can be of any of these but the first.
    for filler in 1..=4 {
      quilt.choose_filler(filler)
      expect found(quilt).sorted() == seen(quilt, touching).sorted()
    }
  }
}

test "whatever the switches and the filler, the flags are what the picture shows" (
  drawn: AnyLayout,
) {
  set_time_limit(120s)
  expect_flags_to_match_picture(drawn.quilt())
}

test "with frames too, the flags are what the picture shows" (drawn: AnyLayout, width: HalfInches) {
  set_time_limit(5m)
  expect_flags_to_match_picture(with_frames(drawn.quilt(), width))
}

test "the sample's flags are what its picture shows" {
  expect_flags_to_match_picture(sample.sample())
}

test "a strip between two edges hides their match only if the circle says so" {
  var quilt = quilt_of(2, 2, [
    block_by("Ruth", height: 92, edges: [2, 3, 4, 2]),
    block_by("June", edges: [2, 2, 5, 6]),
    block_by("Pearl", edges: [4, 7, 2, 2]),
  ])
  quilt.rules.makers_inside = false
  expect found(quilt) == ["Green A1 B1"]
  quilt.rules.across_strips = false
  expect found(quilt).is_empty()
}
