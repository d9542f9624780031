import json

const a1 = Spot { row: 0, column: 0 }
const b3 = Spot { row: 1, column: 2 }

fn two_blocks() -> Layout {
  var layout = Layout(2, 3)
  layout.place(1, a1)
  layout.place(2, b3)
  layout
}

test "a block that's placed again trades places, and keeps its turn" {
  var layout = two_blocks()
  layout.turn(a1, :right)
  expect layout.place(1, b3)
  expect layout.placed.get(b3) == Placed { block: 1, turn: :right }
  expect layout.spot_of(2) == a1 and layout.placed.size == 2
}

test "a block from the basket sends the one under it back there" {
  var layout = two_blocks()
  expect layout.place(3, a1)
  expect layout.spot_of(1) is none and layout.spot_of(3) == a1
}

test "a pinned block can't be moved, covered, turned, taken off, cleared or cut off" {
  var layout = two_blocks()
  layout.toggle_pin(b3)
  expect not layout.place(2, a1) and not layout.place(1, b3) and not layout.place(3, b3)
  expect not layout.resize(2, 2)
  layout.turn(b3, :half)
  layout.take_off(2)
  layout.clear_unpinned()
  expect layout.placed.values() == [Placed { block: 2, is_pinned: true }]
}

test "a smaller layout drops only the blocks that no longer fit" {
  var layout = two_blocks()
  expect layout.resize(3, 2)
  expect layout.placed.keys() == [a1]
  expect layout.empty_spots().map(spot => spot.name()) == ["A2", "B1", "B2", "C1", "C2"]
}

test "only the spots that are off every edge are inside" {
  layout = Layout(3, 4)
  expect layout.spots().filter(spot => layout.is_inside(spot)).map(spot => spot.name())
    == ["B2", "B3"]
}

test "a saved layout that uses a block twice isn't loaded" {
  saved = json.encode(two_blocks())
  expect json.try_decode<Layout>(saved) == two_blocks()
  expect json.try_decode<Layout>(saved.replace(`"block":2`, `"block":1`)) is none
}
