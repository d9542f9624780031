import ../block { Block, Length }
import ../helpers { AnyLayout, block_by, empty_quilt }
import ../layout { Spot }
import ./pieces { Unit }
import ./plan { plan }
import ./plans { sized }

test "a quilt with no blocks has twelve-inch spots" {
  result = plan(empty_quilt(2, 3))
  expect (result.width, result.height()) == (288, 192)
}

test "an empty row's patches go by the placed blocks' middle width and height, not the basket's" {
  var quilt = sized([(200, 30), (90, 98), (110, 92), (94, 96)])
  quilt.take_off(3)
  quilt.take_off(4)
  expect usual_block(quilt) == Cut { width: 200, height: 98 }
  expect plan(quilt).rows[1].units.map(unit => unit.size)
    == List.filled(2, Cut { width: 200, height: 98 })

  // With a third block placed, the first row is the longest, and finishes at 35¼".
  quilt.resize(3, 2)
  quilt.place(3, Spot { row: 2, column: 0 })
  expect usual_block(quilt) == Cut { width: 110, height: 92 }
  expect plan(quilt).rows[1].units.map(unit => unit.size)
    == List.filled(2, Cut { width: 145, height: 92 })

  quilt.clear_unpinned()
  expect usual_block(quilt) == Cut { width: 110, height: 96 }
}

test "blocks that lie at one size need no strips, and every patch is that size too" (
  drawn: AnyLayout,
  width: Length,
  height: Length,
) {
  var quilt = drawn.quilt()
  if quilt.layout.placed.is_empty() { return }
  for _, placed in copy quilt.layout.placed {
    lying = block_by("Ruth", width: width, height: height)
    outline = lying.outline.turned(placed.turn.undone())
    quilt.update_block(Block { ..lying, id: placed.block, outline })
  }

  for unit in plan(quilt).rows.flat_map(row => row.units) {
    expect unit == Unit { placed: unit.placed, size: Cut { width, height } }
  }
}
