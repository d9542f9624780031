import ../block { Block, Length }
import ../helpers { Sample, block_by, empty_quilt, framed_quilt, quilt_of }

fn sized(sizes: [(Int, Int)]) -> Quilt {
  quilt_of(2, 2, sizes.map(((width, height)) => block_by("Ruth", width: width, height: height)))
}

fn strips(plan: Plan) -> List<(Cut?, Cut?)> {
  plan.rows.flat_map(row => row.units.map(unit => (unit.below, unit.beside)))
}

fn cut(width: Int, height: Int) -> Cut? { Cut { width, height } }

test "four true blocks need no filler" {
  result = plan(sized([(100, 100), (100, 100), (100, 100), (100, 100)]))
  expect (result.width, result.height()) == (192, 192)
  expect strips(result).all(pair => pair == (none, none))
}

test "a short block gets a strip below it, and a short row gets one between its blocks" {
  // The rows finish at 24" and 23¼". Block 2 is an inch short.
  result = plan(sized([(100, 100), (100, 92), (98, 100), (96, 100)]))
  expect (result.width, result.height()) == (192, 192)
  expect strips(result) == [(none, none), (cut(100, 12), none), (none, cut(10, 100)), (none, none)]
}

test "a row that's an eighth short gives both rows a strip that can be sewn" {
  result = plan(sized([(100, 100), (100, 100), (100, 100), (99, 100)]))
  expect result.width == 196
  expect strips(result) == [(none, cut(8, 100)), (none, none), (none, cut(9, 100)), (none, none)]
}

test "a turn, and a wider seam, change the sizes" {
  var quilt = sized([(100, 92), (100, 100), (100, 100), (100, 100)])
  quilt.turn(Spot { row: 0, column: 0 }, :left)
  quilt.sewing.seam = 4
  result = plan(quilt)
  expect (result.width, result.height()) == (184, 184)
  expect strips(result) == [(none, cut(16, 100)), (none, none), (none, none), (none, none)]
}

test "an empty spot is a plain patch that takes up its row's shortfall" {
  result = plan(sized([(104, 100), (104, 100), (96, 98)]))
  expect result.rows[1].units[1] == Unit { placed: none, size: Cut { width: 112, height: 98 } }
  expect strips(result).all(pair => pair == (none, none))
}

test "a quilt with no blocks has twelve-inch spots" {
  result = plan(empty_quilt(2, 3))
  expect (result.width, result.height()) == (288, 192)
}

test "a plain patch takes up even an eighth, so that no other row needs a strip" {
  result = plan(sized([(100, 100), (100, 100), (99, 100)]))
  expect result.width == 192 and result.rows[1].units[1].size.width == 101
  expect strips(result).all(pair => pair == (none, none))
}

test "a full row that's an eighth shorter than one with a patch still gets a whole strip" {
  result = plan(sized([(100, 100), (100, 100), (101, 100)]))
  expect result.width == 196 and result.rows[1].units[1].size.width == 103
  expect strips(result) == [(none, cut(8, 100)), (none, none), (none, none), (none, none)]
}

test "an empty row's patches go by the placed blocks' middle width and height, not the basket's" {
  var quilt = sized([(200, 30), (90, 98), (110, 92), (94, 96)])
  quilt.take_off(3)
  quilt.take_off(4)
  expect usual_block(quilt) == Cut { width: 200, height: 98 }
  expect plan(quilt).rows[1].units.map(unit => unit.size)
    == List.filled(2, Cut { width: 200, height: 98 })

  // With a third block placed, the first row is the longest, and finishes at 35¼".
  quilt.resize(3, 2)
  quilt.place(3, Spot { row: 2, column: 0 })
  expect usual_block(quilt) == Cut { width: 110, height: 92 }
  expect plan(quilt).rows[1].units.map(unit => unit.size)
    == List.filled(2, Cut { width: 145, height: 92 })

  quilt.clear_unpinned()
  expect usual_block(quilt) == Cut { width: 110, height: 96 }
}

test "frames bring each block to the widest by the tallest, plus two frames" {
  result = plan(framed_quilt())
  expect (result.width, result.height()) == (28 * 8, 29 * 8)
  expect strips(result).all(pair => pair == (none, none))
  expect result.rows.flat_map(row => row.units.filter_map(unit => unit.frame)) == [
    Margins { left: 8, right: 8, top: 10, bottom: 10 },
    Margins { left: 10, right: 10, top: 10, bottom: 10 },
    Margins { left: 8, right: 9, top: 11, bottom: 11 },
    Margins { left: 8, right: 8, top: 8, bottom: 8 },
  ]
}

test "a frame shows no less than the thinnest strip" {
  var quilt = framed_quilt()
  (quilt.frames, quilt.sewing.narrowest_strip) = (4, 8)
  expect plan(quilt).rows == plan(framed_quilt()).rows
}

test "frames go by the placed blocks as they're turned, and an empty spot is one patch" {
  var quilt = framed_quilt()
  quilt.turn(Spot { row: 1, column: 1 }, :right)
  expect (plan(quilt).width, plan(quilt).height()) == (29 * 8, 28 * 8)
  quilt.take_off(4)
  for _ in 0..5 { quilt.add_block(block_by("Ruth", width: 160, height: 160)) }
  expect (plan(quilt).width, plan(quilt).height()) == (28 * 8, 28 * 8)
  expect plan(quilt).rows[1].units[1]
    == Unit { placed: none, size: Cut { width: 116, height: 116 } }

  // Only an empty wall uses the usual block, which is now 20".
  quilt.clear_unpinned()
  expect (plan(quilt).width, plan(quilt).height()) == (43 * 8, 43 * 8)
}

test "blocks that lie at one size need no strips, and every patch is that size too" (
  drawn: Sample,
  width: Length,
  height: Length,
) {
  var quilt = drawn.quilt()
  if quilt.layout.placed.is_empty() { return }
  for _, placed in copy quilt.layout.placed {
    lying = block_by("Ruth", width: width, height: height)
    outline = lying.outline.turned(placed.turn.undone())
    quilt.update_block(Block { ..lying, id: placed.block, outline })
  }

  for unit in plan(quilt).rows.flat_map(row => row.units) {
    expect unit == Unit { placed: unit.placed, size: Cut { width, height } }
  }
}
