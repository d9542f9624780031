import ../helpers { block_by, framed_quilt }
import ./plan { plan }
import ./plans { strips }

test "frames bring each block to the widest by the tallest, plus two frames" {
  result = plan(framed_quilt())
  expect (result.width, result.height()) == (28 * 8, 29 * 8)
  expect strips(result).all(pair => pair == (none, none))
  expect result.rows.flat_map(row => row.units.filter_map(unit => unit.frame)) == [
    Margins { left: 8, right: 8, top: 10, bottom: 10 },
    Margins { left: 10, right: 10, top: 10, bottom: 10 },
    Margins { left: 8, right: 9, top: 11, bottom: 11 },
    Margins { left: 8, right: 8, top: 8, bottom: 8 },
  ]
}

test "a frame shows no less than the thinnest strip" {
  var quilt = framed_quilt()
  (quilt.frames, quilt.sewing.narrowest_strip) = (4, 8)
  expect plan(quilt).rows == plan(framed_quilt()).rows
}

test "frames go by the placed blocks as they're turned, and an empty spot is one patch" {
  var quilt = framed_quilt()
  quilt.turn(Spot { row: 1, column: 1 }, :right)
  expect (plan(quilt).width, plan(quilt).height()) == (29 * 8, 28 * 8)
  quilt.take_off(4)
  for _ in 0..5 { quilt.add_block(block_by("Ruth", width: 160, height: 160)) }
  expect (plan(quilt).width, plan(quilt).height()) == (28 * 8, 28 * 8)
  expect plan(quilt).rows[1].units[1]
    == Unit { placed: none, size: Cut { width: 116, height: 116 } }

  // Only an empty wall uses the usual block, which is now 20".
  quilt.clear_unpinned()
  expect (plan(quilt).width, plan(quilt).height()) == (43 * 8, 43 * 8)
}
