import ./plan { plan }
import ./plans { sized, strips }

fn cut(width: Int, height: Int) -> Cut? { Cut { width, height } }

test "four true blocks need no filler" {
  result = plan(sized([(100, 100), (100, 100), (100, 100), (100, 100)]))
  expect (result.width, result.height()) == (192, 192)
  expect strips(result).all(pair => pair == (none, none))
}

test "a short block gets a strip below it, and a short row gets one between its blocks" {
  // The rows finish at 24" and 23¼". Block 2 is an inch short.
  result = plan(sized([(100, 100), (100, 92), (98, 100), (96, 100)]))
  expect (result.width, result.height()) == (192, 192)
  expect strips(result) == [(none, none), (cut(100, 12), none), (none, cut(10, 100)), (none, none)]
}

test "a row that's an eighth short gives both rows a strip that can be sewn" {
  result = plan(sized([(100, 100), (100, 100), (100, 100), (99, 100)]))
  expect result.width == 196
  expect strips(result) == [(none, cut(8, 100)), (none, none), (none, cut(9, 100)), (none, none)]
}

test "a turn, and a wider seam, change the sizes" {
  var quilt = sized([(100, 92), (100, 100), (100, 100), (100, 100)])
  quilt.turn(Spot { row: 0, column: 0 }, :left)
  quilt.sewing.seam = 4
  result = plan(quilt)
  expect (result.width, result.height()) == (184, 184)
  expect strips(result) == [(none, cut(16, 100)), (none, none), (none, none), (none, none)]
}

test "an empty spot is a plain patch that takes up its row's shortfall" {
  result = plan(sized([(104, 100), (104, 100), (96, 98)]))
  expect result.rows[1].units[1] == Unit { placed: none, size: Cut { width: 112, height: 98 } }
  expect strips(result).all(pair => pair == (none, none))
}

test "a plain patch takes up even an eighth, so that no other row needs a strip" {
  result = plan(sized([(100, 100), (100, 100), (99, 100)]))
  expect result.width == 192 and result.rows[1].units[1].size.width == 101
  expect strips(result).all(pair => pair == (none, none))
}

test "a full row that's an eighth shorter than one with a patch still gets a whole strip" {
  result = plan(sized([(100, 100), (100, 100), (101, 100)]))
  expect result.width == 196 and result.rows[1].units[1].size.width == 103
  expect strips(result) == [(none, cut(8, 100)), (none, none), (none, none), (none, none)]
}
