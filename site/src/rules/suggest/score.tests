import ../helpers { block_by, framed_quilt, quilt_of }
import ../quilt { Rules }

test "a score counts the flags, the strips and what shows of them" {
  // One strip of 12" × 1" goes below a short block, and one of ¾" × 12" into the short row.
  sizes = [(100, 100), (100, 92), (98, 100), (96, 100)]
  var quilt = quilt_of(2, 2, sizes.map(it => block_by("Ruth", width: it.0, height: it.1)))
  quilt.rules = Rules { fabrics_apart: false, makers_apart: false }
  expect score(quilt) == Score { flags: 1, strips: 2, filler_area: 96 * 8 + 6 * 96 }
}

test "fewer flags beat fewer strips, and fewer strips beat less filler" {
  expect Score { flags: 1, strips: 9, filler_area: 9 }
    < Score { flags: 2, strips: 0, filler_area: 0 }
  expect Score { flags: 1, strips: 1, filler_area: 9 }
    < Score { flags: 1, strips: 2, filler_area: 0 }
}

test "each frame counts as four filler strips" {
  blocks = 96 * 96 + 92 * 96 + 95 * 94 + 96 * 100
  expect score(framed_quilt()) == Score { flags: 0, strips: 16, filler_area: 224 * 232 - blocks }
}
