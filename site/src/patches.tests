// Plain patches, from the wall to the cutting list.
import test_tabs { css }
import ./pages { finished_size, on_sheet, open_with, spot }
import ./rules/helpers { block_by, quilt_of }
import ./rules/layout { Spot }

with test_tabs

test "a patch is the size of the oblong blocks round it, as they lie" {
  set_time_limit(120s)
  var quilt = quilt_of(3, 3, List.filled(9, block_by("Ruth", height: 148)))
  quilt.remove_block(5)
  tab = open_with(quilt)
  expect finished_size(tab) == `36" × 54"`
  expect on_sheet(tab, ".cuts li") == [`Cut 1 at 12½" × 18½" for B2`]

  for name in ["B1", "B3"] {
    for target in [spot(name), "Back to the basket"] { tab.click(target) }
  }

  for name in ["A1", "A2", "A3", "C1", "C2", "C3"] {
    for target in [spot(name), "Turn right"] { tab.click(target) }
  }

  // The cutting list gives the shorter side first.
  expect finished_size(tab) == `54" × 36"`
  expect on_sheet(tab, ".cuts li") == [`Cut 3 at 12½" × 18½" for B1, B2, B3`]
}

test "large blocks in the basket don't widen the quilt" {
  var quilt = quilt_of(2, 2, List.filled(3, block_by("Ruth", width: 52, height: 52)))
  for _ in 0..each(0, 3) { quilt.add_block(block_by("June")) }
  tab = open_with(quilt)
  expect finished_size(tab) == `12" × 12"`
  expect on_sheet(tab, ".cuts li") == [`Cut 1 at 6½" × 6½" for B2`]
}

test "of two middle sizes, a patch starts from the larger" {
  var quilt = quilt_of(2, 2, [block_by("Ruth", width: 84, height: 84)])
  quilt.place(quilt.add_block(block_by("June")) else panic("refused"), Spot { row: 1, column: 0 })
  tab = open_with(quilt)
  expect finished_size(tab) == `24" × 22"`
  expect on_sheet(tab, ".cuts li") == [`Cut 1 at 12½" × 12½" for B2`, `Cut 1 at 10½" × 14½" for A2`]
}

test "an empty wall goes by the basket's blocks, upright" {
  var quilt = quilt_of(2, 2, [block_by("Ruth", height: 148)])
  quilt.clear_unpinned()
  tab = open_with(quilt)
  expect tab.texts(css(".ruler")) == [`Every row finishes at 24"`]
  tab.type("Frames", `1"`)
  expect tab.texts(css(".ruler")) == [`The quilt finishes at 28" × 40"`]
}
