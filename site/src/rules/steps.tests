import ./helpers { block_by, quilt_of }
import ./plan { plan }

test "the steps give every piece in order, and the sizes to check with their seams" {
  top = plan(quilt_of(3, 2, [
    block_by("Ruth"),
    block_by("June", height: 92),
    block_by("Pearl", width: 98),
    block_by("Ida", width: 96),
    block_by("Ruth", width: 96, height: 104),
  ]))
  expect row_steps(top, 0) == [
    `Sew a 1½" × 12½" strip below #2.`,
    "Join from left to right: #1, #2.",
    `Press the seams to the left. The row should measure 24½" × 12½".`,
  ]
  expect row_steps(top, 1) == [
    `Join from left to right: #3, 1¼" × 12½" strip, #4.`,
    `Press the seams to the right. The row should measure 24½" × 12½".`,
  ]
  expect row_steps(top, 2)[0] == `Join from left to right: #5, plain patch (13" wide, 13" tall).`
  expect joining_steps(top) == [
    "Sew row B to the bottom of row A.",
    "Sew row C to the bottom of row B.",
    `Press the long seams down. The top should measure 24½" × 37".`,
  ]
}
