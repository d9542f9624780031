// Frames, from Setup to the sewing order.
import test_tabs { css }
import ./pages { finished_size, on_sheet, open_with, spot, wall }
import ./rules/helpers { framed_quilt }

with test_tabs

const sixteen_strips: List<Text> = [
  `Cut 2 at 1⅞" × 14½" for B1's frame (top, bottom)`,
  `Cut 4 at 1¾" × 14½" for A1's frame (top, bottom), A2's frame (top, bottom)`,
  `Cut 2 at 1¾" × 12½" for A2's frame (left, right)`,
  `Cut 1 at 1⅝" × 12¼" for B1's frame (right)`,
  `Cut 2 at 1½" × 14½" for B2's frame (top, bottom)`,
  `Cut 2 at 1½" × 13" for B2's frame (left, right)`,
  `Cut 2 at 1½" × 12½" for A1's frame (left, right)`,
  `Cut 1 at 1½" × 12¼" for B1's frame (left)`,
]

test "frames are chosen in Setup, saved and undone" {
  var quilt = framed_quilt()
  quilt.frames = 0
  tab = open_with(quilt)
  tab.type("Frames", `2"`)
  expect finished_size(tab) == `32" × 33"`
  tab.click("Undo")
  expect tab.value("Frames") == "0"
  tab.type("Frames", `1½"`)
  tab.reload()
  expect finished_size(tab) == `30" × 31"`
}

test "every strip of every frame is drawn and cut, and none is under the thinnest" {
  tab = open_with(framed_quilt())
  expect finished_size(tab) == `28" × 29"` and on_sheet(tab, ".cuts li") == sixteen_strips
  expect tab.count(css(".strip")) == 16
  expect tab.count(css(".strip[x='103'][y='127'][width='9'][height='94']")) == 1
  expect on_sheet(tab, ".steps li").count(step => step.ends_with(`measure 14½" × 15".`)) == 4
  expect on_sheet(tab, ".steps li").count(step => step.ends_with(`measure 28½" × 15".`)) == 2

  tab.type("Frames", `½"`)
  tab.type("Thinnest strip", `1"`)
  expect on_sheet(tab, ".cuts li") == sixteen_strips
  tab.click("Sewing order")
  expect tab.count(css(".pieces .filler")) == 16
  expect tab.count(css("#row-B .filler[x='119'][y='19'][width='13'][height='98']")) == 1
}

test "turning or taking off the tallest block changes every frame" {
  tab = open_with(framed_quilt())
  tab.click(spot("B2"))
  tab.click("Turn right")
  expect finished_size(tab) == `29" × 28"`
  expect on_sheet(tab, ".steps li").count(step => step.ends_with(`measure 15" × 14½".`)) == 4
  tab.click("Back to the basket")
  expect finished_size(tab) == `28" × 28"`
  expect on_sheet(tab, ".cuts li")[0] == `Cut 1 at 14½" × 14½" for B2`
}

test "a match across two frames is flagged as one across a strip is" {
  tab = open_with(framed_quilt(fabrics: [2, 3, 2, 5]))
  flag: List<Text> = [`Red meets itself A1 and B1, for 11⅞", across a strip`]
  expect tab.texts(css(".flag .words")) == flag
  tab.click("Even with a filler strip between")
  expect tab.count(css(".flag")) == 0
  tab.type("Filler", "Red")
  expect tab.texts(css(".flag .words")) == flag
  for target in [spot("B1"), "Move", spot("B2")] { tab.click(target) }
  expect tab.count(css(".flag")) == 0
}

test "a block that's dropped on the corner of a frame goes to that frame's spot" {
  set_time_limit(120s)
  tab = open_with(framed_quilt())
  tab.point_at(spot("A1"), 40, 40)
  tab.pointer_down()
  tab.point_at(spot("A2"), 40, 40)
  tab.point_at(spot("B2"), 3, 3)
  tab.pointer_up()
  expect wall(tab) == ["#4 Dot", "#2 Bea", "#3 Cora", "#1 Ann"]
}
