// A quilt with a border, on the wall and in the sewing order.
import test_tabs { css, open_tab }
import ./pages { finished_size, on_sheet, open_with, spot, wall }
import ./rules/helpers { brought_to, four_solids, framed_quilt, with_border }
import ./rules/sample

with test_tabs

// This is README.md's example.
test "the sample is framed, and then brought to a size" {
  set_time_limit(120s)
  tab = open_tab("/")
  expect tab.count(css(".flag")) == 4 and tab.texts(css(".ruler")) == [`Every row finishes at 60⅝"`]
  tab.type("Frames", `1"`)
  expect tab.texts(css(".ruler")) == [`The quilt finishes at 72½" × 58"`]
  tab.type("Border", "To a size")
  for (field, typed) in [("Finished width", "80"), ("Finished height", "66")] {
    tab.type(field, typed)
    tab.press("enter")
  }

  expect finished_size(tab) == `80" × 66"`
  expect on_sheet(tab, ".yardage strong") == ["2⅞ yd of Muslin"]
  expect on_sheet(tab, ".steps li").last()
    == `Press toward the border. The whole should measure 80½" × 66½".`
}

test "the border is drawn to scale in its own fabric, and has its own list and steps" {
  var quilt = brought_to(framed_quilt(), 288, 321)
  quilt.choose_border_fabric(3)
  tab = open_with(quilt)
  expect tab.texts(css(".ruler")) == [`The quilt finishes at 36" × 40⅛"`]
  for screen in ["Arrange", "Sewing order"] {
    tab.click(screen)
    expect tab.attribute(css(".top"), "viewBox") == "0 0 288 321"
    for (x, y, width, height) in [
      (0, 44, 32, 232), (256, 44, 32, 232), (0, 0, 288, 44), (0, 276, 288, 45),
    ] {
      strip = css(".border[x='{x}'][y='{y}'][width='{width}'][height='{height}']")
      expect tab.attribute(strip, "fill") == "url(#fabric-3)"
    }
  }

  expect tab.texts(css("dd"))[0] == `36" × 40⅛"`
  expect tab.texts(css("#cutting h3")) == ["Cut the filler", "Cut the border"]
  expect tab.texts(css(".yardage strong")) == ["½ yd of Muslin", "¾ yd of Blue"]
  expect tab.texts(css("#cutting .part:last-child li")) == [
    `Cut 1 at 6⅛" × 36½" for the border (bottom)`,
    `Cut 1 at 6" × 36½" for the border (top)`,
    `Cut 2 at 4½" × 29½" for the border (left, right)`,
  ]
  expect tab.texts(css("#border li")) == [
    `Sew a 4½" × 29½" strip to each side of the quilt.`,
    `Sew a 6" × 36½" strip to the top of the quilt, and a 6⅛" × 36½" strip to the bottom.`,
    `Press toward the border. The whole should measure 36½" × 40⅝".`,
  ]
}

test "where the blocks make just the width, there are no side strips" {
  tab = open_with(brought_to(framed_quilt(), 224, 288))
  expect tab.count(css(".border")) == 2 and tab.count(css(".size-warning")) == 0
  expect on_sheet(tab, "#border li") == [
    `Sew a 4" × 28½" strip to the top of the quilt, and another to the bottom.`,
    `Press toward the border. The whole should measure 28½" × 36½".`,
  ]
}

test "a strip may show just the thinnest that's allowed" {
  expect on_sheet(open_with(brought_to(framed_quilt(), 232, 288)), "#border li")[..2] == [
    `Sew a 1" × 29½" strip to each side of the quilt.`,
    `Sew a 4" × 29½" strip to the top of the quilt, and another to the bottom.`,
  ]
}

test "a size that can't be reached brings a warning, and no border or flag" {
  (width, asked) = each((231, `28⅞" × 36"`), (216, `27" × 36"`))
  tab = open_with(brought_to(framed_quilt(), width, 288))
  warning = "The blocks make 28\" × 29\", so a border can't bring the quilt to {asked}."
  expect tab.texts(css(".size-warning")) == [warning] and on_sheet(tab, ".cautions li") == [warning]
  expect tab.count(css(".border, .flag")) == 0 and on_sheet(tab, "#border").is_empty()
  expect finished_size(tab) == `28" × 29"` and tab.texts(css(".ruler strong")) == [`28" × 29"`]
}

test "the border returns once it fits" {
  tab = open_with(brought_to(framed_quilt(), 216, 288))
  tab.type("Frames", `½"`)
  expect tab.count(css(".size-warning")) == 0 and on_sheet(tab, ".cautions li").is_empty()
  expect on_sheet(tab, "#border li") == [
    `Sew a 1" × 27½" strip to each side of the quilt.`,
    `Sew a 5" × 27½" strip to the top of the quilt, and another to the bottom.`,
    `Press toward the border. The whole should measure 27½" × 36½".`,
  ]
}

test "the sample keeps its flags, and the pieces of its long strips are cut" {
  flags = open_with(sample.sample()).texts(css(".flag"))
  tab = open_with(brought_to(sample.sample(), 72 * 8, 60 * 8))
  expect tab.texts(css(".flag")) == flags and flags.size == 4
  expect on_sheet(tab, ".cuts li")[..3] == [
    `Cut 2 at 6¼" × 25⅞" for the border (2 right)`,
    `Cut 2 at 6⅛" × 25⅞" for the border (2 left)`,
    `Cut 4 at 5⅛" × 36½" for the border (2 top, 2 bottom)`,
  ]
}

test "blocks that need no filler have only the border to cut" {
  var quilt = with_border(four_solids([2, 3, 4, 5]), :even(24))
  quilt.choose_border_fabric(each(1, 6))
  expect on_sheet(open_with(quilt), "#cutting h3") == ["Cut the border"]
}

test "the labels, the marks and a drop all allow for the border" {
  set_time_limit(120s)
  tab = open_with(brought_to(framed_quilt(fabrics: [2, 3, 2, 5]), 480, 400))
  tab.resize(1366, 768)
  (quilt, b1) = (tab.bounding_box(css("#quilt")), tab.bounding_box(spot("B1")))
  eighth = quilt.width / 480.0
  expect is_near(b1.x, quilt.x + 128.0 * eighth) and is_near(b1.y, quilt.y + 200.0 * eighth)
  expect is_near(tab.bounding_boxes(css(".column-names span"))[0].x, b1.x)
  expect is_near(tab.bounding_boxes(css(".row-names span"))[0].y, b1.y - b1.height)
  expect is_near(tab.bounding_box(css(".mark")).y, b1.y)

  for (target, x, y) in [
    (css("#quilt"), quilt.width - 9.0, quilt.height / 2.0),
    (spot("A2"), 3.0, 3.0),
  ] {
    expect wall(tab) == ["#1 Ann", "#2 Bea", "#3 Cora", "#4 Dot"]
    tab.point_at(spot("A1"), 30.0, 30.0)
    tab.pointer_down()
    tab.point_at(spot("A1"), 45.0, 45.0)
    tab.point_at(target, x, y)
    tab.pointer_up()
  }

  expect wall(tab) == ["#2 Bea", "#1 Ann", "#3 Cora", "#4 Dot"]
}

fn is_near(a: F64, b: F64) -> Bool { (a - b).abs() < 1.0 }
