import test_tabs { BrowserTab, css }
import ../pages { open_with, small_quilt }
import ../rules/block { Length }
import ../rules/helpers { block_by, empty_quilt, quilt_of }
import ../rules/layout { Spot }
import ../rules/quilt { Quilt, Rules }

with test_tabs

fn open_sheet(quilt: Quilt) -> BrowserTab {
  tab = open_with(quilt)
  tab.click("Sewing order")
  tab
}

test "the sheet gives the size, the cuts and every step" {
  tab = open_sheet(small_quilt())
  expect tab.texts(css("dd")) == [`24" × 24"`, "4, in 2 rows", `¼" throughout`]
  expect tab.texts(css(".cautions li"))
    == ["The layout still has 1 flag.", "Left in the basket: #5."]
  expect tab.texts(css(".yardage strong")) == ["⅛ yd of Muslin"]
  expect tab.texts(css(".cuts li")) == [`Cut 1 at 1½" × 12½" for A2`, `Cut 1 at 1¼" × 12½" for B1`]
  expect tab.texts(css(".steps li")) == [
    `Sew a 1½" × 12½" strip below #2.`,
    "Join from left to right: #1, #2.",
    `Press the seams to the left. The row should measure 24½" × 12½".`,
    `Join from left to right: #3, 1¼" × 12½" strip, #4.`,
    `Press the seams to the right. The row should measure 24½" × 12½".`,
    "Sew row B to the bottom of row A.",
    `Press the long seams down. The top should measure 24½" × 24½".`,
  ]
  expect tab.count(css("#row-A li:nth-child(2) .filler[x='0'][y='96'][width='100'][height='12']"))
    == 1
  expect tab.count(css("#row-B li:nth-child(1) .filler[x='102'][y='0'][width='10'][height='100']"))
    == 1
}

test "a turned block is shown and named as it's to lie, and an empty spot is a plain patch" {
  var quilt = small_quilt()
  quilt.turn(Spot { row: 0, column: 1 }, :left)
  quilt.take_off(4)
  tab = open_sheet(quilt)
  expect tab.texts(css(".caption")) == [
    "#1 Ruth A1, upright",
    "#2 June A2, turned a quarter left",
    "#3 Pearl B1, upright",
    "Plain patch B2",
  ]
  expect tab.attribute(css("#row-A li:nth-child(2) svg > g"), "transform")
    == "translate(46 50) rotate(270)"
  expect tab.attribute(css("#row-A li:nth-child(2) .patchwork"), "transform")
    == "scale({100.0 / 120.0} {92.0 / 120.0}) translate(-60 -60)"
  expect tab.texts(css(".makers")) == ["Pieced by Ruth, June, Pearl"]
  expect tab.texts(css("dd"))[0] == `23½" × 24"`
  expect tab.texts(css(".cuts li")) == [`Cut 1 at 12¼" × 12½" for B2`, `Cut 1 at 1" × 12½" for A1`]
  expect tab.texts(css(".yardage strong")) == ["½ yd of Muslin"]
  expect tab.is_visible("Plain patches of filler take 1 empty spot.")
}

test "true blocks need nothing cut, and an empty quilt has no sewing order" {
  var quilt = quilt_of(2, 2, List.filled(4, block_by("Ruth")))
  quilt.rules = Rules { fabrics_apart: false, makers_inside: false, makers_apart: false }
  tab = open_sheet(quilt)
  expect tab.is_visible("There's nothing to cut. These blocks fit as they are.")
  expect tab.count(css(".cautions li")) == 0 and tab.is_visible("Print")
  expect not open_sheet(empty_quilt(2, 2)).is_visible("Print")
}

test "a printout has the sheet, and none of the page's controls" {
  tab = open_sheet(small_quilt())
  expect tab.is_visible("Print") and tab.is_visible("Arrange")
  tab.set_printing(true)
  expect tab.is_visible("Join the rows")
    and not tab.is_visible("Print")
    and not tab.is_visible("Arrange")
}

test "strips of one size are cut together" {
  tab = open_sheet(
    quilt_of(2, 2, [92, 100, 100, 92].map(height => block_by("Ruth", height: height)))
  )
  expect tab.texts(css(".cuts li")) == [`Cut 2 at 1½" × 12½" for A1, B2`]
}

// Whether each row's picture and steps fit on a sheet of letter paper with half-inch margins.
fn has_rows_that_fit_a_page(quilt: Quilt) -> Bool {
  tab = open_sheet(quilt)
  tab.resize(720, 960)
  tab.set_printing(true)
  tab.bounding_boxes(css("[id^=row-]")).all(box => box.height <= 960.0)
}

test "a row of tall, narrow blocks is printed on one page" {
  expect has_rows_that_fit_a_page(
    quilt_of(2, 3, List.filled(6, block_by("Ruth", width: 28, height: 240)))
  )
}

test "a row of any shape is printed on one page, with a strip under every block" {
  set_time_limit(5m)
  columns = each(2, 8)
  (width, other_width) = each((24, 24), (100, 100), (24, 288))
  height = each(25, 100, 288)
  blocks = List.filled_by(2 * columns, i => if i % 2 == 0 {
    block_by("Willa Mae", width: width, height: height)
  } else {
    block_by("Ruth Ann", width: other_width, height: height - 1)
  })

  var quilt = quilt_of(2, columns, blocks)
  for spot in quilt.layout.spots() { quilt.turn(spot, :half) }
  expect has_rows_that_fit_a_page(quilt)
}

test "a framed row of any shape is printed on one page with its steps" {
  set_time_limit(5m)
  columns = each(2, 6, 8)
  (width, height) = each((25, 288), (100, 100))
  blocks = List.filled_by(
    2 * columns,
    i => block_by("Willa Mae", width: width - i % 2, height: height - i % 2),
  )
  var quilt = quilt_of(2, columns, blocks)
  quilt.frames = 16
  for spot in quilt.layout.spots() { quilt.turn(spot, :half) }
  expect has_rows_that_fit_a_page(quilt)
}

// For upright blocks whose makers have one name, each half of a caption is two words. So it only
// takes a third line if a word is broken.
fn has_whole_words(tab: BrowserTab) -> Bool {
  tab.bounding_boxes(css(".caption > *")).all(box => box.height < 35.0)
}

test "the caption of a small block beside a large one keeps its words whole" {
  tab = open_sheet(
    quilt_of(2, 2, [24, 288, 288, 24].map(side => block_by("Lucille", width: side, height: side)))
  )
  tab.set_printing(each(false, true))
  expect has_whole_words(tab)
}

test "in any row, each caption is whole and under its block, and the blocks are to one scale" {
  set_time_limit(5m)
  sides = each(
    List.filled(1, 24) + [288],
    List.filled(7, 24) + [288],
    List.filled(7, 288) + [24],
    List.filled(4, 24) + [60, 100, 288],
    List.filled(8, 100),
    List.filled(3, 24),
  )
  makers = ["Higginbotham", "Lucille", "Ida", "Wilhelmina", "Pearl", "Geneva", "Odessa", "Mamie"]
  height = each(24, 288)
  tab = open_sheet(
    quilt_of(
      2,
      sides.size,
      List.filled_by(
        2 * sides.size,
        i => block_by(makers[i % sides.size], width: Length(sides[i % sides.size]), height: height),
      ),
    )
  )

  for (width, is_paper) in [(1366, false), (360, false), (720, true)] {
    tab.resize(width, 960)
    tab.set_printing(is_paper)
    expect has_whole_words(tab) and not tab.overflows_horizontally(css("html"))
    expect not tab.overflows_horizontally(css(".caption"))
    if is_paper { expect not tab.overflows_horizontally(css(".pieces")) }

    // Each picture has the row's whole height, so they're to one scale if they're equally tall.
    pictures = tab.bounding_boxes(css("#row-A svg"))
    captions = tab.bounding_boxes(css("#row-A .caption"))
    for i, picture in pictures {
      expect (picture.height - pictures[0].height).abs() < 1.0 and picture.width > 6.0
      expect (picture.x - captions[i].x).abs() < 1.0
      expect i == 0 or not captions[i].overlaps(captions[i - 1])
    }
  }
}

test "names that are too long for any row are broken, and stay on the paper" {
  tab = open_sheet(quilt_of(2, 8, List.filled(16, block_by("W".repeat(40)))))
  tab.resize(720, 960)
  tab.set_printing(true)
  expect not tab.overflows_horizontally(css(".pieces, .caption"))
}
