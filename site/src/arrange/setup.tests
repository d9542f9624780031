import json
import test_tabs { BrowserTab, css, open_tab }
import ../pages { finished_size, not_eighths, on_sheet, open_with, small_quilt, spot, wall }
import ../rules/helpers { block_by, brought_to, framed_quilt, quilt_of, with_border }
import ../rules/quilt { Seam, Sewing, StripWidth }

with test_tabs

test "a larger layout has empty spots, and a smaller one sends blocks to the basket" {
  tab = open_with(small_quilt())
  tab.type("Columns", "3")
  expect wall(tab) == ["#1 Ruth", "#2 June", "A3", "#3 Pearl", "#4 Ida", "B3"]
  tab.click(spot("A1"))
  tab.click(spot("B3"))
  tab.type("Columns", "2")
  expect wall(tab) == ["A1", "#2 June", "#3 Pearl", "#4 Ida"]
  expect tab.is_visible("1 block went back to the basket.")
}

test "the layout won't shrink past a pinned block, and clearing leaves that" {
  tab = open_with(small_quilt())
  tab.type("Rows", "3")
  tab.click(spot("A1"))
  tab.click(spot("C2"))
  tab.click("Pin")
  tab.type("Rows", "2")
  expect tab.value("Rows") == "3"
    and tab.has_text(css(".toasts"), "A pinned block would be cut off.")
  tab.click("Take down unpinned blocks")
  expect wall(tab) == ["A1", "A2", "B1", "B2", "C1", "#1 Ruth"]
  expect tab.is_disabled("Take down unpinned blocks")
}

test "the seam allowance and the thinnest strip change the rows' length" {
  tab = open_with(small_quilt())
  tab.type("Seam allowance", `½"`)
  expect tab.texts(css(".ruler strong")) == [`23"`]

  // The second row is only ¾" short, so both rows need an inch more.
  tab.type("Thinnest strip", `1"`)
  expect tab.texts(css(".ruler strong")) == [`24"`]
  expect tab.texts(css(".row-filler strong")) == [`+1"`, `+1¾"`]
}

test "the filler's fabric can be changed, and the name tags hidden" {
  tab = open_with(small_quilt())
  tab.type("Filler", "Blue")
  expect tab.attribute(css(".top > rect:first-child"), "fill") == "url(#fabric-3)"
  tab.click("Show name tags")
  expect wall(tab) == ["", "", "", ""]
}

test "Setup shows each seam and thinnest strip that a saved copy may have" {
  set_time_limit(3m)
  width = each(1..=8)
  var quilt = small_quilt()
  quilt.sewing = Sewing { seam: Seam(width % 4 + 1), narrowest_strip: StripWidth(width) }
  tab = open_with(quilt)
  expect tab.value("Seam allowance") == "{quilt.sewing.seam}"
  expect tab.value("Thinnest strip") == "{width}"
}

fn enter(tab: BrowserTab, field: Str, typed: Str) {
  tab.type(field, typed)
  tab.press("enter")
}

test "a border is given a size, a fabric or a width" {
  tab = open_with(framed_quilt())
  tab.type("Border", "To a size")
  expect ["Finished width", "Finished height", "Border fabric"].map(it => tab.value(it))
    == ["28", "29", "1"]
  enter(tab, "Finished width", `36"`)
  enter(tab, "Finished height", "40 1/8")
  tab.type("Border fabric", "Blue")
  expect finished_size(tab) == `36" × 40⅛"`
  expect on_sheet(tab, ".yardage strong") == ["½ yd of Muslin", "¾ yd of Blue"]
  tab.type("Border fabric", "Muslin")
  expect on_sheet(tab, ".yardage strong") == ["1 yd of Muslin"]
  expect on_sheet(tab, "#cutting h3") == ["Cut the filler and the border"]

  tab.type("Border", "Even")
  expect tab.value("Border width") == "3" and finished_size(tab) == `34" × 35"`
  expect on_sheet(tab, "#border li")[..2] == [
    `Sew a 3½" × 29½" strip to each side of the quilt.`,
    `Sew a 3½" × 34½" strip to the top of the quilt, and another to the bottom.`,
  ]
}

test "a length that's refused is outlined with its reason, and changes nothing" {
  set_time_limit(3m)
  (field, typed, reason) = each(
    ("Border width", "13", `It has to be from 1" to 12".`),
    ("Border width", "7/8", `It has to be from 1" to 12".`),
    ("Border width", "3.1", not_eighths),
    ("Finished width", "144⅛", `It has to be from 12" to 144".`),
    ("Finished height", "11⅞", `It has to be from 12" to 144".`),
    ("Finished height", "", not_eighths),
  )
  tab = open_with(
    if field == "Border width" {
      with_border(framed_quilt(), :even(24))
    } else {
      brought_to(framed_quilt(), 272, 280)
    }
  )
  enter(tab, field, typed)
  expect tab.texts(css(".problem")) == [reason] and tab.attribute(field, "aria-invalid") == "true"
  expect tab.is_disabled("Undo") and tab.texts(css(".ruler strong")) == [`34" × 35"`]
  enter(tab, field, "12")
  expect tab.count(css(".problem")) == 0 and not tab.is_disabled("Undo")
}

test "a refused length is dropped on leaving Arrange, and a new quilt keeps the frames and border" {
  set_time_limit(120s)
  tab = open_tab("/")
  tab.type("Border", "Even")
  enter(tab, "Border width", "13")
  expect tab.texts(css(".problem")) == [`It has to be from 1" to 12".`]
  expect finished_size(tab) == `66⅝" × 56¾"`
  expect tab.value("Border width") == "3" and tab.count(css(".problem")) == 0

  tab.type("Frames", `1"`)
  for label in ["New, open or save", "Start a new quilt", "Start it"] { tab.click(label) }
  expect tab.value("Frames") == "8" and tab.value("Border width") == "3"
  expect tab.texts(css(".ruler strong")) == [`76" × 62"`]
    and tab.is_visible("Nothing is placed yet.")
}

test "the border is saved, and Undo brings back it and its field" {
  tab = open_with(framed_quilt())
  tab.type("Border", "Even")
  tab.reload()
  expect finished_size(tab) == `34" × 35"`
  tab.type("Border", "None")
  expect finished_size(tab) == `28" × 29"`
  tab.click("Undo")
  expect finished_size(tab) == `34" × 35"`
  for typed in ["4.5", "13"] { enter(tab, "Border width", typed) }
  expect tab.texts(css(".ruler strong")) == [`37" × 38"`]
  tab.click("Undo")
  expect tab.value("Border width") == "3" and tab.count(css(".problem")) == 0
}

test "a length is taken on leaving its field, and its keys aren't shortcuts" {
  tab = open_with(with_border(framed_quilt(), :even(24)))
  tab.click(spot("A2"))
  tab.press_in("Border width", "shift+left")
  tab.type("Border width", "5")
  expect finished_size(tab) == `38" × 39"` and wall(tab)[0] == "#1 Ann"
}

test "the border's fabric can't be deleted while the border uses it" {
  tab = open_with(with_border(framed_quilt(), :even(24)))
  tab.type("Border fabric", "Teal")
  for label in ["Blocks & fabrics", "Edit Teal"] { tab.click(label) }
  expect tab.is_visible("It's in use, so it can't be deleted.") and not tab.is_visible("Delete")
  tab.click("Cancel fabric")
  expect tab.texts(css(".fabric small"))[8] == "border, 0 blocks"
  tab.click("Arrange")
  tab.type("Border", "None")
  for label in ["Blocks & fabrics", "Edit Teal", "Delete"] { tab.click(label) }
  expect tab.count(css(".fabric")) == 8
}

test "typing a width keeps the height and the fabric that another tab has just chosen" {
  tab = open_with(brought_to(framed_quilt(), 288, 288))
  var newer = brought_to(framed_quilt(), 288, 400)
  newer.choose_border_fabric(3)
  tab.store(:unsent, "quilt", json.encode(newer), is_heard: false)
  enter(tab, "Finished width", "144")
  expect ["Finished width", "Finished height", "Border fabric"].map(it => tab.value(it))
    == ["144", "50", "3"]
}

test "on a laptop, the whole quilt, its warning and a row of the basket stay in view" {
  set_time_limit(5m)
  (rows, columns, width, height) =
    each((4, 5, 96, 96), (8, 2, 96, 96), (2, 2, 240, 1152), (8, 8, 1152, 1152))
  tab = open_with(
    brought_to(quilt_of(rows, columns, List.filled(70, block_by("Ruth"))), width, height)
  )
  tab.resize(1366, 768)
  tab.click(spot("A1"))

  // Setup is at its tallest with two refusals, and then has to scroll.
  for field in ["Finished width", "Finished height"] { enter(tab, field, "3.1") }
  tab.focus("Take down unpinned blocks")
  expect tab.count(css(".size-warning")) == if width == 96 { 1 } else { 0 }
  for box in tab.bounding_boxes(css("#quilt, .ruler, .size-warning, .setup")) {
    expect box.y >= 64.0 and box.y + box.height <= 768.0
  }

  first = tab.bounding_boxes(css(".waiting"))[0]
  expect first.y >= 64.0 and first.y + first.height <= tab.bounding_box(css(".setup")).y
}
