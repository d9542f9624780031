import test_tabs { css }
import ../pages { open_with, small_quilt, spot, wall }
import ../rules/quilt { Seam, Sewing, StripWidth }

with test_tabs

test "a larger layout has empty spots, and a smaller one sends blocks to the basket" {
  tab = open_with(small_quilt())
  tab.type("Columns", "3")
  expect wall(tab) == ["#1 Ruth", "#2 June", "A3", "#3 Pearl", "#4 Ida", "B3"]
  tab.click(spot("A1"))
  tab.click(spot("B3"))
  tab.type("Columns", "2")
  expect wall(tab) == ["A1", "#2 June", "#3 Pearl", "#4 Ida"]
  expect tab.is_visible("1 block went back to the basket.")
}

test "the layout won't shrink past a pinned block, and clearing leaves that" {
  tab = open_with(small_quilt())
  tab.type("Rows", "3")
  tab.click(spot("A1"))
  tab.click(spot("C2"))
  tab.click("Pin")
  tab.type("Rows", "2")
  expect tab.value("Rows") == "3"
    and tab.has_text(css(".toasts"), "A pinned block would be cut off.")
  tab.click("Take down unpinned blocks")
  expect wall(tab) == ["A1", "A2", "B1", "B2", "C1", "#1 Ruth"]
  expect tab.is_disabled("Take down unpinned blocks")
}

test "the seam allowance and the thinnest strip change the rows' length" {
  tab = open_with(small_quilt())
  tab.type("Seam allowance", `½"`)
  expect tab.texts(css(".ruler strong")) == [`23"`]

  // The second row is only ¾" short, so both rows need an inch more.
  tab.type("Thinnest strip", `1"`)
  expect tab.texts(css(".ruler strong")) == [`24"`]
  expect tab.texts(css(".row-filler strong")) == [`+1"`, `+1¾"`]
}

test "the filler's fabric can be changed, and the name tags hidden" {
  tab = open_with(small_quilt())
  tab.type("Filler", "Blue")
  expect tab.attribute(css(".top > rect:first-child"), "fill") == "url(#fabric-3)"
  tab.click("Show name tags")
  expect wall(tab) == ["", "", "", ""]
}

test "Setup shows each seam and thinnest strip that a saved copy may have" {
  set_time_limit(3m)
  width = each(1..=8)
  var quilt = small_quilt()
  quilt.sewing = Sewing { seam: Seam(width % 4 + 1), narrowest_strip: StripWidth(width) }
  tab = open_with(quilt)
  expect tab.value("Seam allowance") == "{quilt.sewing.seam}"
  expect tab.value("Thinnest strip") == "{width}"
}
