// Blocks that are marked to keep upright, on every screen.
import test_tabs { BrowserTab, css }
import ./pages { marked_in, on_sheet, open_with, saved_in, small_quilt, spot, wall }
import ./rules/helpers { block_by, four_solids, quilt_of, with_marks }
import ./rules/quilt { Rules }
import ./rules/sample

with test_tabs

// Chooses the block on a spot, and ticks or clears its checkbox. It's put down afterward.
fn toggle_mark(tab: BrowserTab, name: Str) {
  for target in [spot(name), "Edit block", "Keep upright", "Save block", "Put down"] {
    tab.click(target)
  }
}

test "no block in the sample is marked" {
  expect not sample.sample().blocks.any((_, block) => block.keeps_upright)
}

test "a mark outlasts a correction, the basket and a reload, and can be undone" {
  tab = open_with(four_solids([2, 3, 4, 5]))
  toggle_mark(tab, "B1")
  expect marked_in(tab) == [3]

  for target in [spot("B1"), "Edit block"] { tab.click(target) }
  expect tab.is_checked("Keep upright")
  tab.type("Maker", "Coralee")
  for target in ["Save block", "Back to the basket", css(".waiting"), spot("B1")] {
    tab.click(target)
  }

  tab.reload()
  expect wall(tab)[2] == "#3 Coralee" and marked_in(tab) == [3]

  toggle_mark(tab, "B1")
  expect marked_in(tab).is_empty()
  tab.click("Undo")
  expect marked_in(tab) == [3]
}

test "each new block's form begins unmarked, and has nothing unsaved in it" {
  tab = open_with(four_solids([2, 3, 4, 5]))
  tab.click("Add block")
  expect not tab.is_checked("Keep upright")
  for field in ["Maker", "Width", "Height"] { tab.type(field, "12") }
  for target in ["Keep upright", "Save and add another"] { tab.click(target) }
  expect not tab.is_checked("Keep upright")
  tab.reload()
  expect marked_in(tab) == [5] and tab.browser_messages().is_empty()
}

test "marking a block doesn't turn it, and it can still be turned by hand" {
  tab = open_with(four_solids([2, 3, 4, 5]))
  for target in [spot("A1"), "Turn right", "Put down"] { tab.click(target) }
  toggle_mark(tab, "A1")
  expect saved_in(tab).layout.turn_of(1) == :right
  for target in [spot("A1"), "Turn right"] { tab.click(target) }
  expect saved_in(tab).layout.turn_of(1) == :half and tab.count(css(".flag")) == 0
}

test "a marked block's arrow points to its own top, with or without the names" {
  tab = open_with(with_marks(small_quilt(), [2]))
  tab.click(spot("A2"))
  for side in ["top", "right", "bottom", "left"] {
    expect tab.is_visible(css("#spot-A2 .tag b .arrow.points-{side}"))
      and tab.count(css(".arrow")) == 1
    for target in ["Turn right", "Show name tags"] { tab.click(target) }
  }

  expect tab.name_of(spot("A2")) == "A2: #2 Housetop by June, upright, marked to keep upright"
}

test "the basket and the table show which blocks are marked" {
  var quilt = with_marks(small_quilt(), [2, 3])
  quilt.take_off(2)
  tab = open_with(quilt)
  expect tab.count(css(".waiting .arrow")) == 1
  expect tab.is_visible(css(".basket li:first-child .arrow.points-top"))
  expect tab.is_visible("#2 Housetop by June, marked to keep upright")
  tab.click("Blocks & fabrics")
  expect tab.texts(css("tbody td:first-child")) == [
    "#1 Housetop",
    "#2 Housetop Keep upright",
    "#3 Housetop Keep upright",
    "#4 Housetop",
    "#5 Housetop",
  ]
}

fn cautions(tab: BrowserTab) -> List<Text> { on_sheet(tab, ".cautions li") }

test "the sewing order lists the marked blocks that lie turned, in order of number" {
  var quilt = with_marks(quilt_of(3, 4, List.filled(13, block_by("Ann"))), [2, 3, 9, 10, 13])
  quilt.rules = Rules { fabrics_apart: false, makers_inside: false, makers_apart: false }
  spots = quilt.layout.spots()
  for i in [0, 1, 8, 9] { quilt.turn(spots[i], :left) }
  quilt.swap(spots[1], spots[9])
  quilt.toggle_pin(spots[8])

  // #1 is turned but isn't marked, #3 is upright, and #9 is pinned.
  expect cautions(open_with(quilt))
    == ["Marked to keep upright, but turned: #2, #9, #10.", "Left in the basket: #13."]
}
