// Blocks that are marked to keep upright, on every screen.
import test_tabs { BrowserTab, css, wait }
import ./pages {
  fill_block, marked_in, on_sheet, open_with, saved_in, small_quilt, spot, suggest_in, wall,
}
import ./rules/block { BlockId, Turn }
import ./rules/helpers { block_by, brought_to, circle, four_solids, quilt_of, with_marks }
import ./rules/layout { Spot }
import ./rules/quilt { Quilt, Rules }
import ./rules/sample

with test_tabs

// Chooses the block on a spot, and ticks or clears its checkbox. It's put down afterward.
fn toggle_mark(tab: BrowserTab, name: Str) {
  for target in [spot(name), "Edit block", "Keep upright", "Save block", "Put down"] {
    tab.click(target)
  }
}

test "no block in the sample is marked" {
  expect not sample.sample().blocks.any((_, block) => block.keeps_upright)
}

test "a mark outlasts a correction, the basket and a reload, and can be undone" {
  tab = open_with(four_solids([2, 3, 4, 5]))
  toggle_mark(tab, "B1")
  expect marked_in(tab) == [3]

  for target in [spot("B1"), "Edit block"] { tab.click(target) }
  expect tab.is_checked("Keep upright")
  tab.type("Maker", "Coralee")
  for target in ["Save block", "Back to the basket", css(".waiting"), spot("B1")] {
    tab.click(target)
  }

  tab.reload()
  expect wall(tab)[2] == "#3 Coralee" and marked_in(tab) == [3]

  toggle_mark(tab, "B1")
  expect marked_in(tab).is_empty()
  tab.click("Undo")
  expect marked_in(tab) == [3]
}

test "each new block's form begins unmarked, and has nothing unsaved in it" {
  tab = open_with(four_solids([2, 3, 4, 5]))
  tab.click("Add block")
  expect not tab.is_checked("Keep upright")
  fill_block(tab, "Ida")
  for target in ["Keep upright", "Save and add another"] { tab.click(target) }
  expect not tab.is_checked("Keep upright")
  tab.reload()
  expect marked_in(tab) == [5] and tab.browser_messages().is_empty()
}

test "marking a block doesn't turn it, and it can still be turned by hand" {
  tab = open_with(four_solids([2, 3, 4, 5]))
  for target in [spot("A1"), "Turn right", "Put down"] { tab.click(target) }
  toggle_mark(tab, "A1")
  expect saved_in(tab).layout.turn_of(1) == :right
  for target in [spot("A1"), "Turn right"] { tab.click(target) }
  expect saved_in(tab).layout.turn_of(1) == :half and tab.count(css(".flag")) == 0
}

test "a marked block's arrow points to its own top, with or without the names" {
  tab = open_with(with_marks(small_quilt(), [2]))
  tab.click(spot("A2"))
  for side in ["top", "right", "bottom", "left"] {
    expect tab.is_visible(css("#spot-A2 .tag b .arrow.points-{side}"))
      and tab.count(css(".arrow")) == 1
    for target in ["Turn right", "Show name tags"] { tab.click(target) }
  }

  expect tab.name_of(spot("A2")) == "A2: #2 Housetop by June, upright, marked to keep upright"
}

test "the basket and the table show which blocks are marked" {
  var quilt = with_marks(small_quilt(), [2, 3])
  quilt.take_off(2)
  tab = open_with(quilt)
  expect tab.count(css(".waiting .arrow")) == 1
  expect tab.is_visible(css(".basket li:first-child .arrow.points-top"))
  expect tab.is_visible("#2 Housetop by June, marked to keep upright")
  tab.click("Blocks & fabrics")
  expect tab.texts(css("tbody td:first-child")) == [
    "#1 Housetop",
    "#2 Housetop Keep upright",
    "#3 Housetop Keep upright",
    "#4 Housetop",
    "#5 Housetop",
  ]
}

fn cautions(tab: BrowserTab) -> List<Text> { on_sheet(tab, ".cautions li") }

test "the sewing order lists the marked blocks that lie turned, in order of number" {
  var quilt = with_marks(quilt_of(3, 4, List.filled(13, block_by("Ann"))), [2, 3, 9, 10, 13])
  quilt.rules = Rules { fabrics_apart: false, makers_inside: false, makers_apart: false }
  spots = quilt.layout.spots()
  for i in [0, 1, 8, 9] { quilt.turn(spots[i], :left) }
  quilt.swap(spots[1], spots[9])
  quilt.toggle_pin(spots[8])

  // #1 is turned but isn't marked, #3 is upright, and #9 is pinned.
  expect cautions(open_with(quilt))
    == ["Marked to keep upright, but turned: #2, #9, #10.", "Left in the basket: #13."]
}

fn with_turns(take quilt: Quilt, turns: [Turn]) -> Quilt {
  for i, at in quilt.layout.spots() { quilt.turn(at, turns[i]) }
  quilt
}

// How #1 to #4 lie in the saved quilt.
fn turns_in(tab: BrowserTab) -> List<Turn> {
  layout = saved_in(tab).layout
  List.filled_by(4, i => layout.turn_of(BlockId(i + 1)))
}

fn are_all_upright(tab: BrowserTab) -> Bool { turns_in(tab).all(turn => turn == :upright) }

// Four squares by four makers. Each has red top and bottom edges, and sides of its own fabric.
fn red_topped() -> Quilt {
  blocks = List.filled_by(4, i => block_by(circle[i], edges: [2, 3 + i, 2, 3 + i]))
  var quilt = quilt_of(2, 2, blocks)
  quilt.rules.makers_inside = false
  with_turns(quilt, [:right, :upright, :upright, :right])
}

test "a suggestion stands up the marked blocks though nothing else improves, in one step" {
  set_time_limit(120s)
  tab = open_with(with_turns(four_solids([2, 3, 4, 5]), [:half, :right, :upright, :upright]))
  for name in ["A1", "A2"] { toggle_mark(tab, name) }
  expect tab.is_visible(css("#spot-A1 .points-bottom"))
    and tab.is_visible(css("#spot-A2 .points-right"))
  expect tab.count(css(".flag")) == 0
  expect cautions(tab) == ["Marked to keep upright, but turned: #1, #2."]

  expect suggest_in(tab)
    == "Flags stayed at 0, and filler strips stayed at 0. Stood 2 blocks upright."
  expect are_all_upright(tab) and cautions(tab).is_empty()
  expect suggest_in(tab) == "No better layout turned up."
  tab.click("Undo")
  expect turns_in(tab) == [:half, :right, :upright, :upright] and marked_in(tab) == [1, 2]
}

test "marked blocks are still moved" {
  set_time_limit(120s)
  tab = open_with(with_marks(four_solids([2, 2, 4, 5]), [1, 2, 3, 4]))
  expect suggest_in(tab) == "Flags went from 1 to 0, and filler strips stayed at 0."
  (one, two) = (saved_in(tab).spots_of("Ann")[0], saved_in(tab).spots_of("Bea")[0])
  expect one.row != two.row and one.column != two.column and are_all_upright(tab)
}

test "the blocks that aren't marked are turned in place of those that are" {
  set_time_limit(120s)
  tab = open_with(with_marks(red_topped(), [1, 4]))
  expect suggest_in(tab)
    == "Flags stayed at 0, and filler strips stayed at 0. Stood 2 blocks upright."
  expect turns_in(tab) is [:upright, :left | :right, :left | :right, :upright]
}

test "being upright comes before the flags, and a block from the basket isn't counted" {
  set_time_limit(120s)
  tab = open_with(with_marks(red_topped(), [1, 2, 3, 4]))
  expect suggest_in(tab)
    == "Flags went from 0 to 2, and filler strips stayed at 0. Stood 2 blocks upright."
  expect are_all_upright(tab)
  tab.click("Take down unpinned blocks")
  expect suggest_in(tab)
    == "Placed 4 blocks from the basket. The quilt has 2 flags and 0 filler strips."
  expect are_all_upright(tab)
}

// Blocks of 12½" × 14½" make 28" × 24" on their sides, and 24" × 28" upright.
fn lying_tall() -> Quilt {
  with_turns(four_solids([2, 3, 4, 5], sizes: List.filled(4, (100, 116))), [
    :right, :right, :right, :right,
  ])
}

test "being upright comes before the size" {
  set_time_limit(120s)
  tab = open_with(with_marks(brought_to(lying_tall(), 28 * 8, 24 * 8), [1]))
  expect tab.count(css(".size-warning")) == 0
  expect suggest_in(tab).ends_with("Stood 1 block upright.") and turns_in(tab)[0] == :upright
  expect tab.texts(css(".size-warning"))
    == [`The blocks make 24" × 28", so a border can't bring the quilt to 28" × 24".`]

  toggle_mark(tab, saved_in(tab).spots_of("Ann")[0].name())
  expect suggest_in(tab).ends_with(`It now finishes at 28" × 24".`)
  expect turns_in(tab).all(turn => turn is :left | :right)
}

test "the blocks that were stood up are counted after those placed, and before the size" {
  set_time_limit(120s)
  var quilt = with_marks(brought_to(lying_tall(), 24 * 8, 28 * 8), [1, 4])
  quilt.take_off(4)
  expect suggest_in(open_with(quilt))
    == "Placed 1 block from the basket. The quilt has 0 flags and 0 filler strips. "
      + `Stood 1 block upright. It now finishes at 24" × 28".`
}

test "a pin holds a marked block turned, and it isn't counted" {
  set_time_limit(120s)
  var quilt = with_turns(four_solids([2, 3, 4, 5]), [:half, :right, :upright, :upright])
  quilt.toggle_pin(Spot { row: 0, column: 0 })
  tab = open_with(with_marks(quilt, [1, 2]))
  expect suggest_in(tab)
    == "Flags stayed at 0, and filler strips stayed at 0. Stood 1 block upright."
  expect tab.name_of(spot("A1"))
    == "A1: #1 Housetop by Ann, turned upside down, marked to keep upright, pinned"
  expect cautions(tab) == ["Marked to keep upright, but turned: #1."]
  expect suggest_in(tab) == "No better layout turned up. Unpinning a block may help."
}

test "a block that's marked during the search isn't turned by it" {
  tab = open_with(red_topped())
  for target in [spot("A2"), "Suggest a layout", "Edit block", "Keep upright", "Save block"] {
    tab.click(target)
  }

  wait(2s)
  expect tab.is_visible("The quilt changed, so the search was stopped.") and marked_in(tab) == [2]
}
