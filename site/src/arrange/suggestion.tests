import json
import test_tabs { css, open_tab, wait }
import ../pages {
  finished_size, on_sheet, open_with, saved_in, small_quilt, spot, suggest_in, wall,
}
import ../rules/block { Block, FabricId }
import ../rules/helpers {
  block_by, brought_to, circle, four_solids, framed_quilt, quilt_of, tall_blocks, uneven_solids,
}
import ../rules/layout { Spot }
import ../rules/quilt { Quilt, Sewing }

with test_tabs

test "a suggestion clears the sample's flags round its pinned block, and can be undone" {
  set_time_limit(120s)
  tab = open_tab("/")
  before = wall(tab)
  expect tab.count(css(".flag")) == 4
  tab.click("Suggest a layout")
  wait(2s)
  expect tab.count(css(".flag")) == 0 and tab.has_text(css(".toasts"), "Flags went from 4 to 0,")
  expect tab.has_text(css(".toasts"), "from 23 to {tab.count(css(".strip"))}.")
  expect tab.attribute(spot("B2"), "aria-label") == "B2: #7 Pine Burr by Odessa, upright, pinned"
  expect wall(tab).sorted() == before.sorted()
  tab.click("Undo")
  expect wall(tab) == before and tab.is_disabled("Undo")
}

test "a block that's pinned during the search isn't moved by it" {
  tab = open_with(small_quilt())
  tab.click(spot("A2"))
  tab.click("Suggest a layout")
  tab.click("Pin")
  wait(2s)
  expect tab.is_visible("The quilt changed, so the search was stopped.")
  expect wall(tab) == ["#1 Ruth", "#2 June", "#3 Pearl", "#4 Ida"]
}

test "a search that's stopped changes nothing" {
  tab = open_with(small_quilt())
  tab.click("Suggest a layout")
  tab.click("Stop looking")
  wait(2s)
  expect tab.is_disabled("Undo") and tab.is_visible("Suggest a layout")
}

test "the page says so when it finds nothing better" {
  set_time_limit(120s)
  var quilt = small_quilt()
  for pinned in quilt.layout.spots() { quilt.toggle_pin(pinned) }
  tab = open_with(quilt)
  tab.click("Suggest a layout")
  wait(2s)
  expect tab.has_text(css(".toasts"), "No better layout turned up.") and tab.is_disabled("Undo")
}

test "a suggestion fills an empty wall, and saves nothing new but the layout" {
  set_time_limit(120s)
  var quilt = small_quilt()
  quilt.clear_unpinned()
  quilt.choose_filler(3)
  quilt.sewing = Sewing { seam: 3, narrowest_strip: 6 }
  tab = open_with(quilt)
  tab.click("Suggest a layout")
  wait(2s)
  expect tab.count(css(".spot.is-empty")) == 0 and tab.texts(css(".waiting strong")) == ["#5 Ruth"]
  tab.click("Take down unpinned blocks")
  expect json.try_decode<Quilt>(tab.stored(:unsent, "quilt") else "") == quilt
}

test "a suggestion that fills spots says how many, and what the quilt now has" {
  set_time_limit(120s)
  var quilt = four_solids([2, 3, 4, 5])
  quilt.clear_unpinned()
  tab = open_with(quilt)
  expect suggest_in(tab)
    == "Placed 4 blocks from the basket. The quilt has 0 flags and 0 filler strips."
  tab.click(spot("A1"))
  tab.click("Back to the basket")
  expect suggest_in(tab)
    == "Placed 1 block from the basket. The quilt has 0 flags and 0 filler strips."
}

test "flags that come with the basket's blocks aren't reported as a change for the worse" {
  set_time_limit(120s)
  var quilt = four_solids([2, 3, 4, 5])
  for block in quilt.blocks.values() { quilt.update_block(Block { ..block, maker: "Ann" }) }
  quilt.clear_unpinned()
  expect suggest_in(open_with(quilt))
    == "Placed 4 blocks from the basket. The quilt has 4 flags and 0 filler strips."
}

test "a message has the wall's own numbers, and compares only walls of the same blocks" {
  set_time_limit(3m)
  (taken_off, placed) = each((0, ""), (1, "1 block"), (2, "2 blocks"), (4, "4 blocks"))

  // The first can't be rid of its flags, and the last has more blocks than spots.
  var quilt = each(
    uneven_solids([1, 2, 1, 1], width: 92, height: 92),
    four_solids([2, 2, 3, 4]),
    small_quilt(),
  )
  quilt.rules.across_strips = true
  for id in 1..=taken_off { quilt.take_off(id) }
  tab = open_with(quilt)
  (old_flags, old_strips) = (tab.count(css(".flag")), tab.count(css(".strip")))
  said = suggest_in(tab)
  (flags, strips) = (tab.count(css(".flag")), tab.count(css(".strip")))
  expect said
    == if taken_off > 0 {
      "Placed {placed} from the basket. The quilt has {flags} flag{ending(flags)} and {strips} filler strip{ending(strips)}."
    } else if tab.is_disabled("Undo") {
      "No better layout turned up."
    } else if flags == old_flags and strips == old_strips {
      "Flags stayed at {flags}, and filler strips stayed at {strips}."
    } else if flags == old_flags {
      "Flags stayed at {flags}, and filler strips went from {old_strips} to {strips}."
    } else if strips == old_strips {
      "Flags went from {old_flags} to {flags}, and filler strips stayed at {strips}."
    } else {
      "Flags went from {old_flags} to {flags}, and filler strips from {old_strips} to {strips}."
    }
}

fn ending(count: Int) -> Str {
  if count == 1 { "" } else { "s" }
}

test "a count that doesn't change is said to have stayed" {
  (flags, strips, said) = each(
    ((12, 1), (120, 120), "Flags went from 12 to 1, and filler strips stayed at 120."),
    ((2, 2), (4, 3), "Flags stayed at 2, and filler strips went from 4 to 3."),
    ((2, 2), (4, 4), "Flags stayed at 2, and filler strips stayed at 4."),
    ((4, 0), (23, 25), "Flags went from 4 to 0, and filler strips from 23 to 25."),
  )
  before = Score { flags: flags.0, strips: strips.0, filler_area: 9 }
  expect comparison(before, Score { flags: flags.1, strips: strips.1, filler_area: 8 }) == said
}

test "less filler cloth is better, though neither count changes" {
  set_time_limit(120s)
  blocks = List.filled_by(9, i => {
    (width, height) = if i == 8 { (102, 100) } else { (100, 102) }
    block_by(circle[i], width: width, height: height, edges: List.filled(4, FabricId(i + 1)))
  })

  var quilt = quilt_of(3, 3, blocks)
  (quilt.frames, quilt.rules.makers_inside) = (8, false)
  tab = open_with(quilt)
  expect finished_size(tab) == `42¾" × 42¾"`
  expect suggest_in(tab) == "Flags stayed at 0, and filler strips stayed at 36."
  expect finished_size(tab) is `42" × 42¾"` | `42¾" × 42"`
}

test "one of anything is in the singular" {
  set_time_limit(120s)
  var quilt = uneven_solids([2, 1, 3, 1], height: 92)
  for pinned in quilt.layout.spots() { quilt.toggle_pin(pinned) }
  quilt.toggle_pin(Spot { row: 0, column: 0 })
  quilt.take_off(1)
  expect suggest_in(open_with(quilt))
    == "Placed 1 block from the basket. The quilt has 1 flag and 1 filler strip."
}

test "messages cover none of the circle's rules, with or without the note under them" {
  set_time_limit(5m)
  makers = each(20, 5)
  var quilt = quilt_of(4, 5, List.filled_by(20, i => block_by("Maker {i % makers}")))
  quilt.take_off(1)
  tab = open_with(quilt)
  tab.resize(1366, 768)
  expect suggest_in(tab).starts_with("Placed 1 block")
  expect tab.count(css(".no-room")) == if makers == 20 { 1 } else { 0 }
  for (width, height) in [(1366, 768), (1366, 640), (1024, 768), (1920, 1080)] {
    tab.resize(width, height)
    message = tab.bounding_box(css(".toast"))
    expect message.y >= 0.0 and not message.overlaps(tab.bounding_box(css(".rules")))
  }
}

test "a suggestion reaches the size though that leaves flags, unless a pin is in the way" {
  set_time_limit(3m)
  tab = open_with(brought_to(tall_blocks(2, 2), 28 * 8, 24 * 8))
  warning: List<Text> = [
    `The blocks make 24" × 28", so a border can't bring the quilt to 28" × 24".`,
  ]
  expect tab.texts(css(".size-warning")) == warning
  expect suggest_in(tab)
    == `Flags stayed at 2, and filler strips stayed at 0. It now finishes at 28" × 24".`
  expect saved_in(tab).layout.placed.all((_, placed) => placed.turn is :left | :right)
  expect tab.count(css(".flag")) == 2 and tab.count(css(".size-warning")) == 0
  expect on_sheet(tab, ".cuts li, #border").is_empty()

  for target in ["Undo", spot("A1"), "Pin"] { tab.click(target) }
  expect not suggest_in(tab).contains("It now finishes")
  expect tab.attribute(spot("A1"), "aria-label") == "A1: #1 Housetop by Maker 0, upright, pinned"

  // With the size out of reach, two blocks are turned to clear the flags.
  expect tab.count(css(".flag")) == 0
  expect tab.texts(css(".size-warning"))
    == [`The blocks make 26" × 28", so a border can't bring the quilt to 28" × 24".`]
  expect suggest_in(tab) == "No better layout turned up. Unpinning a block may help."
}

test "a message counts frames but not the border, and gives the size only when that's new" {
  set_time_limit(120s)
  var quilt = brought_to(framed_quilt(), 288, 288)
  quilt.take_off(4)
  expect suggest_in(open_with(quilt))
    == "Placed 1 block from the basket. The quilt has 0 flags and 16 filler strips."

  // Without #4 the blocks make 28" × 28", which is too near for strips of an inch.
  quilt.sewing.narrowest_strip = 8
  expect suggest_in(open_with(brought_to(quilt, 288, 232)))
    .ends_with(`16 filler strips. It now finishes at 36" × 29".`)
}

// Three blocks of 12½" with 1" frames, which just make the 28" × 28" that's asked for. In the
// basket, #4 is Dot's and is ¼" too long, and #5 would fit.
fn one_spot_to_fill(fifth_maker: Str) -> Quilt {
  var quilt = quilt_of(2, 2, ["Ann", "Bea", "Cy"].map(maker => block_by(maker)))
  quilt.add_block(block_by("Dot", width: 96, height: 102))
  quilt.add_block(block_by(fifth_maker))
  quilt.frames = 8
  brought_to(quilt, 28 * 8, 28 * 8)
}

test "of a maker's blocks, a suggestion places the one that keeps the size" {
  set_time_limit(120s)
  tab = open_with(one_spot_to_fill("Dot"))
  expect tab.count(css(".size-warning")) == 0
  expect suggest_in(tab).starts_with("Placed 1 block")
  expect tab.texts(css(".waiting strong")) == ["#4 Dot"]
  expect finished_size(tab) == `28" × 28"` and tab.count(css(".size-warning")) == 0
}

test "a maker who has fewer placed comes first, even if that loses the size" {
  set_time_limit(120s)
  tab = open_with(one_spot_to_fill("Ann"))
  expect suggest_in(tab).starts_with("Placed 1 block")
  expect tab.texts(css(".waiting strong")) == ["#5 Ann"] and tab.count(css(".size-warning")) == 1
}

test "a suggestion keeps the size when that takes the right block from each of two makers" {
  set_time_limit(120s)
  var quilt = one_spot_to_fill("Dot")
  quilt.update_block(Block { ..block_by("Cy", width: 96, height: 102), id: 3 })
  quilt.take_off(3)
  quilt.add_block(block_by("Cy"))
  tab = open_with(quilt)
  expect suggest_in(tab).starts_with("Placed 2 blocks")
  expect tab.texts(css(".waiting strong")) == ["#3 Cy", "#4 Dot"]
  expect finished_size(tab) == `28" × 28"` and tab.count(css(".size-warning")) == 0
}
