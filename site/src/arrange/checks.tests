import test_tabs { BrowserTab, css }
import ../pages { open_with, small_quilt, spot, wide_quilt }
import ../rules/block { FabricId }
import ../rules/helpers { AnyLayout, block_by, circle, quilt_of, uneven_solids }
import ../rules/plan/plan
import ../rules/quilt { Rules }
import ../rules/tiles

with test_tabs

fn listed(tab: BrowserTab) -> List<Text> { tab.texts(css(".flag")) }
fn headlines(tab: BrowserTab) -> List<Text> { tab.texts(css(".flag strong")) }

test "matching edges are listed and marked, until a turn parts them" {
  tab = open_with(small_quilt())
  expect listed(tab) == [`1 Red meets itself A1 and A2, for 11"`]
  expect tab.attribute(css(".mark"), "style") == "left: 50%; top: 0%; width: 0%; height: 45.8333%;"
  tab.click(css(".flag"))
  expect tab.texts(css(".chosen strong")) == ["#1 Housetop by Ruth"]
  tab.click("Turn right")
  expect listed(tab).is_empty() and tab.count(css(".mark")) == 0
  expect tab.is_visible("This layout keeps the circle's rules.")
}

test "each switch silences only its own flags" {
  quilt = quilt_of(2, 2, [
    block_by("Ruth", height: 92, edges: [2, 3, 4, 2]),
    block_by("Ruth", edges: [2, 2, 5, 3]),
    block_by("Pearl", edges: [4, 7, 2, 2]),
  ])
  tab = open_with(quilt)
  expect listed(tab) == [
    `1 Blue meets itself A1 and A2, for 11"`,
    `2 Green meets itself A1 and B1, for 12", across a strip`,
    `3 Two of Ruth's blocks meet A1 and A2, for 11"`,
    "4 2 makers are only at the edges Ruth, Pearl",
  ]
  expect tab.texts(css(".mark")) == ["1", "2", "3"]
  expect tab.has_text(css(".no-room"), "has 0 inside spots for 2 makers")

  tab.click("Give every maker an inside spot")
  expect headlines(tab) == ["Blue meets itself", "Green meets itself", "Two of Ruth's blocks meet"]
  tab.click("Even with a filler strip between")
  expect headlines(tab) == ["Blue meets itself", "Two of Ruth's blocks meet"]
  tab.click("Keep a maker's blocks apart")
  expect headlines(tab) == ["Blue meets itself"]
  tab.click("Keep matching fabrics apart")
  expect listed(tab).is_empty() and tab.is_visible("Every rule is switched off.")
}

test "the flag for a maker who's left out picks up their block" {
  var quilt = quilt_of(3, 3, List.filled(9, block_by("Ruth")) + [block_by("Pearl")])
  quilt.rules = Rules { fabrics_apart: false, makers_apart: false }
  tab = open_with(quilt)
  expect headlines(tab) == ["Pearl isn't on the quilt"]
  tab.click(css(".flag"))
  tab.click(spot("B2"))
  expect listed(tab) == ["1 Ruth is only at the edges At A1, A2, A3, B1, B3, C1, C2, C3"]
  expect tab.texts(css(".mark")) == List.filled(8, "1")
}

test "a match between two rows is marked along their seam" {
  tab = open_with(wide_quilt())
  expect listed(tab) == [`1 Green meets itself A2 and B2, for 12"`]
  expect tab.attribute(css(".mark"), "style") == "left: 25%; top: 50%; width: 25%; height: 0%;"
}

test "there's no all-clear while a maker who's owed an inside spot is in the basket" {
  var quilt = quilt_of(3, 3, List.filled(9, block_by("Ruth")) + [block_by("Pearl")])
  quilt.rules = Rules { fabrics_apart: false, makers_apart: false }
  quilt.take_off(1)
  tab = open_with(quilt)
  expect tab.texts(css(".flags p")) == ["Still waiting for a spot: Pearl."]
  tab.click("Give every maker an inside spot")
  tab.click("Keep a maker's blocks apart")
  expect tab.count(css(".flags p")) == 0
}

test "the rule on inside spots is said to be kept just when every maker has one" (
  drawn: AnyLayout,
) {
  var quilt = drawn.quilt()
  quilt.rules = Rules { fabrics_apart: false, makers_apart: false }

  // With the edges bare, there's nothing to flag, and any maker who's placed is inside.
  for spot, placed in copy quilt.layout.placed {
    if not quilt.layout.is_inside(spot) { quilt.remove_block(placed.block) }
  }

  expect flags.flags(quilt, tiles.meetings(tiles.tiles(plan.plan(quilt)))).is_empty()
  inside = Set.of(quilt.layout.placed.values().map(placed => quilt.block(placed.block).maker))
  is_kept = inside.size > 0 and quilt.blocks.all((_, block) => inside.has(block.maker))
  expect (why_clear(quilt) == "This layout keeps the circle's rules.") == is_kept
}

const strip_switch = "Even with a filler strip between"

test "a muslin strip below a muslin edge doesn't excuse the muslin under it" {
  tab = open_with(uneven_solids([2, 1, 3, 1], height: 92))
  expect listed(tab) == [`1 Muslin meets itself A2 and B2, for 12", across a strip`]
  tab.click(strip_switch)
  expect listed(tab) == [`1 Muslin meets itself A2 and B2, for 12", across a strip`]
}

test "a strip of another fabric excuses two muslin edges, if the circle lets it" {
  tab = open_with(uneven_solids([2, 1, 3, 1], height: 92))
  tab.type("Filler", "Gold")
  expect listed(tab).is_empty()
  tab.click(strip_switch)
  expect listed(tab) == [`1 Muslin meets itself A2 and B2, for 12", across a strip`]
}

test "a muslin strip within a row doesn't excuse the muslin on both sides of it" {
  tab = open_with(uneven_solids([1, 1, 2, 3], width: 92))
  expect listed(tab) == [`1 Muslin meets itself A1 and A2, for 12", across a strip`]
}

test "filler against a single edge isn't flagged, as a strip or as a plain patch" {
  tab = open_with(uneven_solids([2, 1, 3, 5], height: 92))
  if each(false, true) { tab.click(strip_switch) }
  expect listed(tab).is_empty() and tab.count(css(".strip")) == 1
  tab.click(spot("B2"))
  tab.click("Back to the basket")
  expect listed(tab).is_empty() and tab.count(css(".plain-patch")) == 1
}

test "a fabric that runs through a plain patch isn't flagged" {
  fabrics: List<FabricId> = [1, 2, 1, 3, 4, 5]
  blocks = List.filled_by(6, i => block_by(circle[i], edges: List.filled(4, fabrics[i])))
  var quilt = quilt_of(2, 3, blocks)
  quilt.remove_block(2)
  quilt.rules.makers_inside = false
  expect open_with(quilt).is_visible("This layout keeps the circle's rules.")
}

// A block each from the whole circle, in a checkerboard of red and blue.
fn checkerboard() -> Quilt {
  quilt_of(
    3,
    3,
    List.filled_by(9, i => block_by(circle[i], edges: List.filled(4, FabricId(2 + i % 2)))),
  )
}

test "makers who can't be given an inside spot share one entry, and still count one each" {
  tab = open_with(checkerboard())
  expect listed(tab)
    == ["1 8 makers are only at the edges Ann, Bea, Cora, Dot, Fay, Gail, Hope, Ida"]
  expect tab.texts(css(".flags h2")) == ["Flags 8"] and tab.count(css(".mark")) == 0
  tab.click("Sewing order")
  expect tab.is_visible("The layout still has 8 flags.")

  for label in ["Arrange", spot("B2"), "Back to the basket"] { tab.click(label) }
  expect headlines(tab) == circle.filter(it => it != "Eva").map(it => "{it} is only at the edges")
  expect tab.texts(css(".mark")) == List.filled_by(8, i => "{i + 1}")
}

test "the shared entry comes last, even after a maker who's left out" {
  var quilt = checkerboard()
  quilt.add_block(block_by("Willa"))
  tab = open_with(quilt)
  expect headlines(tab) == ["Willa isn't on the quilt", "8 makers are only at the edges"]
  expect tab.texts(css(".flags h2")) == ["Flags 9"]
}
