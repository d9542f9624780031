// A block's or a fabric's form that's open while another tab changes the quilt.
import json
import test_tabs { BrowserTab, css, open_tab }
import ../drawing/motifs { Part, fabric_of }
import ../pages { fill_block, open_with, saved_in, small_quilt, spot, wall }
import ../rules/block { Block, FabricId }
import ../rules/fabric { Color, Fabric }
import ../rules/helpers { block_by, quilt_of }
import ../rules/quilt { Quilt }
import ../rules/sample { sample }

with test_tabs

// Opens the sample in two tabs, and adds the fabric Plum in the first.
fn two_tabs() -> (BrowserTab, BrowserTab) {
  (first, second) = (open_tab("/"), open_tab("/"))
  for label in ["Blocks & fabrics", "Add fabric"] { first.click(label) }
  first.type("Name", "Plum")
  first.click("Save fabric")
  (first, second)
}

fn typed_in(tab: BrowserTab) -> List<Text> { ["Maker", "Width", "Height"].map(it => tab.value(it)) }

test "a block that another tab has deleted isn't brought back by saving it" {
  set_time_limit(120s)
  first = open_with(small_quilt())
  second = open_tab("/")
  for tab in [first, second] {
    tab.click(spot("A1"))
    tab.click("Edit block")
  }

  second.click("Delete")
  first.click("Save block")
  expect first.has_text(css(".toasts"), "deleted in another tab") and wall(second)[0] == "A1"
}

test "saving a form doesn't take back a size that another tab has corrected since it opened" {
  set_time_limit(120s)
  first = open_with(small_quilt())
  second = open_tab("/")
  for tab in [first, second] {
    tab.click(spot("A1"))
    tab.click("Edit block")
  }

  second.type("Width", "13")
  second.click("Save block")
  first.click("Pine Burr")
  first.click("Save block")
  expect second.texts(css(".chosen small")) == [`13" × 12½", upright`]
  expect first.has_text(css(".toasts"), "changed or deleted in another tab")
}

test "a new block isn't saved into another quilt, with that quilt's fabrics" {
  set_time_limit(120s)
  var other = sample().emptied("Second")
  other.add_fabric(Fabric { ..other.fabric(2), name: "Lime" })
  (first, second) = two_tabs()
  first.click("Add block")
  fill_block(first, "Ida")
  first.click("Plum")

  second.add_file("copy.json", "application/json", json.encode(other).bytes)
  second.click("New, open or save")
  second.type(css("input[type=file]"), "copy.json")
  second.click("Open it")
  first.click("Save block")
  expect saved_in(second) == other
  expect first.has_text(css(".toasts"), "in another tab") and typed_in(first) == ["Ida", "12", "12"]
}

test "a new block is saved with its own fabrics after another tab has added one" {
  set_time_limit(120s)
  (first, second) = two_tabs()
  first.click("Add block")
  fill_block(first, "Ida")
  first.click("Plum")
  second.click("Add block")
  fill_block(second, "June")
  second.click("Save block")
  first.click("Save block")

  quilt = saved_in(first)
  edges = quilt.block(24).outline.edges
  expect (quilt.block(23).maker, quilt.block(24).maker) == ("June", "Ida")
  expect [edges.top, edges.right, edges.bottom, edges.left].all(
    id => quilt.fabric(id).name == "Plum"
  )
}

test "a fabric that another tab has deleted isn't brought back by saving it" {
  set_time_limit(120s)
  (first, second) = two_tabs()
  first.click("Edit Plum")
  first.type("Name", "Damson")
  for label in ["Blocks & fabrics", "Edit Plum", "Delete"] { second.click(label) }
  first.click("Save fabric")
  expect saved_in(second).fabrics == sample().fabrics
  expect first.texts(css(".problem"))
    == ["This fabric was changed or deleted in another tab. Cancel, and look at it again."]

  // Nothing is wrong with the name itself, so it isn't outlined.
  expect first.value("Name") == "Damson" and first.count(css("[aria-invalid=true]")) == 0
}

// What another tab can do to a fabric. One that's in use isn't deleted.
type Meddling = rename | recolor | reprint | delete

fn Meddling.done_to(self, take quilt: Quilt, id: FabricId) -> Quilt {
  fabric = copy quilt.fabric(id)
  match self {
    :rename => _ = quilt.store_fabric(id, Fabric { ..fabric, name: "Lime" })
    :recolor =>
      _ = quilt.store_fabric(id, Fabric { ..fabric, color: Color { ..fabric.color, red: 0 } })
    :reprint => _ = quilt.store_fabric(id, Fabric { ..fabric, print: :dots })
    :delete => quilt.remove_fabric(id)
  }

  quilt
}

// A block's form starts with Red, which is fabric 2. Brown is 7, Plum is 8 and Teal is 9.
fn one_block() -> Quilt { quilt_of(2, 2, [block_by("Ruth")]) }

test "a block is saved with the fabrics that were chosen for it, or not at all" {
  set_time_limit(5m)
  (opener, button, id) = each(
    ("Add block", "Save block", 2),
    ("Add block", "Save and add another", 2),
    ("Edit #1 Housetop", "Save block", 1),
  )
  (meddling, fabric) = (each(Meddling.all), each(2, 7, 8, 9))

  // The cases take turns at the parts, and at whether the form's tab is asleep.
  part = Part.all[(Int(meddling) + 4 * id + button.size) % 6]
  is_heard = (Int(meddling) + id) % 2 == 0

  tab = open_with(one_block())
  for label in ["Blocks & fabrics", opener] { tab.click(label) }
  fill_block(tab, "Ida")
  for label in [part.label, "Plum", "Teal"] { tab.click(label) }
  chosen = tab.texts(css(".part small"))
  newer = meddling.done_to(one_block(), fabric)
  tab.store(:unsent, "quilt", json.encode(newer), is_heard: is_heard)
  tab.click(button)

  after = saved_in(tab)
  if newer != one_block() and chosen.has(one_block().fabric(fabric).name) {
    expect after == newer and tab.has_text(css(".toasts"), "in another tab")
    expect typed_in(tab) == ["Ida", "12", "12"]
  } else {
    expect after.block(id).maker == "Ida" and after.fabrics == newer.fabrics
    expect Part.all.map(it => after.fabric(fabric_of(after.block(id), it)).name) == chosen
  }
}

test "a fabric is saved only if it's still as it was when it was opened" {
  set_time_limit(3m)
  (meddling, fabric, is_heard) = (each(Meddling.all), each(8, 9), each(true, false))
  tab = open_with(one_block())
  for label in ["Blocks & fabrics", "Edit Teal"] { tab.click(label) }
  tab.type("Name", "Peacock")
  newer = meddling.done_to(one_block(), fabric)
  tab.store(:unsent, "quilt", json.encode(newer), is_heard: is_heard)
  tab.click("Save fabric")
  if fabric == 9 {
    expect saved_in(tab) == newer and tab.has_text(css(".problem"), "in another tab")
    expect tab.value("Name") == "Peacock"
  } else {
    expect saved_in(tab).fabric(9).name == "Peacock"
    expect saved_in(tab).fabrics.get(8) == newer.fabrics.get(8)
  }
}

test "a refused block can be saved once each part that lost its fabric has been given one" {
  tab = open_with(one_block())
  tab.click("Add block")
  fill_block(tab, "Ida")
  tab.click("Teal")
  tab.store(:unsent, "quilt", json.encode(Meddling.rename.done_to(one_block(), 9)))
  expect tab.attribute("Lime", "aria-pressed") == "false"

  // Lime has Teal's number, but choosing it for one edge doesn't choose it for the others.
  for label in ["Top edge", "Lime", "Save block"] { tab.click(label) }
  expect tab.texts(css(".part small"))[..3].join(", ") == "Lime, Choose again, Choose again"
  expect tab.has_text(css(".toasts"), "Teal was changed or deleted in another tab.")
  expect saved_in(tab).blocks.size == 1

  for label in ["All four edges", "New fabric"] { tab.click(label) }
  tab.type("Name", "Teal")
  for label in ["Save fabric", "Save block"] { tab.click(label) }
  expect saved_in(tab).block(2).outline.edges.left == 10
}

test "deleting a fabric that another tab has deleted just closes its form" {
  tab = open_with(one_block())
  for label in ["Blocks & fabrics", "Edit Teal"] { tab.click(label) }
  newer = Meddling.delete.done_to(one_block(), 9)
  tab.store(:unsent, "quilt", json.encode(newer), is_heard: each(true, false))
  tab.click("Delete")
  expect saved_in(tab) == newer and tab.count(css("dialog")) == 0
}

test "a form saves or deletes its record just when that's still as the form found it" {
  set_time_limit(3m)
  (opener, button) = each(
    ("Edit #1 Housetop", "Save block"),
    ("Edit #1 Housetop", "Delete"),
    ("Edit Teal", "Save fabric"),
    ("Edit Teal", "Delete"),
  )
  is_same_record = each(true, false)
  var quilt = small_quilt()
  quilt.remove_block(4)
  tab = open_with(quilt)
  for label in ["Blocks & fabrics", opener] { tab.click(label) }
  tab.type(css("dialog [autofocus], #maker"), "Typed here")
  tab.press("tab")

  // Another tab changes a block and a fabric. Teal is fabric 9.
  (block, fabric) = if is_same_record { (1, 9) } else { (2, 8) }
  quilt.update_block(Block { ..quilt.block(block), pattern: :bars })
  _ = quilt.store_fabric(fabric, Fabric { ..quilt.fabric(fabric), print: :dots })
  tab.store(:unsent, "quilt", json.encode(quilt))
  tab.click(button)
  expect (saved_in(tab) == quilt) == is_same_record
  expect tab.screen().contains("in another tab") == is_same_record
  expect tab.count(css("dialog")) == if is_same_record { 1 } else { 0 }
}
