// A form that's open while another tab changes the fabrics.
import json
import test_tabs { BrowserTab, css, open_tab }
import ../pages { saved_in }
import ../rules/fabric { Fabric }
import ../rules/sample { sample }

with test_tabs

// Opens the sample in two tabs, and adds the fabric Plum in the first.
fn two_tabs() -> (BrowserTab, BrowserTab) {
  (first, second) = (open_tab("/"), open_tab("/"))
  for label in ["Blocks & fabrics", "Add fabric"] { first.click(label) }
  first.type("Name", "Plum")
  first.click("Save fabric")
  (first, second)
}

fn enter_block(tab: BrowserTab, maker: Str) {
  tab.click("Add block")
  for (field, typed) in [("Maker", maker), ("Width", "12"), ("Height", "12")] {
    tab.type(field, typed)
  }
}

fn typed_in(tab: BrowserTab) -> List<Text> { ["Maker", "Width", "Height"].map(it => tab.value(it)) }

test "a new block isn't saved into another quilt, with that quilt's fabrics" {
  set_time_limit(120s)
  var other = sample().emptied("Second")
  other.add_fabric(Fabric { ..other.fabric(2), name: "Lime" })
  (first, second) = two_tabs()
  enter_block(first, "Ida")
  first.click("Plum")

  second.add_file("copy.json", "application/json", json.encode(other).bytes)
  second.click("New, open or save")
  second.type(css("input[type=file]"), "copy.json")
  second.click("Open it")
  first.click("Save block")
  expect saved_in(second) == other
  expect first.has_text(css(".toasts"), "in another tab") and typed_in(first) == ["Ida", "12", "12"]
}

test "a new block is saved with its own fabrics after another tab has added one" {
  set_time_limit(120s)
  (first, second) = two_tabs()
  enter_block(first, "Ida")
  first.click("Plum")
  enter_block(second, "June")
  second.click("Save block")
  first.click("Save block")

  quilt = saved_in(first)
  edges = quilt.block(24).outline.edges
  expect (quilt.block(23).maker, quilt.block(24).maker) == ("June", "Ida")
  expect [edges.top, edges.right, edges.bottom, edges.left].all(
    id => quilt.fabric(id).name == "Plum"
  )
}

test "a fabric that another tab has deleted isn't brought back by saving it" {
  set_time_limit(120s)
  (first, second) = two_tabs()
  first.click("Edit Plum")
  first.type("Name", "Damson")
  for label in ["Blocks & fabrics", "Edit Plum", "Delete"] { second.click(label) }
  first.click("Save fabric")
  expect saved_in(second).fabrics == sample().fabrics
  expect first.has_text(css(".problem"), "in another tab") and first.value("Name") == "Damson"
}
