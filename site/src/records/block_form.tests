import test_tabs { BrowserTab, css, open_tab, role }
import ../pages { fill_block, not_eighths, open_with, small_quilt, spot, wall }

with test_tabs

fn basket(tab: BrowserTab) -> List<Text> { tab.texts(css(".waiting")) }

test "a block is recorded with its maker, size, pattern and colors" {
  tab = open_with(small_quilt())
  tab.click("Add block")
  fill_block(tab, " june ", width: "12 3/8", height: "11.75")
  expect tab.texts(css("figcaption")) == [`It finishes at 11⅞" × 11¼".`]
  for choice in ["Pine Burr", "Teal", "Left edge", "Gold", "Accent", "Plum"] { tab.click(choice) }
  tab.click("Save block")
  expect basket(tab)[1] == `#6 June 12⅜" × 11¾"`

  tab.click("#6 Pine Burr by June")
  tab.click("Edit block")
  expect tab.texts(css(".part small")) == ["Teal", "Teal", "Teal", "Gold", "Green", "Plum"]
  expect tab.value("Width") == "12⅜" and tab.value("Height") == "11¾"
}

test "a half-filled form says what's wrong, and saves nothing" {
  tab = open_with(small_quilt())
  tab.click("Add block")
  expect tab.count(css(".problem")) == 0
  fill_block(tab, " ", width: "12.3", height: "40")
  tab.click("Save block")
  expect tab.texts(css(".problem"))
    == ["Say who made it.", not_eighths, `It has to be from 3" to 36".`]
  tab.click("Cancel")
  expect basket(tab).size == 1 and tab.is_disabled("Undo")
  tab.click("Add block")
  expect tab.value("Width") == "" and tab.count(css(".problem")) == 0
}

test "adding another keeps the maker, and a second press doesn't add the same block twice" {
  tab = open_with(small_quilt())
  tab.click("Add block")
  fill_block(tab, "Willa")
  tab.click("Save and add another")
  tab.click("Save and add another")
  expect tab.is_visible("Add block #7") and tab.value("Maker") == "Willa" and basket(tab).size == 2
}

test "adding another keeps the pattern and the fabrics, and Undo frees the block's number" {
  set_time_limit(120s)
  tab = open_tab("/")
  tab.click("Add block")
  fill_block(tab, "Ida")
  for label in ["Pinwheel", "Cheddar", "Save and add another"] { tab.click(label) }
  expect tab.is_visible("Add block #24") and tab.is_focused(role(:field, "Maker"))
  expect ["Maker", "Width", "Height"].map(field => tab.value(field)) == ["Ida", "", ""]
  expect tab.attribute("Pinwheel", "aria-pressed") == "true"
  expect tab.texts(css(".part small"))[..4].all(name => name == "Cheddar")
  for label in ["Cancel", "Undo", "Add block"] { tab.click(label) }
  expect tab.is_visible("Add block #23")
}

test "the makers whose names have what's typed are offered" {
  tab = open_tab("/")
  tab.click("Add block")
  tab.type("Maker", "ll")
  expect tab.texts(css("dialog [role=option]")) == ["Lucille", "Willa Mae"]
}

test "correcting a placed block's size changes its row's filler" {
  tab = open_with(small_quilt())
  tab.click(spot("B2"))
  tab.click("Edit block")
  tab.type("Width", "12¾")
  tab.click("Save block")
  expect tab.texts(css(".row-filler")) == ["", ""] and wall(tab)[3] == "#4 Ida"
}

test "a deleted block leaves the quilt, until Undo" {
  tab = open_with(small_quilt())
  tab.click(spot("A1"))
  tab.click("Edit block")
  tab.click("Delete")
  expect wall(tab)[0] == "A1" and basket(tab).size == 1 and tab.count(css(".chosen")) == 0
  tab.click("Undo")
  expect wall(tab)[0] == "#1 Ruth"
}

test "the note about the last block doesn't cover the form's buttons" {
  set_time_limit(5m)
  tab = open_with(small_quilt())
  (width, height) = each((1366, 768), (1280, 800), (820, 1100), (390, 800))
  tab.resize(width, height)
  for label in [each("Arrange", "Blocks & fabrics"), "Add block"] { tab.click(label) }
  fill_block(tab, "Willa")
  tab.click("Save and add another")
  note = tab.bounding_box(css(".toasts > *"))
  expect tab.bounding_boxes(css("dialog footer button")).all(box => not box.overlaps(note))
}

test "each field that's refused is outlined, and no other" {
  tab = open_with(small_quilt())
  tab.click("Add block")
  expect tab.count(css("[aria-invalid=true]")) == 0
  wrong = each("Maker", "Width", "Height")
  fill_block(tab, "Willa")
  tab.type(wrong, "")
  tab.click("Save block")
  expect tab.attribute(wrong, "aria-invalid") == "true"
    and tab.count(css("[aria-invalid=true]")) == 1
  tab.type(wrong, "12")
  expect tab.count(css("[aria-invalid=true]")) == 0
}
