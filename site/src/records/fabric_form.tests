import test_tabs { css }
import ../pages { fill_block, open_with, small_quilt }

with test_tabs

test "a fabric that's added while a block is being recorded goes on the chosen part" {
  tab = open_with(small_quilt())
  tab.click("Add block")
  fill_block(tab, "Willa")
  tab.click("Center")
  tab.click("New fabric")
  tab.type("Name", "Feed sack")
  tab.type("Color", "#102030")
  tab.click("Save fabric")
  expect tab.texts(css(".part small")) == ["Red", "Red", "Red", "Red", "Feed sack", "Blue"]
  expect tab.attribute(css("#fabric-10 > rect"), "fill") == "rgb(16 32 48)"

  // Saving the fabric mustn't send the block's form as well.
  expect tab.value("Maker") == "Willa" and tab.count(css(".waiting")) == 1
}

test "a fabric needs a name of its own" {
  tab = open_with(small_quilt())
  tab.click("Blocks & fabrics")
  tab.click("Add fabric")
  tab.click("Save fabric")
  expect tab.is_visible("Give the fabric a name.")
  tab.type("Name", "RED ")
  tab.click("Save fabric")
  expect tab.is_visible("There's already a fabric by that name.")
}

test "a fabric in use can be renamed, and only one that isn't can be deleted" {
  var quilt = small_quilt()
  quilt.remove_block(4)
  tab = open_with(quilt)
  tab.click("Blocks & fabrics")
  expect tab.texts(css(".fabric small"))[..4].join("; ")
    == "filler, 0 blocks; 4 blocks; 4 blocks; 1 block"
  tab.click("Edit Teal")
  tab.click("Delete")
  expect tab.count(css(".fabric")) == 8
  tab.click("Edit Red")
  expect not tab.is_visible("Delete")
  tab.type("Name", "Turkey red")
  tab.click("Save fabric")
  tab.click("Arrange")
  expect tab.texts(css(".flag strong")) == ["Turkey red meets itself"]
}

test "Escape closes the fabric's dialog, and keeps the half-filled block behind it" {
  tab = open_with(small_quilt())
  tab.click("Add block")
  tab.type("Width", "12")
  tab.click("New fabric")
  tab.press("escape")
  expect tab.count(css("dialog")) == 1 and tab.value("Width") == "12"
}

test "a name that's refused is outlined" {
  tab = open_with(small_quilt())
  for label in ["Blocks & fabrics", "Add fabric"] { tab.click(label) }
  tab.type("Name", each(" ", "red"))
  expect tab.count(css("[aria-invalid=true]")) == 0
  tab.click("Save fabric")
  expect tab.attribute("Name", "aria-invalid") == "true"
}
