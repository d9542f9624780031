import test_tabs { css, open_tab }
import ../pages { open_with, small_quilt }
import ../rules/helpers { block_by, empty_quilt, quilt_of }

with test_tabs

test "the table gives each block's maker, size and place, and sorts by size" {
  tab = open_with(small_quilt())
  tab.click("Blocks & fabrics")
  expect tab.texts(css("tbody tr:nth-child(2) td"))
    == ["#2 Housetop", "June", `12½"`, `11½"`, "", "A2", ""]
  expect tab.count(css("tbody tr:nth-child(2) [aria-label='Red, left']")) == 1
  expect tab.texts(css("tbody td:nth-child(6)")) == ["A1", "A2", "B1", "B2", "Basket"]
  tab.click(css("th button", text: "Width"))
  expect tab.texts(css("tbody td:nth-child(3)")) == [`12"`, `12¼"`, `12½"`, `12½"`, `13½"`]
  tab.click("Edit #3 Housetop")
  expect tab.value(css("#maker")) == "Pearl"
}

test "the table is searched by pattern, and by place" {
  tab = open_tab("/")
  tab.click("Blocks & fabrics")
  tab.type(css("input[type=search]"), "Pine Burr")
  expect tab.texts(css("tbody td:first-child")) == ["#5 Pine Burr", "#7 Pine Burr"]
  tab.type(css("input[type=search]"), "Basket")
  expect tab.texts(css("tbody td:first-child")) == ["#21 Hourglass", "#22 Bars"]
}

test "each maker's blocks are counted" {
  makers = ["Ruth", "June", "June", "June", "Ruth", "June", "June", "June", "June", "Ruth"]
  tab = open_with(quilt_of(3, 3, makers.map(maker => block_by(maker))))
  tab.click("Blocks & fabrics")
  expect tab.texts(css(".maker small")) == ["2 of 3 placed, 1 inside", "7 of 7 placed, 0 inside"]
}

test "a quilt with no blocks says so" {
  tab = open_with(empty_quilt(2, 2))
  tab.click("Blocks & fabrics")
  expect tab.is_visible("No blocks have been brought in yet.")
}
