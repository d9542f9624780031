import test_tabs { css, open_tab }
import ../pages { open_with, small_quilt, spot, wall, wide_quilt }

with test_tabs

test "the wall shows each block where it lies, with the filler that its row needs" {
  tab = open_with(small_quilt())
  expect wall(tab) == ["#1 Ruth", "#2 June", "#3 Pearl", "#4 Ida"]
  expect tab.texts(css(".waiting")) == [`#5 Ruth 13½" × 12½"`]
  expect tab.texts(css(".row-filler")) == ["", `+¾" filler`]
  expect tab.texts(css(".ruler strong")) == [`24"`]

  // One strip is under #2, and the other is after #3.
  for (x, y, width, height) in [(96, 88, 96, 8), (94, 96, 6, 96)] {
    expect tab.count(css(".strip[x='{x}'][y='{y}'][width='{width}'][height='{height}']")) == 1
  }

  expect tab.count(css(".strip")) == 2
  expect tab.attribute(css(".sewn[data-block='4']"), "style")
    == "transform: matrix(1, 0, 0, 1, 146, 144);"
}

test "turning a block swaps its width and height, in the words and in the drawing" {
  tab = open_with(small_quilt())
  tab.click(spot("A2"))
  tab.click("Turn right")
  expect tab.texts(css(".chosen small")) == [`11½" × 12½", turned a quarter right`]

  expect tab.attribute(css(".tools .thumbnail > g"), "transform") == "rotate(90)"

  // The rows are now 23" and 23¼", which is too close for a strip, so both go to 23¾".
  expect tab.texts(css(".row-filler")) == [`+¾" filler`, `+½" filler`]
  expect tab.attribute(css(".sewn[data-block='2']"), "style")
    == "transform: matrix(0, 1, -1, 0, 146, 48);"
  expect tab.attribute(css(".sewn[data-block='2'] .patchwork"), "transform")
    == "scale(0.8 {88.0 / 120.0}) translate(-60 -60)"
  tab.click("Turn left")
  expect tab.texts(css(".chosen small")) == [`12½" × 11½", upright`]
}

test "a block is drawn with each edge's own fabric" {
  tab = open_with(small_quilt())
  fills = List.filled_by(
    4,
    i => tab.attribute(css(".sewn[data-block='1'] polygon:nth-of-type({i + 1})"), "fill") else "",
  )
  expect fills == ["url(#fabric-3)", "url(#fabric-2)", "url(#fabric-4)", "url(#fabric-5)"]
}

test "a block from the basket takes a spot, and the one that was there goes back" {
  tab = open_with(small_quilt())
  tab.click("#5 Housetop by Ruth")
  tab.click(spot("B1"))
  expect wall(tab) == ["#1 Ruth", "#2 June", "#5 Ruth", "#4 Ida"]
  expect tab.texts(css(".waiting strong")) == ["#3 Pearl"]
}

test "a press on another block only chooses it, unless Move was pressed" {
  tab = open_with(small_quilt())
  tab.click(spot("A1"))
  tab.click(spot("A2"))
  expect wall(tab) == ["#1 Ruth", "#2 June", "#3 Pearl", "#4 Ida"]
  tab.click("Move")
  tab.click(spot("B1"))
  expect wall(tab) == ["#1 Ruth", "#3 Pearl", "#2 June", "#4 Ida"]
  tab.click("Back to the basket")
  expect wall(tab) == ["#1 Ruth", "#3 Pearl", "B1", "#4 Ida"]
}

test "a press on an empty spot, with no block chosen, says what to do" {
  tab = open_tab("/")
  for target in ["Take down unpinned blocks", spot("A1")] { tab.click(target) }
  expect tab.is_visible("Choose a block first, and then its spot.")
}

test "a pinned block stays, and the page says why" {
  tab = open_with(small_quilt())
  tab.click(spot("A1"))
  tab.click("Pin")
  expect tab.is_disabled("Turn right")
    and tab.is_disabled("Move")
    and tab.is_disabled("Back to the basket")
  tab.click("#5 Housetop by Ruth")
  tab.click(spot("A1"))
  expect tab.is_visible("#1 Housetop is pinned. Unpin it first.")
  expect wall(tab) == ["#1 Ruth", "#2 June", "#3 Pearl", "#4 Ida"]
}

test "a change can be undone and redone, and is there after a reload" {
  tab = open_with(small_quilt())
  expect tab.is_disabled("Undo")
  tab.click(spot("A1"))
  tab.click("Back to the basket")
  tab.click("Undo")
  expect wall(tab)[0] == "#1 Ruth"
  tab.click("Redo")
  tab.reload()
  expect wall(tab)[0] == "A1"
}

test "each spot's button lies over its block" {
  tab = open_with(wide_quilt())
  expect tab.attribute(spot("B4"), "style") == "left: 75%; top: 50%; width: 25%; height: 50%;"
  expect tab.attribute(css(".top"), "viewBox") == "0 0 384 192"
}

test "work goes on when the browser can't save it, and the page says so" {
  tab = open_with(small_quilt())
  tab.set_storage_full(true)
  tab.click(spot("A1"))
  tab.click("Back to the basket")
  expect wall(tab)[0] == "A1"
  expect tab.screen().contains("Your changes couldn't be saved on this device.")
}
