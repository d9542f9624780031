import test_tabs { BrowserTab, css, wait }
import ../pages { open_with, small_quilt, spot, wall, wide_quilt }

with test_tabs

const untouched: List<Text> = ["#1 Ruth", "#2 June", "#3 Pearl", "#4 Ida"]

fn carry(tab: BrowserTab, from: Str, to: Str) {
  tab.point_at(from, 30.0, 30.0)
  tab.pointer_down()
  tab.point_at(from, 45.0, 45.0)
  tab.point_at(to, 40.0, 40.0)
}

test "blocks are dragged between spots, out of the basket and back to it" {
  tab = open_with(small_quilt())
  tab.drag(spot("A1"), spot("B2"))
  expect wall(tab) == ["#4 Ida", "#2 June", "#3 Pearl", "#1 Ruth"]
  tab.drag("#5 Housetop by Ruth", spot("A2"))
  expect wall(tab) == ["#4 Ida", "#5 Ruth", "#3 Pearl", "#1 Ruth"]
  tab.drag(spot("B1"), css("#basket"))
  expect wall(tab) == ["#4 Ida", "#5 Ruth", "B1", "#1 Ruth"]
  expect tab.texts(css(".waiting strong")) == ["#2 June", "#3 Pearl"]
}

test "a drag that's canceled, or that ends nowhere, changes nothing" {
  tab = open_with(small_quilt())
  carry(tab, spot("A1"), spot("B2"))
  expect tab.count(css(".held")) == 1 and tab.count(css("#spot-B2.is-landing")) == 1
  tab.press("escape")
  tab.pointer_up()
  carry(tab, spot("A1"), css(".side"))
  tab.pointer_up()
  expect wall(tab) == untouched and tab.count(css(".held")) == 0 and tab.is_disabled("Undo")
}

test "a block that's dropped where it was stays there, and is chosen" {
  tab = open_with(small_quilt())
  carry(tab, spot("A1"), spot("A1"))
  tab.pointer_up()
  expect wall(tab) == untouched and tab.is_disabled("Undo")
  expect tab.texts(css(".chosen strong")) == ["#1 Housetop by Ruth"]
}

test "a pinned block can't be dragged, or dropped on" {
  var quilt = small_quilt()
  quilt.toggle_pin(Spot { row: 0, column: 0 })
  tab = open_with(quilt)
  tab.drag(spot("A1"), spot("B2"))
  tab.drag(spot("B2"), spot("A1"))
  expect wall(tab) == untouched and tab.has_text(css(".toasts"), "#1 Housetop is pinned.")
}

test "a finger drags a block after resting on it" {
  tab = open_with(small_quilt(), has_touch: true)
  tab.finger_down(spot("A1"), 30.0, 30.0)
  wait(1s)
  tab.finger_move(spot("A2"), 40.0, 40.0)
  tab.finger_up()
  expect wall(tab) == ["#2 June", "#1 Ruth", "#3 Pearl", "#4 Ida"]
}

test "a block lands under the pointer on a quilt that isn't square" {
  tab = open_with(wide_quilt())
  tab.drag(spot("B1"), spot("A4"))
  expect (wall(tab)[3], wall(tab)[4]) == ("#5 Maker 4", "#4 Maker 3")
}
