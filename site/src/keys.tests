import test_tabs { css, open_tab }
import ./pages { open_with, small_quilt, spot, wall }

with test_tabs

test "a block is chosen, turned, moved and pinned with keys alone" {
  tab = open_with(small_quilt())
  tab.focus(spot("A1"))
  for key in [
    "up", "right", "enter", "r", "r", "l", "shift+down", "shift+right", "p", "shift+left", "b",
  ] {
    tab.press(key)
  }

  expect wall(tab) == ["#1 Ruth", "#4 Ida", "#3 Pearl", "#2 June"] and tab.is_focused(spot("B2"))
  expect tab.attribute(spot("B2"), "aria-label")
    == "B2: #2 Housetop by June, turned a quarter right, pinned"
  for key in ["ctrl+z", "ctrl+z"] { tab.press(key) }
  expect wall(tab) == ["#1 Ruth", "#2 June", "#3 Pearl", "#4 Ida"]
}

test "M moves the chosen block to the next spot that's pressed, and E edits it" {
  tab = open_tab("/")
  tab.click(spot("A1"))
  tab.press("m")
  expect tab.has_text(css(".tools"), "Now choose its spot on the quilt.")
  tab.click(spot("D5"))
  expect (wall(tab)[0], wall(tab)[19]) == ("#13 Willa Mae", "#20 Lucille")
  tab.press("e")
  expect tab.is_visible("Edit block #20")
}

test "typing in a field, or on another screen, leaves the chosen block alone" {
  tab = open_with(small_quilt())
  tab.click(spot("A1"))
  tab.click("Sewing order")
  tab.press("b")
  tab.click("Arrange")
  tab.press_in("Filler", "b")
  tab.press_in("Quilt's name", "b")
  expect wall(tab)[0] == "#1 Ruth"
}

test "Escape puts a block down, and ? lists the keys" {
  tab = open_with(small_quilt())
  tab.click("#5 Housetop by Ruth")
  expect tab.is_visible("Now choose its spot on the quilt.")
  tab.press("escape")
  expect not tab.is_visible("Now choose its spot on the quilt.")
  tab.press("?")
  expect tab.has_text(css("dialog"), "Pin or unpin it")
}
