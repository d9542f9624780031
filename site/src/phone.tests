// What has to be in sight on a small touch screen.
import test_tabs { BoundingBox, BrowserTab, css, role }
import ./pages { fill_block, is_inside, not_eighths, open_with, spot }
import ./rules/sample { sample }

with test_tabs

fn scroll_down_and_tap(tab: BrowserTab, button: Str) {
  tab.scroll_by(css("dialog"), 0.0, 2000.0)
  tab.tap(button)
}

// The field has the cursor, and it and the reason are wholly in the form's window, under no
// message.
fn points_out(tab: BrowserTab, field: Str, reason: Str) -> Bool {
  covers = if tab.count(css(".toast")) > 0 { tab.bounding_boxes(css(".toast")) } else { [] }
  boxes = [
    tab.bounding_box(role(:field, field)),
    tab.bounding_boxes(css(".problem", text: reason))[0],
  ]
  tab.is_focused(role(:field, field))
    and tab.count(css("[aria-expanded=true]")) == 0
    and boxes.all(
      box => is_inside(box, tab.bounding_box(css("dialog")))
        and not covers.any(it => it.overlaps(box))
    )
}

test "a refused block shows its width, or its maker, and the reason" {
  set_time_limit(3m)
  tab = open_with(sample(), screen: each((375, 667), (844, 390)), has_touch: true)
  tab.tap("Add block")
  fill_block(tab, "Ida", width: "12.3", height: "12.5")
  for button in ["Save block", "Save and add another"] {
    scroll_down_and_tap(tab, button)
    expect points_out(tab, "Width", not_eighths)
  }

  tab.type("Maker", "")
  scroll_down_and_tap(tab, "Save block")
  expect points_out(tab, "Maker", "Say who made it.")
}

const screens = [(320, 568), (568, 320), (375, 667), (844, 390), (1280, 800)]

test "whichever of a block's fields is the first that's refused, it's pointed out" {
  set_time_limit(5m)
  tab = open_with(sample(), screen: each(screens), has_touch: true)
  is_new = each(true, false)
  for label in ["Blocks & fabrics", if is_new { "Add block" } else { "Edit #1 Housetop" }] {
    tab.click(label)
  }

  // The note about the last block is still showing, and mustn't cover anything.
  if is_new {
    fill_block(tab, "Ida")
    tab.tap("Save and add another")
  }

  // Each field is refused along with all that follow it.
  for (field, typed, reason) in [
    ("Height", "40", `It has to be from 3" to 36".`),
    ("Width", "12.3", not_eighths),
    ("Maker", " ", "Say who made it."),
  ] {
    if field == "Height" { tab.type("Width", "12") }
    tab.type(field, typed)
    tab.press("enter")
    expect points_out(tab, field, reason)
    scroll_down_and_tap(tab, "Save block")
    expect points_out(tab, field, reason)
    tab.press_in("Keep upright", "enter")
    expect points_out(tab, field, reason)
  }
}

test "a fabric's name that's refused is pointed out" {
  set_time_limit(5m)
  tab = open_with(sample(), screen: each(screens), has_touch: true)
  for label in ["Blocks & fabrics", "Add fabric"] { tab.click(label) }
  for (typed, reason) in [
    ("", "Give the fabric a name."),
    ("cheddar", "There's already a fabric by that name."),
  ] {
    tab.type("Name", typed)
    scroll_down_and_tap(tab, "Save fabric")
    expect points_out(tab, "Name", reason)
  }
}

test "on a narrow screen, the maker has a line above the width and the height" {
  tab = open_with(sample(), screen: (375, 667), has_touch: true)
  tab.tap("Add block")
  boxes = ["Maker", "Width", "Height"].map(field => tab.bounding_box(role(:field, field)))
  expect boxes[0].y < boxes[1].y and boxes[1].y == boxes[2].y
}

// Those of the chosen block's buttons that are wholly inside their bar and on the screen.
fn buttons_in_reach(tab: BrowserTab, width: Int, height: Int) -> List<BoundingBox> {
  screen = BoundingBox { x: 0.0, y: 0.0, width: F64(width), height: F64(height) }
  bar = tab.bounding_box(css(".tools"))
  tab.bounding_boxes(css(".tools button"))
    .filter(it => is_inside(it, bar) and is_inside(it, screen))
}

test "all seven of the chosen block's buttons are on a narrow screen, and large enough to tap" {
  set_time_limit(3m)
  (width, height) = each((320, 568), (360, 800), (390, 844))
  tab = open_with(sample(), screen: (width, height), has_touch: true)
  for name in ["A1", "B2"] {
    tab.tap(spot(name))
    expect buttons_in_reach(tab, width, height).count(it => it.width >= 44.0 and it.height >= 44.0)
      == 7
    tab.tap("Put down")
  }
}

test "from 320 wide up, the buttons are in reach, and as large as on a wide screen" {
  set_time_limit(5m)
  tab = open_with(sample(), screen: (1280, 800), has_touch: each(true, false))
  tab.click(spot(each("A1", "B2")))
  sizes = tab.bounding_boxes(css(".tools button")).map(it => (it.width.round(), it.height.round()))
  for width in List.filled_by(20, i => 320 + 8 * i) + [568, 667, 768, 992, 993, 1216, 1217] {
    tab.resize(width, 700)
    buttons = buttons_in_reach(tab, width, 700)
    expect buttons.map(it => (it.width.round(), it.height.round())) == sizes
    expect buttons.all(it => buttons.count(other => other.overlaps(it)) == 1)
  }
}

test "the bar of buttons covers neither a message nor the end of the page" {
  set_time_limit(5m)
  tab = open_with(sample(), screen: (each(320, 440, 448), 700), has_touch: each(true, false))
  tab.click(spot("B2"))
  tab.press("r")
  bar = tab.bounding_box(css(".tools"))
  expect not bar.overlaps(tab.bounding_box(css(".toast")))
  tab.scroll_by(spot("A1"), 0.0, 5000.0)
  last = tab.bounding_box("Take down unpinned blocks")
  expect last.y + last.height <= bar.y
}

test "from 320 wide up, each screen's tab is wholly in sight" {
  tab = open_with(sample(), screen: (320, 568), has_touch: true)
  for width in [320, 340, 360, 368, 390] {
    tab.resize(width, 568)
    row = tab.bounding_box(css(".screens"))
    expect row.x >= 0.0 and row.x + row.width <= F64(width)
    expect tab.bounding_boxes(role(:tab))
      .all(it => it.x >= row.x and it.x + it.width <= row.x + row.width)
  }
}
