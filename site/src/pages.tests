// What the page tests share.
import json
import test_tabs { BoundingBox, BrowserTab, css, open_blank_tab, wait }
import ./rules/helpers { block_by, quilt_of }
import ./rules/quilt { Quilt }

// `screen` is the window's width and height, if they matter.
pub fn open_with(quilt: Quilt, screen: (Int, Int)? = none, has_touch: Bool = false) -> BrowserTab {
  tab = open_blank_tab()
  if has_touch { tab.add_touch_screen() }
  if screen is some((width, height)) { tab.resize(width, height) }
  tab.visit("/")
  tab.store(:unsent, "quilt", json.encode(quilt))
  tab.reload()
  tab
}

pub fn saved_in(tab: BrowserTab) -> Quilt {
  json.try_decode<Quilt>(tab.stored(:unsent, "quilt") else "") else panic("no quilt is saved")
}

// The numbers of the saved blocks that are marked to keep upright.
pub fn marked_in(tab: BrowserTab) -> List<Int> {
  saved_in(tab).blocks.values().filter(block => block.keeps_upright).map(block => Int(block.id))
}

// Two rows of two, and one block in the basket. With ¼" seams, the blocks finish at:
//
//     #1 12 × 12     #2 12 × 11
//     #3 11¾ × 12    #4 11½ × 12      #5 13 × 12
//
// The red right edge of #1 meets the red left edge of #2.
pub fn small_quilt() -> Quilt {
  var quilt = quilt_of(2, 2, [
    block_by("Ruth", edges: [3, 2, 4, 5]),
    block_by("June", height: 92, edges: [3, 5, 6, 2]),
    block_by("Pearl", width: 98, edges: [7, 8, 7, 7]),
    block_by("Ida", width: 96, edges: [9, 9, 9, 9]),
    block_by("Ruth", width: 108, edges: [8, 8, 8, 3]),
  ])
  quilt.rules.makers_inside = false
  quilt
}

// Two rows of four true blocks, which finish at 48 × 24, so that a mix-up of the two shows. Only
// the edges where #2 meets #6 match.
pub fn wide_quilt() -> Quilt {
  var quilt = quilt_of(2, 4, List.filled_by(8, i => block_by("Maker {i}", edges: [
    if i == 5 { 4 } else { 2 },
    3,
    4,
    5,
  ])))
  quilt.rules.makers_inside = false
  quilt
}

pub fn spot(name: Str) -> Text { css("#spot-{name}") }

// The tag on each spot in reading order, or the spot's name if it's empty.
pub fn wall(tab: BrowserTab) -> List<Text> { tab.texts(css(".spot")) }

// The inner box may stick out by `slack` pixels.
pub fn is_inside(inner: BoundingBox, outer: BoundingBox, slack: F64 = 0.0) -> Bool {
  inner.x >= outer.x - slack
    and inner.y >= outer.y - slack
    and inner.x + inner.width <= outer.x + outer.width + slack
    and inner.y + inner.height <= outer.y + outer.height + slack
}

// Types in the open block's form.
pub fn fill_block(tab: BrowserTab, maker: Str, width: Str = "12", height: Str = "12") {
  tab.type("Maker", maker)
  tab.type("Width", width)
  tab.type("Height", height)
}

pub const not_eighths = "Give inches to the eighth, such as 12 3/8."

// What the sewing order has for a selector. The tab is left on the wall.
pub fn on_sheet(tab: BrowserTab, selector: Str) -> List<Text> {
  tab.click("Sewing order")
  texts = tab.texts(css(selector))
  tab.click("Arrange")
  texts
}

pub fn finished_size(tab: BrowserTab) -> Text { on_sheet(tab, "dd")[0] }

// Asks for a suggestion, and gives what the page then says. The newest toast comes first.
pub fn suggest_in(tab: BrowserTab) -> Text {
  tab.click("Suggest a layout")
  wait(2s)
  said = tab.texts(css(".toast")).first() else panic("nothing was said")
  said.strip_suffix(" ×") else panic("the message has no button to close it")
}
