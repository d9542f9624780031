import json
import test_tabs { BrowserTab, css, open_tab }
import ./pages {
  fill_block, finished_size, marked_in, on_sheet, open_with, saved_in, small_quilt, spot, wall,
}
import ./rules/fabric { Fabric }
import ./rules/helpers { empty_quilt, framed_quilt, with_border, with_marks }

with test_tabs

fn choose(tab: BrowserTab, choice: Str) {
  tab.click("New, open or save")
  tab.click(choice)
}

fn open_copy(tab: BrowserTab, text: Str) {
  tab.add_file("copy.json", "application/json", text.bytes)
  tab.click("New, open or save")
  tab.type(css("input[type=file]"), "copy.json")
}

test "the untouched sample gives way to a new quilt, whose first block is number 1" {
  tab = open_tab("/")
  choose(tab, "Start a new quilt")
  expect tab.count(css(".spot.is-empty")) == 20 and tab.is_disabled("Suggest a layout")
  expect tab.has_text(css(".tools"), "Begin with Add block")
  tab.click("Add block")
  fill_block(tab, "Willa")
  tab.click("Save block")
  tab.click("#1 Housetop by Willa")
  tab.click(spot("A1"))
  expect wall(tab)[0] == "#1 Willa"
}

test "a quilt with work in it is only replaced after a yes" {
  tab = open_with(small_quilt())
  choose(tab, "Start a new quilt")
  tab.click("Cancel")
  expect wall(tab)[0] == "#1 Ruth"
  choose(tab, "Open the sample")
  tab.click("Open it")
  expect wall(tab).size == 20
  tab.click("Undo")
  expect wall(tab)[0] == "#1 Ruth"
}

test "fabrics that were entered before any block aren't replaced without a yes" {
  tab = open_with(empty_quilt(2, 2))
  choose(tab, "Open the sample")
  expect wall(tab).size == 4 and tab.is_visible("Open the sample quilt?")
}

// Something that's done to the sample, or to a new quilt.
type Work = name | switch | seam | size | filler | fabric

test "any work at all is kept until there's a yes" {
  set_time_limit(5m)
  var quilt = if each(true, false) { sample.sample() } else { sample.sample().emptied("Our quilt") }
  match each(Work.all) {
    :name => quilt.title = "Raffle"
    :switch => quilt.rules.makers_apart = false
    :seam => quilt.sewing.seam = 3
    :size => quilt.resize(5, 5)
    :filler => quilt.choose_filler(2)
    :fabric => quilt.add_fabric(Fabric { ..quilt.fabric(2), name: "Feed sack" })
  }

  tab = open_with(quilt)
  open_copy(tab, json.encode(small_quilt()))
  expect saved_in(tab) == quilt
  tab.click("Open it")
  expect saved_in(tab) == small_quilt()
}

test "a saved copy has the whole quilt, under its name" {
  tab = open_with(small_quilt())
  tab.type("Quilt's name", "Raffle")
  choose(tab, "Save a copy")
  var renamed = small_quilt()
  renamed.title = "Raffle"
  expect tab.downloads().map(file => (file.name, json.try_decode<Quilt>(file.body.utf8_lossy())))
    == [("Raffle.json", some(renamed))]
}

test "a quilt with no name has a plain one on its sewing order, and on its copy" {
  tab = open_tab("/")
  tab.type("Quilt's name", "")
  expect on_sheet(tab, ".sheet h2") == ["Group quilt"]
  choose(tab, "Save a copy")
  expect tab.downloads().map(file => file.name) == ["Quilt.json"]
}

test "a copy opens, unless it's damaged or uses a block twice" {
  tab = open_tab("/")
  saved = json.encode(small_quilt())
  for damaged in ["hello", saved.replace(`"block":2`, `"block":1`)] {
    open_copy(tab, damaged)
    expect wall(tab).size == 20 and tab.has_text(css(".toasts"), "That file isn't a quilt")
  }

  open_copy(tab, saved)
  expect wall(tab) == ["#1 Ruth", "#2 June", "#3 Pearl", "#4 Ida"]
}

test "a copy that has run out of block numbers refuses a new block, and says why" {
  tab = open_tab("/")
  saved = json.encode(small_quilt())
  open_copy(tab, saved.replace(`"next_block":6`, `"next_block":9223372036854775806`))
  tab.click("Add block")
  for _ in 0..2 {
    fill_block(tab, "Willa")
    tab.click("Save and add another")
  }

  expect tab.has_text(css(".toasts"), "This quilt has no numbers left for a new block.")
  expect tab.texts(css(".waiting strong")) == ["#5 Ruth", "#9223372036854775806 Willa"]
}

test "a copy that has run out of fabric numbers refuses a new fabric, and says why" {
  tab = open_tab("/")
  saved = json.encode(small_quilt())
  open_copy(tab, saved.replace(`"next_fabric":10`, `"next_fabric":9223372036854775807`))
  tab.click("Blocks & fabrics")
  tab.click("Add fabric")
  tab.type("Name", "Feed sack")
  tab.click("Save fabric")
  expect tab.is_visible("This quilt has no numbers left for a new fabric.")
  expect tab.count(css(".fabric")) == 9
}

test "a saved copy keeps its frames and its border" {
  var quilt = with_border(framed_quilt(), :even(24))
  quilt.choose_border_fabric(9)
  tab = open_with(quilt)
  choose(tab, "Save a copy")
  other = open_tab("/", browser: "another")
  expect other.value("Frames") == "0" and other.value("Border") == "no_border"
  open_copy(other, tab.downloads()[0].text())
  expect saved_in(other) == quilt and finished_size(other) == `34" × 35"`
}

test "a saved copy keeps its marks" {
  tab = open_with(with_marks(small_quilt(), [3, 5]))
  choose(tab, "Save a copy")
  other = open_tab("/", browser: "another")
  open_copy(other, tab.downloads()[0].text())
  expect marked_in(other) == [3, 5]
}

test "a copy from before there were marks opens with no block marked" {
  older = concat([
    `{"title":"Older","rules":{},"sewing":{},"filler":1,"next_block":2,"next_fabric":2,`,
    `"layout":{"rows":2,"columns":2,"placed":[[{"row":0,"column":0},{"block":1,"turn":"half"}]]},`,
    `"blocks":[[1,{"id":1,"maker":"Ann","pattern":"housetop","center":1,"accent":1,"outline":`,
    `{"width":100,"height":100,"edges":{"top":1,"right":1,"bottom":1,"left":1}}}]],`,
    `"fabrics":[[1,{"name":"Muslin","color":{"red":239,"green":228,"blue":204},"print":"solid"}]]}`,
  ])
  tab = open_tab("/")
  open_copy(tab, older.utf8_lossy())
  expect wall(tab) == ["#1 Ann", "A2", "B1", "B2"] and marked_in(tab).is_empty()
}
