import json
import test_tabs { BrowserTab, css, open_blank_tab, open_tab, wait }
import ../pages { fill_block, open_with, saved_in, small_quilt, spot, wall }
import ../rules/fabric { Fabric }
import ../rules/helpers { block_by }
import ../rules/layout { Spot }

with test_tabs

test "a tab that slept through another's save doesn't erase the block that it added" {
  tab = open_with(small_quilt())
  var newer = small_quilt()
  newer.add_block(block_by("Willa"))
  tab.store(:unsent, "quilt", json.encode(newer), is_heard: false)
  tab.click(spot("A1"))
  tab.click("Turn right")
  expect tab.texts(css(".waiting strong")) == ["#5 Ruth", "#6 Willa"]
  expect tab.has_text(css(".chosen"), "turned a quarter right")
}

// The ways that the page saves.
type Deed = move | switch | rename | add_block | add_fabric | undo | redo | suggest | start_new

fn Deed.carry_out(self, tab: BrowserTab) {
  match self {
    :move => tab.press_in(spot("A1"), "shift+right")
    :switch => tab.click("Keep a maker's blocks apart")
    :rename => {
      tab.type("Quilt's name", "Raffle")
      tab.press("enter")
    }
    :add_block => {
      tab.click("Add block")
      fill_block(tab, "Ida")
      tab.click("Save block")
    }
    :add_fabric => {
      for label in ["Blocks & fabrics", "Add fabric"] { tab.click(label) }
      tab.type("Name", "feed sack")
      tab.click("Save fabric")
    }
    :undo => tab.click("Undo")
    :redo => tab.click("Redo")
    :suggest => {
      tab.click("Suggest a layout")
      wait(2s)
    }
    :start_new => {
      for label in ["New, open or save", "Start a new quilt", "Start it"] { tab.click(label) }
    }
  }
}

test "whatever a tab does, it keeps the work that it hasn't heard of" {
  set_time_limit(3m)
  deed = each(Deed.all)
  tab = open_with(small_quilt())
  tab.click(spot("A1"))
  for label in ["Turn right", "Turn right", "Undo"] { tab.click(label) }

  var newer = saved_in(tab)
  pinned = Spot { row: 0, column: 1 }
  newer.toggle_pin(pinned)
  newer.add_block(block_by("Willa"))
  newer.add_fabric(Fabric { ..newer.fabric(2), name: "Feed sack" })
  tab.store(:unsent, "quilt", json.encode(newer), is_heard: false)
  deed.carry_out(tab)

  after = saved_in(tab)
  expect newer.blocks.all((id, block) => after.blocks.get(id) == block)
  expect after.fabrics == newer.fabrics
  expect after.layout.placed.get(pinned) == newer.layout.placed.get(pinned)

  // It also shows that work now, so that the next try begins from there.
  expect tab.count(css("#fabric-10")) == 1
}

test "while the browser can't save, one change still builds on another, and can be undone" {
  tab = open_with(small_quilt())
  tab.set_storage_full(true)
  tab.click(spot("A1"))
  for label in ["Turn right", "Turn right", "Turn right", "Undo"] { tab.click(label) }
  expect tab.has_text(css(".chosen"), "turned upside down")
  tab.set_storage_full(false)
  tab.click("Turn right")
  expect saved_in(tab).layout.turn_of(1) == :left
}

// A test can't kill the browser. Of the areas for text, only this one outlasts that.
test "a change is saved where a crash can't take it" {
  tab = open_tab("/")
  tab.click("Keep a maker's blocks apart")
  kept = json.try_decode<Quilt>(tab.stored(:unsent, "quilt") else "")
  expect kept?.rules.makers_apart == false
}

test "a quilt that an earlier version saved still opens, and keeps its changes" {
  tab = open_blank_tab()
  tab.store(:local, "quilt", json.encode(small_quilt()))
  tab.visit("/")
  expect wall(tab) == ["#1 Ruth", "#2 June", "#3 Pearl", "#4 Ida"]
  tab.click("Take down unpinned blocks")
  tab.reload()
  expect wall(tab) == ["A1", "A2", "B1", "B2"] and tab.count(css(".waiting")) == 5
}

test "two tabs share one quilt, and neither can undo the other's work" {
  set_time_limit(120s)
  first = open_with(small_quilt())
  second = open_tab("/")
  first.click(spot("A1"))
  first.click("Turn right")
  second.click(spot("A1"))
  second.click("Back to the basket")
  expect first.is_disabled("Undo") and wall(first)[0] == "A1"
  first.click(spot("B2"))
  expect wall(second) == ["A1", "#2 June", "#3 Pearl", "#1 Ruth"]
}
