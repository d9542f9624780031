import json
import test_tabs { css }
import ../pages { open_with, small_quilt, spot }
import ../rules/helpers { block_by }

with test_tabs

test "a tab that slept through another's save doesn't erase the block that it added" {
  tab = open_with(small_quilt())
  var newer = small_quilt()
  newer.add_block(block_by("Willa"))
  tab.store(:local, "quilt", json.encode(newer), is_heard: false)
  tab.click(spot("A1"))
  tab.click("Turn right")
  expect tab.texts(css(".waiting strong")) == ["#5 Ruth", "#6 Willa"]
  expect tab.has_text(css(".chosen"), "turned a quarter right")
}
