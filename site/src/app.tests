import test_tabs { css, open_tab }
import ./pages { fill_block }

test "a first visit shows the sample quilt" with test_tabs {
  tab = open_tab("/")
  expect tab.count(css(".top .sewn")) == 20
}

test "a name that's still being typed is there after a reload" with test_tabs {
  tab = open_tab("/")
  tab.type("Quilt's name", "Raffle quilt")
  tab.reload()
  expect tab.value("Quilt's name") == "Raffle quilt"
}

test "each visit to the name's field is one step, and its stray spaces go" with test_tabs {
  tab = open_tab("/")
  for name in [" Raffle quilt ", "Church quilt"] {
    tab.type("Quilt's name", name)
    tab.press("tab")
  }

  tab.click("Undo")
  expect tab.value("Quilt's name") == "Raffle quilt"
  tab.click("Undo")
  expect tab.value("Quilt's name") == "Pine Hill Homecoming Quilt" and tab.is_disabled("Undo")
}

test "whatever is entered is either saved, or asked about before the page is left" with test_tabs {
  set_time_limit(3m)
  (path, field, typed) = each(
    ("Arrange", "Quilt's name", "Raffle"),
    ("Add block", "Maker", "Willa"),
    ("Add block", "Width", "12"),
    ("Blocks & fabrics, Edit #1 Housetop", "Height", "13"),
    ("Blocks & fabrics, Add fabric", "Name", "Feed sack"),
    ("Blocks & fabrics, Edit Cheddar", "Print", "Dots"),
  )
  tab = open_tab("/")
  for label in path.split_text(", ") { tab.click(label) }
  tab.type(field, typed)
  tab.reload()
  is_saved = (tab.stored(:unsent, "quilt") else "").contains(typed)
  expect tab.browser_messages() == if is_saved { [] } else { ["Leave site?"] }
}

test "leaving asks nothing when a form has nothing new in it" with test_tabs {
  set_time_limit(3m)
  tab = open_tab("/")
  for label in ["Blocks & fabrics", each("Add block", "Edit #1 Housetop", "Edit Cheddar")] {
    tab.click(label)
  }

  tab.reload()
  tab.click("Add block")
  fill_block(tab, "Ida")
  tab.click("Save and add another")
  tab.reload()
  expect tab.browser_messages().is_empty()
}

test "every screen fits a phone" with test_tabs {
  tab = open_tab("/")
  tab.resize(360, 740)
  for screen in ["Blocks & fabrics", "Sewing order", "Arrange"] {
    tab.click(screen)
    expect not tab.overflows_horizontally(css("html"))
  }
}

test "nothing that's clicked or typed breaks the page" with test_tabs {
  set_time_limit(3m)
  open_tab("/").run_random_steps(120)
}
