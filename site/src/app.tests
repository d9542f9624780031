import test_tabs { TabStorageArea, css, open_tab }

test "a first visit shows the sample quilt" with test_tabs {
  tab = open_tab("/")
  expect tab.count(css(".top .sewn")) == 20
}

test "a saved quilt that can't be read is reported" with test_tabs {
  tab = open_tab("/")
  tab.store(each(TabStorageArea.local, :unsent), "quilt", "\{")
  tab.reload()
  expect tab.has_text(css(".alert"), "couldn't be read")
}

test "a name that's still being typed is there after a reload" with test_tabs {
  tab = open_tab("/")
  tab.type("Quilt's name", "Raffle quilt")
  tab.reload()
  expect tab.value("Quilt's name") == "Raffle quilt"
}

test "every screen fits a phone" with test_tabs {
  tab = open_tab("/")
  tab.resize(360, 740)
  for screen in ["Blocks & fabrics", "Sewing order", "Arrange"] {
    tab.click(screen)
    expect not tab.overflows_horizontally(css("html"))
  }
}

test "nothing that's clicked or typed breaks the page" with test_tabs {
  set_time_limit(3m)
  open_tab("/").run_random_steps(120)
}
