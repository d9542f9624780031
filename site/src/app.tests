import test_tabs { css, open_tab }

test "a first visit shows the sample quilt" with test_tabs {
  tab = open_tab("/")
  expect tab.count(css(".top .sewn")) == 20
}

test "a saved quilt that can't be read is reported" with test_tabs {
  tab = open_tab("/")
  tab.store(:local, "quilt", "\{")
  tab.reload()
  expect tab.has_text(css(".alert"), "couldn't be read")
}
