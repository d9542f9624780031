import test_tabs { css, open_tab }

test "a first visit shows the sample quilt" with test_tabs {
  tab = open_tab("/")
  expect tab.count(css(".top .sewn")) == 20
}
