import test_tabs { BrowserTab, TabStorageArea, css, open_blank_tab }
import ../pages { saved_in }

with test_tabs

const cut_off = `{"title": "My quilt", "blo`
const switch = "Keep a maker's blocks apart"

fn open_on(text: Str, area: TabStorageArea = :unsent) -> BrowserTab {
  tab = open_blank_tab()
  tab.store(area, "quilt", text)
  tab.visit("/")
  tab
}

fn is_warning(tab: BrowserTab) -> Bool { tab.screen().contains("couldn't be read") }

fn download(tab: BrowserTab) -> Text {
  tab.click("Download what was saved")
  (tab.downloads().last() else panic("nothing was downloaded")).body.utf8_lossy()
}

test "an unreadable save can be downloaded, and is warned of until it's dismissed" {
  tab = open_on(cut_off, area: each(TabStorageArea.local, :unsent))
  expect is_warning(tab)
  tab.click(switch)
  expect is_warning(tab)
  tab.reload()
  expect not tab.is_checked(switch) and is_warning(tab)
  expect download(tab) == cut_off and is_warning(tab)

  before = saved_in(tab)
  tab.click("Dismiss")
  expect not is_warning(tab)
  tab.reload()
  expect not is_warning(tab) and saved_in(tab) == before and not tab.is_checked(switch)
}
