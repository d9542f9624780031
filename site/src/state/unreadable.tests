import test_tabs { BrowserTab, TabStorageArea, css, open_blank_tab }
import ../pages { open_with, saved_in, small_quilt }

with test_tabs

const cut_off = `{"title": "My quilt", "blo`
const switch = "Keep a maker's blocks apart"

fn open_on(text: Str, area: TabStorageArea = :unsent) -> BrowserTab {
  tab = open_blank_tab()
  tab.store(area, "quilt", text)
  tab.visit("/")
  tab
}

fn is_warning(tab: BrowserTab) -> Bool { tab.screen().contains("couldn't be read") }

fn download(tab: BrowserTab) -> Text {
  tab.click("Download what was saved")
  (tab.downloads().last() else panic("nothing was downloaded")).body.utf8_lossy()
}

test "an unreadable save can be downloaded, and is warned of until it's dismissed" {
  tab = open_on(cut_off, area: each(TabStorageArea.local, :unsent))
  expect is_warning(tab)
  tab.click(switch)
  expect is_warning(tab)
  tab.reload()
  expect not tab.is_checked(switch) and is_warning(tab)
  expect download(tab) == cut_off and is_warning(tab)

  before = saved_in(tab)
  tab.click("Dismiss")
  expect not is_warning(tab)
  tab.reload()
  expect not is_warning(tab) and saved_in(tab) == before and not tab.is_checked(switch)
}

// The last of these texts is whole JSON, but isn't a quilt.
const damaged: List<Text> = [cut_off, "", " Zoë’s 12½\"\r\n\t", `{"title": "My quilt"}`]

type Which = Int where 0 <= it < 4

// A damaged save may come while the page is closed, from another tab, or while this tab is asleep.
type Event =
  | damage(Which)
  | damage_while_closed(Which)
  | damage_unheard(Which)
  | change
  | reload
  | dismiss

test "every unreadable save is offered, newest first, until it's dismissed" (
  events: (Event, Event, Event, Event, Event),
) {
  set_time_limit(5m)
  tab = open_with(small_quilt())
  var met = List<Text>(), waiting = List<Text>()
  for event in [events.0, events.1, events.2, events.3, events.4] {
    match event {
      :damage(which) => tab.store(:unsent, "quilt", damaged[which])
      :damage_while_closed(which) => {
        tab.store(:unsent, "quilt", damaged[which], is_heard: false)
        tab.reload()
      }
      :damage_unheard(which) => {
        tab.store(:unsent, "quilt", damaged[which], is_heard: false)
        tab.click(switch)
      }
      :change => tab.click(switch)
      :reload => tab.reload()
      :dismiss => if waiting.pop() is not none { tab.click("Dismiss") }
    }

    if event is :damage(which) | :damage_while_closed(which) | :damage_unheard(which)
        and not met.has(damaged[which]) {
      met.push(damaged[which])
      waiting.push(damaged[which])
    }

    expect is_warning(tab) == not waiting.is_empty()
    if waiting.last() is some(text) { expect download(tab) == text }
  }
}
