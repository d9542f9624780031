import test_tabs { BrowserTab, TabStorageArea, css, open_tab }
import ../pages { open_with, saved_in, small_quilt }

with test_tabs

const cut_off = `{"title": "My quilt", "blo`
const odd_text = " Zoë’s 12½\"\r\n\t"
const switch = "Keep a maker's blocks apart"

fn open_on(text: Str, area: TabStorageArea = :unsent, is_heard: Bool = false) -> BrowserTab {
  tab = open_tab("/")
  tab.store(area, "quilt", text, is_heard: is_heard)
  tab.reload()
  tab
}

fn is_warning(tab: BrowserTab) -> Bool {
  tab.count(css(".alert"), showing: "couldn't be read") == 1
}

fn download(tab: BrowserTab) -> Text {
  tab.click("Download what was saved")
  (tab.downloads().last() else panic("nothing was downloaded")).body.utf8_lossy()
}

test "an unreadable save can be downloaded, and is warned of until it's dismissed" {
  set_time_limit(120s)
  tab = open_on(cut_off, area: each(TabStorageArea.local, :unsent), is_heard: each(false, true))
  expect is_warning(tab)
  tab.click(switch)
  expect is_warning(tab)
  tab.reload()
  expect not tab.is_checked(switch) and is_warning(tab)
  expect download(tab) == cut_off and is_warning(tab)

  before = saved_in(tab)
  tab.click("Dismiss")
  expect not is_warning(tab)
  tab.reload()
  expect not is_warning(tab) and saved_in(tab) == before and not tab.is_checked(switch)
}

// A damaged save may come from another tab, while the page is closed, or while this tab is asleep.
type Arrival = heard | while_closed | while_asleep
type Event = damage(Arrival, Text) | change | reload | dismiss

fn expect_each_save_to_be_offered(events: [Event]) {
  tab = open_with(small_quilt())
  var met = List<Text>(), waiting = List<Text>()
  for event in events {
    match event {
      :damage(arrival, text) => {
        tab.store(:unsent, "quilt", text, is_heard: arrival == :heard)
        if arrival == :while_closed { tab.reload() }
        if arrival == :while_asleep { tab.click(switch) }
        if not met.has(text) { waiting.push(text) }
        met.push(text)
      }
      :change => tab.click(switch)
      :reload => tab.reload()
      :dismiss => if waiting.pop() is not none { tab.click("Dismiss") }
    }

    expect is_warning(tab) == not waiting.is_empty()
    if waiting.last() is some(text) { expect download(tab) == text }
  }
}

test "every unreadable save is offered, newest first, until it's dismissed" {
  set_time_limit(5m)
  (first, second) = each((`{"title": "Whole JSON, but no quilt"}`, ""), (odd_text, odd_text))
  expect_each_save_to_be_offered([
    :damage(each(Arrival.all), first),
    each(Event.change, :reload, :dismiss),
    :damage(each(Arrival.all), second),
    :change,
    :reload,
    :dismiss,
    :dismiss,
  ])
}

test "a text is offered even if saving over it leaves the quilt looking the same" {
  expect_each_save_to_be_offered([
    :damage(:while_asleep, cut_off),
    :dismiss,
    :damage(:while_asleep, ""),
  ])
}

test "a text that an earlier version saved over is offered too" {
  tab = open_with(small_quilt())
  tab.store(each(TabStorageArea.local, :unsent), "quilt.unread", cut_off, is_heard: false)
  tab.reload()
  expect download(tab) == cut_off and saved_in(tab) == small_quilt()
}

test "two tabs set a text aside once, and a dismissal in one holds in the other" {
  set_time_limit(120s)
  first = open_on(cut_off)
  second = open_tab("/")
  second.click(switch)
  expect download(first) == cut_off and download(second) == cut_off
  first.click("Dismiss")
  second.click(switch)
  expect not is_warning(first) and not is_warning(second)
}

test "the text is still offered while the browser can't save" {
  tab = open_tab("/")
  tab.store(:unsent, "quilt", cut_off, is_heard: false)
  tab.set_storage_full(true)
  tab.reload()
  tab.click(switch)
  tab.reload()
  expect download(tab) == cut_off
}

test "the warning isn't printed with the sewing order" {
  tab = open_on(cut_off)
  tab.click("Sewing order")
  expect is_warning(tab)
  tab.set_printing(true)
  expect not is_warning(tab)
}
