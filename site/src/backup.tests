import test_tabs { BrowserTab, TabStorageArea, css, open_tab }
import ./fixtures { second_meeting, small_meeting }
import ./pages { click_each, on_the_floor, open_meeting, problem, seats }

with test_tabs

fn saved_after_canoe() -> Text {
  tab = open_meeting(small_meeting())
  click_each(tab, [
    "Ash supports",
    "Bo supports",
    "Fund for $150.01",
    "Menu",
    "Save or open a file",
    "Save this meeting",
  ])
  tab.downloads()[0].text()
}

fn open_copy(tab: BrowserTab, name: Str, contents: Str) {
  click_each(tab, ["Menu", "Save or open a file"])
  tab.add_file(name, "application/json", contents.bytes)
  tab.drop_files(css(".drop-zone"), [name])
}

test "a saved meeting opens on another device, and Undo brings the old one back" {
  saved = saved_after_canoe()
  tab = open_tab("/", browser: "phone")
  open_copy(tab, "meeting.json", saved)
  expect seats(tab) == ["Ash $24.99 left", "Bo $25 left", "Cy $100 left"]
  tab.click("Undo")
  expect on_the_floor(tab)[0] == "Two canoes for the South Anna"
}

test "a file that's damaged, or that breaks a rule, changes nothing" {
  set_time_limit(120s)
  saved = saved_after_canoe()
  tab = open_tab("/", browser: "phone")
  for at, contents in [
    "",
    saved[..saved.size / 2],
    saved.replace(`"amount":7501`, `"amount":7500`),
    saved.replace(`"id":2`, `"id":1`),
    saved.replace(`"id":3`, `"id":2`),
    saved.replace(`"next_id":4`, `"next_id":2`),
  ] {
    open_copy(tab, "damaged-{at}.json", contents)
    expect problem(tab).size == 1
    tab.click("Close")
    expect tab.is_disabled("Undo")
  }
}

test "if what the browser kept can't be read, the page says so" {
  tab = open_tab("/")
  expect not tab.is_visible(css(".unreadable"))
  tab.store(each(TabStorageArea.unsent, TabStorageArea.local), "common-surplus", "nonsense")
  tab.reload()
  expect tab.is_visible(css(".unreadable")) and tab.is_visible("Start your own")
}

test "a file can be chosen as well as dropped" {
  saved = saved_after_canoe()
  tab = open_tab("/", browser: "phone")
  click_each(tab, ["Menu", "Save or open a file"])
  tab.add_file("meeting.json", "application/json", saved.bytes)
  tab.type(css("input[type=file]"), "meeting.json")
  expect seats(tab) == ["Ash $24.99 left", "Bo $25 left", "Cy $100 left"]
}

test "a file keeps everyone's savings" {
  laptop = open_meeting(second_meeting())
  click_each(laptop, ["Menu", "Save or open a file", "Save this meeting"])
  phone = open_tab("/", browser: "phone")
  open_copy(phone, "meeting.json", laptop.downloads()[0].text())
  expect seats(phone) == ["Ash $125 left", "Bo $125.01 left", "Cy $200.01 left"]
  expect phone.texts(css(".surplus strong")) == ["$450.02"]
}
