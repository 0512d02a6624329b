import test_tabs { BrowserTab, TabStorageArea, css, open_tab }
import ./fixtures { close, february, february_meeting, in_february, large_book, small_meeting }
import ./pages {
  amounts_left, begin_next, click_each, file_for, kept, kept_book, on_the_floor,
  open_after_round_meeting, open_book, open_copy, open_meeting, problem, save_copy, seats,
  shelved_keys, withdraw_january_canoe,
}

with test_tabs

fn saved_after_canoe() -> Text {
  tab = open_meeting(small_meeting())
  click_each(tab, ["Ash supports", "Bo supports", "Fund for $150.01"])
  save_copy(tab)
}

// Picks a file with the open dialog's button, where `open_copy` drops one.
fn choose_file(tab: BrowserTab, contents: Str) {
  tab.add_file("meeting.json", "application/json", contents.bytes)
  tab.type(css("input[type=file]"), "meeting.json")
}

test "a saved meeting opens on another device, and Undo brings the old one back" {
  saved = saved_after_canoe()
  tab = open_tab("/", browser: "phone")
  open_copy(tab, "meeting.json", saved)
  expect seats(tab) == ["Ash $24.99 left", "Bo $25 left", "Cy $100 left"]
  tab.click("Undo")
  expect on_the_floor(tab)[0] == "Two canoes for the South Anna"
}

test "a file that's damaged, or that breaks a rule, changes nothing" {
  set_time_limit(120s)
  saved = saved_after_canoe()
  tab = open_tab("/", browser: "phone")
  for at, contents in [
    "",
    saved[..saved.size / 2],
    saved.replace(`"amount":7501`, `"amount":7500`),
    saved.replace(`"id":2`, `"id":1`),
    saved.replace(`"id":3`, `"id":2`),
    saved.replace(`"next_id":4`, `"next_id":2`),
  ] {
    open_copy(tab, "damaged-{at}.json", contents)
    expect problem(tab).size == 1
    tab.click("Close")
    expect tab.is_disabled("Undo")
  }
}

test "if what the browser kept can't be read, the page says so" {
  tab = open_tab("/")
  expect not tab.is_visible(css(".unreadable"))
  tab.store(each(TabStorageArea.unsent, TabStorageArea.local), "common-surplus", "nonsense")
  tab.reload()
  expect tab.is_visible(css(".unreadable")) and tab.is_visible("Start your own")
}

test "a file can be chosen as well as dropped" {
  saved = saved_after_canoe()
  tab = open_tab("/", browser: "phone")
  click_each(tab, ["Menu", "Save or open a file"])
  choose_file(tab, saved)
  expect seats(tab) == ["Ash $24.99 left", "Bo $25 left", "Cy $100 left"]
}

test "a file keeps everyone's savings" {
  saved = save_copy(open_meeting(february_meeting()))
  phone = open_tab("/", browser: "phone")
  open_copy(phone, "meeting.json", saved)
  expect seats(phone) == ["Ash $125 left", "Bo $125.01 left", "Cy $200.01 left"]
  expect phone.texts(css(".surplus strong")) == ["$450.02"]
}

fn saved_in_february() -> Text {
  (book, meeting) = in_february()
  save_copy(open_book(book, meeting))
}

test "a file has the whole book, which then outlasts a reload" {
  phone = open_tab("/", browser: "phone")
  open_copy(phone, "meeting.json", saved_in_february())
  phone.reload()
  expect (kept_book(phone), kept(phone)) == (some(in_february().0), some(february_meeting()))
}

test "a file is refused if savings have been moved since the meeting before" {
  edited = saved_in_february().replace("[0,2499],[1,2500],[2,10000]", "[0,3499],[1,2500],[2,9000]")
  phone = open_tab("/", browser: "phone")
  open_copy(phone, "meeting.json", edited)
  expect problem(phone).size == 1 and kept(phone) is none
}

// The release before the book wrote this, at February's meeting.
const saved_without_book: Str = embed "before_book.json"

test "what was saved before there was a book opens with the same figures, and an empty one" {
  (book, meeting) = in_february()
  tab = open_book(book, meeting)
  if each(true, false) {
    open_copy(tab, "meeting.json", saved_without_book)
  } else {
    tab.store(
      :unsent,
      "common-surplus",
      `{"meeting":` + saved_without_book + `,"is_example":false}`,
    )
    tab.reload()
  }

  expect seats(tab) == ["Ash $125 left", "Bo $125.01 left", "Cy $200.01 left"]
  expect kept_book(tab) == Book()
}

// The release before corrections wrote this. It has a book, a purchase and a refund.
const saved_without_corrections: Str = embed "before_corrections.json"

test "a file from before corrections opens, and is saved again just as it was" {
  tab = open_tab("/")
  open_copy(tab, "meeting.json", saved_without_corrections)
  expect seats(tab) == ["Ash $170.01 left", "Bo $170.01 left", "Cy $170.01 left"]
  tab.reload()
  expect save_copy(tab) == saved_without_corrections.trim()
}

test "before the book is replaced, the page says how many meetings would go, and offers a file" {
  var (book, meeting) = in_february()
  close(edit book, edit meeting, february(26), 0)
  (choice, cause) =
    each(("Start from scratch", "Starting from scratch"), ("Save or open a file", "Opening a file"))
  tab = open_book(book, meeting)
  click_each(tab, ["Menu", choice, "Save a file first"])
  expect tab.has_text(css("dialog"), "{cause} replaces the book too, so 2 past meetings would go.")
  expect json.decode<Backup>(tab.downloads()[0].text()).book == book

  newcomer = open_tab("/", browser: "phone")
  click_each(newcomer, ["Menu", choice])
  expect not newcomer.is_visible("Save a file first")
}

test "a file isn't opened if there's no room for its book, or another tab has added to this one" {
  saved = saved_in_february()
  tab = open_tab("/", browser: "phone")
  tab.click("Ash supports")
  click_each(tab, ["Menu", "Save or open a file"])
  if each(true, false) {
    tab.set_storage_full(true)
  } else {
    begin_next(open_tab("/", browser: "phone"), "2027-03-05", "0")
  }

  before = (kept_book(tab), kept(tab))
  choose_file(tab, saved)
  expect problem(tab).size == 1 and (kept_book(tab), kept(tab)) == before
}

test "if the book can't be read, a file has today's meeting alone, and the page says so" {
  (book, meeting) = in_february()
  tab = open_book(book, meeting)
  tab.store_file(file_for("past-0"), none)
  saved = save_copy(tab)
  expect tab.is_visible("The book can't be read, so the file has only today's meeting.")
  expect json.decode<Backup>(saved).meeting.value == meeting
}

test "a meeting that has a refund isn't saved without its book" {
  tab = open_after_round_meeting(["Ash", "Bo"])
  withdraw_january_canoe(tab)
  tab.store_file(file_for(shelved_keys(tab)[0]), none)
  tab.reload()
  click_each(tab, ["Menu", "Save or open a file", "Save this meeting"])
  expect tab.is_visible("This meeting can't be saved without its book.")
  expect tab.downloads().is_empty()
  tab.click("Close")
  expect amounts_left(tab) == ["$110.00", "$110.00", "$110.00"]
}

test "sixty large meetings fit, and a tap saves none of them again" {
  set_time_limit(300s)
  (book, meeting) = large_book(60)
  tab = open_tab("/")
  click_each(tab, ["Menu", "Save or open a file"])
  choose_file(tab, json.encode(Backup { meeting: Flat(meeting), book }))
  tab.reload()
  click_each(tab, ["The rest support", "Fund for $900"])
  expect (tab.stored(:unsent, "common-surplus") else panic("it's saved")).size < 25_000
  expect kept_book(tab) == book
}
