// Keeping the book in the browser.
import test_tabs { BrowserTab, css, open_tab }
import time { Date }
import ./fixtures { canoe_meeting, february, in_february, january }
import ./pages {
  begin_next, click_each, file_for, keep, kept, kept_book, open_book, open_meeting, problem, seats,
}

with test_tabs

fn dates_in_book(tab: BrowserTab) -> List<Date>? {
  (try kept_book(tab)).meetings.map(past => past.accounts.date)
}

fn start_from_scratch(tab: BrowserTab) {
  click_each(tab, ["Menu", "Start from scratch"])
  tab.type("Commune", "Acre")
  tab.type("Surplus", "10")
  tab.type("Members", "Mo")
  tab.click("Begin")
}

test "beginning the next meeting closes this one into the book, and Undo takes that back" {
  tab = open_meeting(canoe_meeting())
  begin_next(tab, "2027-02-05", "300.01")
  expect dates_in_book(tab) == [january(8)] and kept(tab) == in_february().1
  tab.click("Undo")
  expect kept_book(tab) == Book() and kept(tab) == canoe_meeting()
  tab.click("Redo")
  tab.reload()
  begin_next(tab, "2027-01-01", "0")
  expect dates_in_book(tab) == [january(8), february(5)]
}

test "a meeting that two tabs close at once is in the book once" {
  laptop = open_meeting(canoe_meeting())
  projector = open_tab("/")
  click_each(laptop, ["Menu", "Begin the next meeting"])
  laptop.type("Surplus", "5")
  begin_next(projector, "2027-02-05", "300.01")
  laptop.click("Begin")
  expect problem(laptop) == ["That has changed since it was shown, so nothing was done."]
  expect dates_in_book(laptop) == [january(8)] and kept(laptop) == in_february().1
}

test "with no room for a closed meeting, the page says so, and nothing is dropped" {
  (book, meeting) = in_february()
  tab = open_book(book, meeting)
  tab.set_storage_full(true)
  begin_next(tab, "2027-03-05", "0")
  expect problem(tab) is [message] and message.starts_with("This browser has no room")
  tab.click("Begin")
  expect problem(tab).size == 1 and kept_book(tab) == book and kept(tab) == meeting

  tab.set_storage_full(false)
  tab.click("Begin")
  expect dates_in_book(tab) == [january(8), february(5)] and problem(tab).is_empty()
}

test "a book that's replaced stays on the shelf for as long as Undo could bring it back" {
  (book, meeting) = in_february()
  tab = open_book(book, meeting)
  start_from_scratch(tab)
  expect kept_book(tab) == Book()
  begin_next(tab, "2027-03-05", "0")
  click_each(tab, ["Undo", "Undo"])
  expect kept_book(tab) == book and kept(tab) == meeting

  tab.click("Redo")
  tab.reload()
  begin_next(tab, "2027-03-05", "0")
  expect tab.stored_file(file_for("past-0")) is none and dates_in_book(tab)?.size == 1
}

test "closed meetings are left alone if the list of them couldn't be read, or an old release lost it" {
  (book, meeting) = in_february()
  tab = open_book(book, meeting)
  if each(true, false) {
    tab.store(:unsent, "common-surplus", "nonsense")
  } else {
    tab.store(:unsent, "common-surplus.replaced", tab.stored(:unsent, "common-surplus") else "")
    keep(tab, meeting)
  }

  tab.reload()
  begin_next(tab, "2027-03-05", "0")
  expect dates_in_book(tab)?.size == 1 and tab.stored_file(file_for("past-0")) is not none
}
