// Keeping the book in the browser.
import random
import test_tabs { BrowserTab, open_tab }
import time { Date }
import ./fixtures { canoe_meeting, february, february_meeting, in_february, january }
import ./meeting { Meeting }
import ./pages {
  amounts_left, begin_next, click_each, file_for, keep, kept, kept_book, open_after_round_meeting,
  open_book, open_meeting, problem, shelved_keys, start_from_scratch, withdraw_january_canoe,
}

with test_tabs

const everyone: List<Text> = ["Ash", "Bo", "Cy"]

fn dates_in_book(tab: BrowserTab) -> List<Date>? {
  (try kept_book(tab)).meetings.map(past => past.accounts.date)
}

test "beginning the next meeting closes this one into the book, and Undo takes that back" {
  tab = open_meeting(canoe_meeting())
  begin_next(tab, "2027-02-05", "300.01")
  expect dates_in_book(tab) == [january(8)] and kept(tab) == february_meeting()
  tab.click("Undo")
  expect kept_book(tab) == Book() and kept(tab) == canoe_meeting()
  tab.click("Redo")
  tab.reload()
  begin_next(tab, "2027-01-01", "0")
  expect dates_in_book(tab) == [january(8), february(5)]
}

test "a meeting that two tabs close at once is in the book once" {
  laptop = open_meeting(canoe_meeting())
  projector = open_tab("/")
  click_each(laptop, ["Menu", "Begin the next meeting"])
  laptop.type("Surplus", "5")
  begin_next(projector, "2027-02-05", "300.01")
  laptop.click("Begin")
  expect problem(laptop) == ["That has changed since it was shown, so nothing was done."]
  expect dates_in_book(laptop) == [january(8)] and kept(laptop) == february_meeting()
}

test "with no room for a closed meeting, the page says so, and nothing is dropped" {
  (book, meeting) = in_february()
  tab = open_book(book, meeting)
  tab.set_storage_full(true)
  begin_next(tab, "2027-03-05", "0")
  expect problem(tab) is [message] and message.starts_with("This browser has no room")
  tab.click("Begin")
  expect problem(tab).size == 1 and kept_book(tab) == book and kept(tab) == meeting

  tab.set_storage_full(false)
  tab.click("Begin")
  expect dates_in_book(tab) == [january(8), february(5)] and problem(tab).is_empty()
}

test "a book that's replaced stays on the shelf for as long as Undo could bring it back" {
  (book, meeting) = in_february()
  tab = open_book(book, meeting)
  start_from_scratch(tab, "Mo", "10")
  expect kept_book(tab) == Book()
  begin_next(tab, "2027-03-05", "0")
  click_each(tab, ["Undo", "Undo"])
  expect kept_book(tab) == book and kept(tab) == meeting

  tab.click("Redo")
  tab.reload()
  begin_next(tab, "2027-03-05", "0")
  expect tab.stored_file(file_for("past-0")) is none and dates_in_book(tab)?.size == 1
}

test "closed meetings are left alone if the list of them couldn't be read, or an old release lost it" {
  (book, meeting) = in_february()
  tab = open_book(book, meeting)
  if each(true, false) {
    tab.store(:unsent, "common-surplus", "nonsense")
  } else {
    tab.store(:unsent, "common-surplus.replaced", tab.stored(:unsent, "common-surplus") else "")
    keep(tab, meeting)
  }

  tab.reload()
  begin_next(tab, "2027-03-05", "0")
  expect dates_in_book(tab)?.size == 1 and tab.stored_file(file_for("past-0")) is not none
}

fn copy_storage(from: BrowserTab, to: BrowserTab, keys: [ShelfKey]) {
  to.store(:unsent, "common-surplus", from.stored(:unsent, "common-surplus"), is_heard: false)
  for name in keys.map(file_for) {
    if from.stored_file(name) is some(file) {
      to.store_file(name, file.text().bytes)
    } else {
      to.store_file(name, none)
    }
  }
}

// A tab that's frozen, or waiting behind the Back button, hears nothing of another's steps, and
// only finds what they left. So the other tab works on a copy of the storage, which is then copied
// back. `keys` has every closed meeting that may be on the shelf.
fn while_asleep(tab: BrowserTab, keys: [ShelfKey], steps: fn(BrowserTab)) {
  other = open_tab("/", browser: "copy")
  copy_storage(tab, other, keys)
  other.reload()
  steps(other)
  copy_storage(other, tab, keys + shelved_keys(other))
  other.close()
}

// It hears of the last write alone.
fn wake(tab: BrowserTab) {
  last = tab.stored(:unsent, "common-surplus")
  tab.store(:unsent, "common-surplus", none, is_heard: false)
  tab.store(:unsent, "common-surplus", last)
}

fn begin_next_and_undo(tab: BrowserTab) {
  begin_next(tab, "2027-04-02", "90")
  tab.click("Undo")
}

test "a tab that slept through a change that was taken back can't undo its start from scratch" {
  tab = open_after_round_meeting(everyone)
  keys = shelved_keys(tab)
  start_from_scratch(tab, "Mo", "10")
  while_asleep(tab, keys, begin_next_and_undo)
  wake(tab)
  expect tab.is_disabled("Undo")
  tab.reload()
  expect amounts_left(tab) == ["$10.00"] and kept_book(tab) == Book()
}

test "a tab that slept through a change that was taken back can't redo, and keeps its book" {
  tab = open_after_round_meeting(everyone)
  begin_next(tab, "2027-03-05", "60")
  keys = shelved_keys(tab)
  tab.click("Undo")
  while_asleep(tab, keys, begin_next_and_undo)
  wake(tab)
  expect tab.is_disabled("Redo")
  tab.reload()
  expect amounts_left(tab) == ["$90.00", "$90.00", "$90.00"] and dates_in_book(tab) == [january(8)]
  withdraw_january_canoe(tab)
  expect amounts_left(tab) == ["$110.00", "$110.00", "$110.00"]
}

// A test can't stop a tab between storing a closed meeting and listing it, so this one only finds
// out about the other's change at the second of those.
test "a meeting isn't closed across another tab's change, which could have discarded it" {
  tab = open_after_round_meeting(everyone)
  while_asleep(tab, shelved_keys(tab), begin_next_and_undo)
  begin_next(tab, "2027-03-05", "60")
  expect problem(tab) == ["That has changed since it was shown, so nothing was done."]
  tab.click("Begin")
  expect dates_in_book(tab) == [january(8), february(5)]
}

type Step = tap | next | scratch | undo | redo

fn take_step(tab: BrowserTab, step: Step, surplus: Str) {
  match step {
    :tap => if tab.is_visible("Ash supports") { tab.click("Ash supports") }
    :next => begin_next(tab, "2027-03-05", surplus)
    :scratch => start_from_scratch(tab, "Mo", surplus)
    :undo => if tab.is_enabled("Undo") { tab.click("Undo") }
    :redo => if tab.is_enabled("Redo") { tab.click("Redo") }
  }

  if not problem(tab).is_empty() { tab.click("Cancel") }
}

fn all_kept(tab: BrowserTab) -> (Meeting, Book) {
  (kept(tab) else panic("the meeting is lost"), kept_book(tab) else panic("the book is lost"))
}

// Whatever this tab does next, it may do before the browser has told it that it's awake.
test "Undo and Redo bring back just what was there, book and all, until another tab makes a change" {
  set_time_limit(120s)
  var rng = random.new(each(0..4)), keys = Set<ShelfKey>()
  var behind = List<(Meeting, Book)>(), ahead = List<(Meeting, Book)>()
  tab = open_after_round_meeting(everyone)
  tab.reload()
  for turn in 0..30 {
    for shelf_key in shelved_keys(tab) { keys.add(shelf_key) }
    if rng.chance(0.25) {
      (change, is_taken_back) = ([Step.next, :scratch][rng.below(2)], rng.chance(0.7))
      while_asleep(tab, keys.keys(), other => {
        take_step(other, change, "{100 + turn}")
        if is_taken_back { other.click("Undo") }
      })

      if rng.chance(0.5) { wake(tab) }
      (behind, ahead) = ([], [])
    }

    (step, before) = (Step.all[rng.below(5)], all_kept(tab))
    take_step(tab, step, "10")
    after = all_kept(tab)
    match step {
      :undo | :redo => {
        edit from = if step == :undo { behind } else { ahead }
        wanted = from.pop()
        expect after == (wanted else before)
        if wanted is none { continue }
        if step == :undo { ahead.push(before) } else { behind.push(before) }
      }
      else => if after != before { (behind, ahead) = (behind + [before], []) }
    }
  }
}
