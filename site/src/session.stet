// The meeting that this browser keeps, with its book. Every change to them goes through here.
import json { Json }
import locale
import storage
import time
import extra/undo
import widgets/toasts
import ./book { Book }
import ./example { example_commune, example_meeting }
import ./meeting { Meeting }
import ./minutes { Minutes, describe_change }
import ./past { PastMeeting }
import ./refusal { Refusal }
import ./shelf { ShelfKey }
import ./snapshot { Snapshot, Subject }

// `shelved` lists the book's meetings, so one write changes both the meeting and the book.
// `revision` counts the changes, and Undo and Redo too. A tab that has been asleep only sees how
// things ended up, so that's its one sign of a change that another tab has taken back.
pub data Saved {
  meeting: Meeting,
  is_example: Bool = false,
  shelved: List<ShelfKey> = [],
  revision: Int = 0,
}

pub Saved is Json

const no_room = "This browser has no room to keep the book, so nothing has changed. Save a file, make some room on this device, and try again."

var opened_on = today()
var history = undo.History<Saved>.new(max_steps: 200)

// The closed meetings that this tab's Undo or Redo might bring back.
var within_reach = Set<ShelfKey>()

// Earlier releases kept the meeting here. It's only read, and stands in until something is saved.
live earlier =
  storage.slot("common-surplus", Saved { meeting: example_meeting(@opened_on), is_example: true })

// `:unsent` is the area that outlasts a crash. The history is cleared when another tab makes a
// change, since Undo would erase that too, and that tab may have discarded what Undo would need.
live store =
  storage.slot("common-surplus", @earlier.value, area: :unsent, on.outside_change: @history.clear())

pub live can_undo = @history.can_undo()
pub live can_redo = @history.can_redo()
pub live is_unreadable = @store.is_unreadable or (@store.found is none and @earlier.is_unreadable)
pub live meeting = @store.value.meeting
pub live ledger = @meeting.ledger
pub live roster = @ledger.roster
pub live full_jar = @ledger.largest_start()
pub live shelved = @store.value.shelved

// It's none while it's being read, and if it can't be.
pub live book = shelf.book_under(@shelved)

// Someone who renames the example has made it their own.
pub live is_example = @store.value.is_example and @meeting.commune == example_commune
pub live has_own_work = @meeting != example_meeting(@meeting.date)

pub fn today() -> time.Date { locale.local_date(Clock.now()) else time.date(Clock.now()) }

// A dialog takes one of these as it opens.
pub fn snapshot(subject: Subject) -> Snapshot {
  Snapshot { subject, meeting: @meeting, shelved: @shelved }
}

// Makes a dialog's change. If what it showed is no longer so, or the rules refuse any part of the
// change, nothing changes, and the result says why.
pub fn change_if_still_so(shown: Snapshot, make: pure fn(edit Meeting) fails Refusal) -> Text? {
  save(shown, saved => make(edit saved.meeting))
}

// Makes a control's change, which acts at once on what's drawn. A refusal is shown as a notice.
pub fn change_at_once(make: pure fn(edit Meeting) fails Refusal) -> ignorable Bool {
  problem = change_if_still_so(snapshot(:nothing), make) else return true
  toasts.show(problem, kind: :error)
  false
}

fn save(shown: Snapshot, make: pure fn(edit Saved) fails Refusal) -> Text? {
  before = @store.change(saved => {
    if not shown.is_still_so(saved.meeting, saved.shelved) { fail Refusal.gone }
    unchanged = copy saved
    make(edit saved)
    if saved != unchanged { saved.revision += 1 }
    unchanged
  }) catch refusal {
    return refusal.message
  }

  if before != @store.value { @history.record(before) }
  if before.shelved != @shelved { tidy_shelf(before.shelved + @shelved) }
  none
}

// This tab has just made a change, so no other can undo anything. A meeting that's neither in the
// book nor within this tab's reach was taken back or replaced for good, unless a save has failed,
// or the slot has put aside a text that may still list it.
fn tidy_shelf(wanted: [ShelfKey]) {
  for shelf_key in wanted { @within_reach.add(shelf_key) }
  put_aside = ["common-surplus.unread", "common-surplus.replaced"]
  if @store.has_failed or put_aside.any(name => Storage.get(:unsent, name) is not none) { return }
  shelf.discard_all_but(@within_reach)
}

// Closes the meeting that was shown into the book, with these minutes, as `begin` makes it the
// next.
pub fn close(
  shown: Snapshot,
  minutes: Minutes,
  begin: pure fn(edit Meeting) fails Refusal,
) -> Text? {
  await shelve(shown, [Frozen.of(PastMeeting(shown.meeting, minutes))], (saved, keys) => {
    begin(edit saved.meeting)
    saved.shelved.extend(keys)
  })
}

pub fn replace(shown: Snapshot, book: Book, meeting: Meeting) -> Text? {
  await shelve(shown, book.meetings, (saved, keys) => {
    saved = Saved { ..saved, meeting, is_example: false, shelved: keys }
  })
}

// The closed meetings reach the disk first, so the book never lists one that wasn't kept. If
// another tab makes a change meanwhile, it may discard them, since nothing lists them yet.
fn shelve(
  shown: Snapshot,
  closed: List<Frozen<PastMeeting>>,
  make: pure fn(edit Saved, [ShelfKey]) fails Refusal,
) -> Text? {
  revision = @store.value.revision
  keys = await shelf.put(closed) else return no_room
  problem = save(shown, saved => {
    if saved.revision != revision { fail Refusal.gone }
    make(edit saved, keys)
  })

  if problem is not none { shelf.discard(keys) }
  problem
}

pub fn step_back() {
  var saved = newest()
  if not @history.undo(edit saved) { return }
  toasts.show("Undid {describe_change(saved.meeting, @meeting)}.", duration: 3s)
  restore(saved)
}

pub fn step_forward() {
  var saved = newest()
  if not @history.redo(edit saved) { return }
  toasts.show("Redid {describe_change(@meeting, saved.meeting)}.", duration: 3s)
  restore(saved)
}

// A tab that has just woken may not have heard of another's change yet. Reading it clears the
// history.
fn newest() -> Saved {
  @store.read_again()
  @store.value
}

fn restore(saved: Saved) {
  @store.set(Saved { ..saved, revision: @store.value.revision + 1 })
}
