// The meeting and its book, as the views read them. Every change to them goes through here, and
// store.stet keeps it.
import widgets/toasts
import ./book { Book }
import ./example { example_commune, example_meeting }
import ./meeting { Meeting }
import ./minutes { Minutes, describe_change }
import ./past { PastMeeting }
import ./refusal { Refusal }
import ./shelf
import ./snapshot { Snapshot, Subject }
import ./store { Saved }

pub live meeting = store.current.meeting
pub live ledger = @meeting.ledger
pub live roster = @ledger.roster
pub live full_jar = @ledger.largest_start()
pub live shelved = store.current.shelved
pub live is_unreadable = store.is_unreadable
pub live can_undo = store.can_undo
pub live can_redo = store.can_redo

// It's none while it's being read, and if it can't be.
pub live book = shelf.book_under(@shelved)

// Someone who renames the example has made it their own.
pub live is_example = store.current.is_example and @meeting.commune == example_commune
pub live has_own_work = @meeting != example_meeting(@meeting.date)

// A dialog takes one of these as it opens.
pub fn snapshot(subject: Subject) -> Snapshot {
  Snapshot { subject, meeting: @meeting, shelved: @shelved }
}

// Makes a dialog's change. If what it showed is no longer so, or the rules refuse any part of the
// change, nothing changes, and the result says why.
pub fn change_if_still_so(shown: Snapshot, make: pure fn(edit Meeting) fails Refusal) -> Text? {
  store.write(shown, saved => make(edit saved.meeting))
}

// Makes a control's change, which acts at once on what's drawn. A refusal is shown as a notice.
pub fn change_at_once(make: pure fn(edit Meeting) fails Refusal) -> ignorable Bool {
  problem = change_if_still_so(snapshot(:nothing), make) else return true
  toasts.show(problem, kind: :error)
  false
}

// Closes the meeting that was shown into the book, with these minutes, as `begin` makes it the
// next.
pub fn close(
  shown: Snapshot,
  minutes: Minutes,
  begin: pure fn(edit Meeting) fails Refusal,
) -> Text? {
  closed = Frozen.of(PastMeeting(shown.meeting, minutes))
  await store.shelve_and_write(shown, [closed], (saved, keys) => {
    begin(edit saved.meeting)
    saved.shelved.extend(keys)
  })
}

pub fn replace(shown: Snapshot, book: Book, meeting: Meeting) -> Text? {
  await store.shelve_and_write(shown, book.meetings, (saved, keys) => {
    saved = Saved { ..saved, meeting, is_example: false, shelved: keys }
  })
}

pub fn step_back() {
  undone = store.step_back() else return
  toasts.show("Undid {describe_change(@meeting, undone)}.", duration: 3s)
}

pub fn step_forward() {
  before = store.step_forward() else return
  toasts.show("Redid {describe_change(before, @meeting)}.", duration: 3s)
}
