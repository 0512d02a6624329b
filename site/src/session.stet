// The meeting that this browser keeps. Every change to it goes through here.
import json { Json }
import locale
import storage
import time
import extra/undo
import widgets/toasts
import ./example { example_commune, example_meeting }
import ./meeting { Meeting }
import ./minutes { describe_change }
import ./refusal { Refusal }
import ./snapshot { Snapshot, Subject }

pub data Saved { meeting: Meeting, is_example: Bool = false }
pub Saved is Json

var opened_on = today()
var history = undo.History<Saved>.new(max_steps: 200)

// Earlier releases kept the meeting here. It's only read, and stands in until something is saved.
live earlier =
  storage.slot("common-surplus", Saved { meeting: example_meeting(@opened_on), is_example: true })

// `:unsent` is the area that outlasts a crash. The history is cleared when another tab makes a
// change, since Undo would erase that too.
live store =
  storage.slot("common-surplus", @earlier.value, area: :unsent, on.outside_change: @history.clear())

pub live can_undo = @history.can_undo()
pub live can_redo = @history.can_redo()
pub live is_unreadable = @store.is_unreadable or (@store.found is none and @earlier.is_unreadable)
pub live meeting = @store.value.meeting
pub live ledger = @meeting.ledger
pub live roster = @ledger.roster
pub live full_jar = @ledger.largest_start()

// Someone who renames the example has made it their own.
pub live is_example = @store.value.is_example and @meeting.commune == example_commune
pub live has_own_work = @meeting != example_meeting(@meeting.date)

pub fn today() -> time.Date { locale.local_date(Clock.now()) else time.date(Clock.now()) }

// A dialog takes one of these as it opens.
pub fn snapshot(subject: Subject) -> Snapshot { Snapshot { subject, meeting: @meeting } }

// Makes a change and saves it. If the rules refuse any part of it, or what was shown is no longer
// so, nothing changes, and the result says why.
pub fn attempt(shown: Snapshot, make: pure fn(edit Meeting) fails Refusal) -> Text? {
  before = @store.change(saved => {
    if not shown.is_still_so(saved.meeting) { fail Refusal.gone }
    unchanged = copy saved
    make(edit saved.meeting)
    unchanged
  }) catch refusal {
    return refusal.message
  }

  if before != @store.value { @history.record(before) }
  none
}

// The same, for a control that acts at once on what's drawn, and has nowhere to show a refusal.
pub fn change(make: pure fn(edit Meeting) fails Refusal) -> ignorable Bool {
  problem = attempt(snapshot(:nothing), make) else return true
  toasts.show(problem, kind: :error)
  false
}

pub fn replace(other: Meeting) {
  @history.record(@store.value)
  @store.set(Saved { meeting: other })
}

pub fn step_back() {
  var saved = copy @store.value
  if not @history.undo(edit saved) { return }
  toasts.show("Undid {describe_change(saved.meeting, @meeting)}.", duration: 3s)
  @store.set(saved)
}

pub fn step_forward() {
  var saved = copy @store.value
  if not @history.redo(edit saved) { return }
  toasts.show("Redid {describe_change(@meeting, saved.meeting)}.", duration: 3s)
  @store.set(saved)
}
