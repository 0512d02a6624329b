// The meeting that this browser keeps. Every change to it goes through here.
import json { Json }
import locale
import storage
import time
import widgets/toasts
import ./example { example_meeting }
import ./meeting { Meeting }
import ./refusal { Refusal }

pub data Saved { meeting: Meeting, is_example: Bool = false }
pub Saved is Json

var opened_on = today()

live store =
  storage.slot("common-surplus", Saved { meeting: example_meeting(@opened_on), is_example: true })

pub live meeting = @store.value.meeting
pub live ledger = @meeting.ledger
pub live roster = @ledger.roster

pub fn today() -> time.Date { locale.local_date(Clock.now()) else time.date(Clock.now()) }

// Makes a change and saves it. If the rules refuse any part of it, nothing changes, and the result
// says why.
pub fn attempt(make: pure fn(edit Meeting) fails Refusal) -> Text? {
  @store.change(saved => make(edit saved.meeting)) catch refusal { return refusal.message }
  none
}

// The same, for a control that has nowhere to show a refusal.
pub fn change(make: pure fn(edit Meeting) fails Refusal) -> ignorable Bool {
  problem = attempt(make) else return true
  toasts.show(problem, kind: :error)
  false
}
