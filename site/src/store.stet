// What this browser keeps: today's meeting, and the list of the book's meetings, which are on the
// shelf. Every tab shares both, and the list must never name a meeting that the shelf has lost. So:
//
// 1. A closed meeting is on the shelf before it's listed.
// 2. A tab clears the shelf only just after its own write, and spares whatever is listed, or its
//    own Undo or Redo could list again.
// 3. After another tab's write, anything that isn't listed may be gone. So this tab loses its Undo
//    and Redo, and won't list a meeting that it shelved before that write.
// 4. Every write raises `revision`, even an Undo. A tab that has been asleep only sees how things
//    ended up, so that's its one sign of a write that was taken back.
import json { Json }
import storage
import extra/undo
import ./calendar { today }
import ./example { example_meeting }
import ./meeting { Meeting }
import ./past { PastMeeting }
import ./refusal { Refusal }
import ./shelf { ShelfKey }
import ./snapshot { Snapshot }

// `shelved` is the list, so one write changes both the meeting and the book.
pub data Saved {
  meeting: Meeting,
  is_example: Bool = false,
  shelved: List<ShelfKey> = [],
  revision: Int = 0,
}

pub Saved is Json

fn Saved.count_write_over(edit self, before: Saved) { @revision = before.revision + 1 }

fn Saved.require_no_write_since(self, revision: Int) {
  if @revision != revision { fail Refusal.gone }
}

const no_room = "This browser has no room to keep the book, so nothing has changed. Save a file, make some room on this device, and try again."

var opened_on = today()
var history = undo.History<Saved>.new(max_steps: 200)

// An old release kept the meeting here. It's only read, and stands in until something is saved.
live old_release_slot =
  storage.slot("common-surplus", Saved { meeting: example_meeting(@opened_on), is_example: true })

// `:unsent` is the area that outlasts a crash. Besides rule 3, Undo would erase another tab's work.
live slot = storage.slot(
  "common-surplus",
  @old_release_slot.value,
  area: :unsent,
  on.outside_change: @history.clear(),
)

pub live current = @slot.value

pub live is_unreadable =
  @slot.is_unreadable or (@slot.found is none and @old_release_slot.is_unreadable)

// Saving

// Makes a change, as one step for Undo. If it's refused, nothing changes, and the result says why.
pub fn write(shown: Snapshot, make: pure fn(edit Saved) fails Refusal) -> Text? {
  before = @slot.change(saved => {
    if not shown.is_still_so(saved.meeting, saved.shelved) { fail Refusal.gone }
    unchanged = copy saved
    make(edit saved)
    if saved != unchanged { saved.count_write_over(unchanged) }
    unchanged
  }) catch refusal {
    return refusal.message
  }

  if before != @slot.value { @history.record(before) }
  if before.shelved != @slot.value.shelved { clear_shelf(before.shelved + @slot.value.shelved) }
  none
}

// The same, once these meetings are on the shelf. `make` is given their keys, to list.
pub fn shelve_and_write(
  shown: Snapshot,
  closed: List<Frozen<PastMeeting>>,
  make: pure fn(edit Saved, [ShelfKey]) fails Refusal,
) -> Text? {
  revision = @slot.value.revision
  keys = await shelf.put(closed) else return no_room
  problem = write(shown, saved => {
    saved.require_no_write_since(revision)
    make(edit saved, keys)
  })

  if problem is not none { shelf.discard(keys) }
  problem
}

// Undo and Redo

pub live can_undo = @history.can_undo()
pub live can_redo = @history.can_redo()

// These two give the meeting that they replaced, or none if there was no step to take.
pub fn step_back() -> Meeting? {
  var saved = newest()
  if @history.undo(edit saved) { restore(saved) } else { none }
}

pub fn step_forward() -> Meeting? {
  var saved = newest()
  if @history.redo(edit saved) { restore(saved) } else { none }
}

// A tab that has just woken may not have heard of another's write yet. Reading it clears the
// history.
fn newest() -> Saved {
  @slot.read_again()
  @slot.value
}

fn restore(take saved: Saved) -> Meeting {
  replaced = copy @slot.value
  saved.count_write_over(replaced)
  @slot.set(saved)
  replaced.meeting
}

// Clearing the shelf

// The closed meetings that are listed, or that this tab's Undo or Redo might list again.
var within_reach = Set<ShelfKey>()

// `wanted` has the lists from before and after the write that this tab has just made.
fn clear_shelf(wanted: [ShelfKey]) {
  for shelf_key in wanted { @within_reach.add(shelf_key) }
  if not may_have_another_list() { shelf.discard_all_but(@within_reach) }
}

// After a save that failed, the last list is still on the device. One may also be in a text that
// `storage.slot` put aside as it saved over it. It writes ".unread" if it couldn't read the text,
// and ".replaced" if the save lost part of it, as when a release from before the book drops
// `shelved`.
fn may_have_another_list() -> Bool {
  put_aside = ["common-surplus.unread", "common-surplus.replaced"]
  @slot.has_failed or put_aside.any(name => Storage.get(:unsent, name) is not none)
}
