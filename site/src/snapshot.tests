// Leaves each dialog open while another tab makes each kind of change.
import test_tabs { BrowserTab }
import ./fixtures { ash, bo, canoe, cy, january, kiln, object, small_meeting, support, wish }
import ./meeting { Meeting }
import ./pages { click_each, go_to, keep, kept, open_meeting }
import ./request { Position, Version }

with test_tabs

const banjo = 4

// The canoe is on the floor and falls short, Cy objects to the kiln, and a banjo has been bought.
fn midway() -> Meeting {
  var meeting = small_meeting()
  meeting.propose(wish("Banjo", 500))
  support(edit meeting, banjo, [ash])
  meeting.fund(banjo)
  support(edit meeting, canoe, [ash])
  meeting.mark(canoe, bo, Position { stance: :stands_aside })
  object(edit meeting, kiln, cy, "Smoke")
  meeting
}

table Dialog    | screen: Str | field: Str             | submit: Str {
  add_request   | "Meeting"   | "What's wanted"        | "Add to the queue"
  edit_canoe    | "Meeting"   | "Details (optional)"   | "Save"
  scale_canoe   | "Meeting"   | "What it would buy"    | "Put it on the floor"
  bos_reason    | "Meeting"   | "Their concern"        | "Record the reason"
  bos_objection | "Meeting"   | "Their concern"        | "Record the objection"
  resolve_kiln  | "Concerns"  | "What settled it"      | "Lift the objection"
  correct_banjo | "Funded"    | "Price on the receipt" | "Save"
  withdraw      | "Funded"    | ""                     | "Withdraw it"
  details       | "Meeting"   | "Commune"              | "Save"
  next_meeting  | "Meeting"   | "Surplus"              | "Begin"
  rename_bo     | "Shares"    | "Name"                 | "Save"
  remove_bo     | "Shares"    | ""                     | "Remove them"
}

fn fill_in(tab: BrowserTab, dialog: Dialog) {
  go_to(tab, dialog.screen)
  match dialog {
    :add_request => {
      tab.click("Add a request")
      tab.type("Cost", "5")
    }
    :edit_canoe => click_each(tab, ["Options for Canoe", "Edit the request"])
    :scale_canoe => tab.click("Scale it down to $95 or less")
    :bos_reason => tab.click("Edit Bo's concern about Canoe")
    :bos_objection => tab.click("Bo objects")
    :resolve_kiln => tab.click("Resolve Cy's concern about Kiln")
    :correct_banjo => tab.click("Correct the price of Banjo")
    :withdraw => tab.click("Withdraw Banjo")
    :details => click_each(tab, ["Menu", "Meeting details"])
    :next_meeting => click_each(tab, ["Menu", "Begin the next meeting"])
    :rename_bo => click_each(tab, ["Options for Bo", "Rename"])
    :remove_bo => click_each(tab, ["Options for Bo", "Remove"])
  }

  if dialog.field != "" { tab.type(dialog.field, "3") }
}

type Change =
  | cy_taps_canoe
  | bo_taps_canoe
  | canoe_edited
  | canoe_scaled
  | kiln_dearer
  | objection_reworded
  | banjo_bought_again
  | banjo_corrected
  | bo_renamed
  | surplus_corrected
  | another_meeting

fn changed(change: Change) -> Meeting {
  var meeting = midway()
  match change {
    :cy_taps_canoe => meeting.mark(canoe, cy, Position { stance: :stands_aside })
    :bo_taps_canoe => support(edit meeting, canoe, [bo])
    :canoe_edited => meeting.revise(canoe, wish("Kayak", 15_001), none)
    :canoe_scaled => meeting.choose(canoe, Version { title: "Paddle", cost: 4000 })
    :kiln_dearer => meeting.revise(kiln, wish("Kiln", 9900), none)
    :objection_reworded => object(edit meeting, kiln, cy, "Fire")
    :banjo_bought_again => {
      meeting.withdraw(banjo)
      support(edit meeting, banjo, [cy])
      meeting.fund(banjo)
    }
    :banjo_corrected => meeting.correct(banjo, 400)
    :bo_renamed => meeting.rename_member(bo, "Bodhi")
    :surplus_corrected => meeting.set_details("Elm Farm", january(8), 60_000)
    // Its members and requests have the same ids.
    :another_meeting => {
      meeting = Meeting("Oak Farm", january(9), 90_000, ["Mo", "Nell", "Oz"])
      for title in ["Tractor", "Goat", "Loom", "Drum"] { meeting.propose(wish(title, 20_000)) }
      object(edit meeting, kiln, cy, "Smoke")
      meeting.support_from_rest(banjo)
      meeting.fund(banjo)
    }
  }

  meeting
}

table is_outdated_by(dialog: Dialog, change: Change) -> Bool {
  :add_request                  | _                                       => false
  :next_meeting                 | _                                       => true
  _                             | :another_meeting                        => true
  :edit_canoe or :scale_canoe   | :canoe_edited or :canoe_scaled          => true
  :bos_reason or :bos_objection | :canoe_edited or :canoe_scaled          => true
  :bos_reason or :bos_objection | :bo_taps_canoe                          => true
  :resolve_kiln                 | :kiln_dearer or :objection_reworded     => true
  :withdraw or :correct_banjo   | :banjo_bought_again or :banjo_corrected => true
  :details                      | :surplus_corrected                      => true
  :rename_bo                    | :bo_renamed                             => true
  :remove_bo                    | :bo_renamed or :surplus_corrected       => true
  _                             | _                                       => false
}

test "a dialog is refused just when another tab has changed what it's about" {
  set_time_limit(180s)
  dialog = each(Dialog.all)
  tab = open_meeting(midway())
  for change in Change.all {
    keep(tab, midway())
    tab.reload()
    fill_in(tab, dialog)
    keep(tab, changed(change))
    tab.click(dialog.submit)

    is_refused = is_outdated_by(dialog, change)
    expect (change, kept(tab) == changed(change)) == (change, is_refused)
    expect tab.screen().contains("That has changed since it was shown") == is_refused
  }
}
