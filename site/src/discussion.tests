import test_tabs { BrowserTab, css }
import ./fixtures { ash, bo, canoe, cy, kiln, object, round_meeting, sauna, small_meeting, support }
import ./pages {
  add_member, click_each, go_to, listed_under, open_meeting, raise_objection, remove_member,
}
import ./request { Position }

with test_tabs

fn open_concerns() -> BrowserTab {
  var meeting = small_meeting()
  object(edit meeting, canoe, bo, "No rack")
  object(edit meeting, canoe, cy, "No river")
  meeting.put_off(canoe)
  support(edit meeting, kiln, [ash])
  meeting.mark(kiln, bo, Position { stance: :stands_aside })
  meeting.mark(kiln, cy, Position { stance: :stands_aside, reason: "Smoke" })
  meeting.fund(kiln)
  object(edit meeting, sauna, ash, "")
  tab = open_meeting(meeting)
  go_to(tab, "Concerns")
  tab
}

fn under(tab: BrowserTab, heading: Str) -> List<Text> {
  tab.texts(css("[aria-label={heading}] :is(h4, .badge, p)"))
}

test "every objection is listed, and every reservation that has a reason" {
  tab = open_concerns()
  expect under(tab, "Objections") == [
    "Canoe",
    "Held",
    "Bo objects: No rack",
    "Cy objects: No river",
    "Sauna",
    "On the floor",
    "Ash objects",
  ]
  expect under(tab, "Reservations") == ["Kiln", "Funded", "Cy stands aside: Smoke"]
  expect tab.texts(css("[role=tab] .count")) == ["1", "4"]
  expect not tab.is_visible("Edit Cy's concern about Kiln")
  expect tab.is_visible("Edit Cy's concern about Canoe")
}

test "a held request goes back in the queue when its last objection is resolved" {
  tab = open_concerns()
  tab.click("Resolve Bo's concern about Canoe")
  tab.type("What settled it", "Ash will build one")
  click_each(tab, ["Supports it, and helps pay", "Lift the objection"])
  expect not tab.is_visible("“Canoe” is back in the queue.")
  click_each(tab, ["Resolve Cy's concern about Canoe", "Lift the objection"])
  expect tab.is_visible("“Canoe” is back in the queue.")

  expect under(tab, "Resolved") == [
    "Canoe",
    "Bo lifted their objection, and gave their support. The concern: No rack. What settled it: Ash will build one.",
    "Canoe",
    "Cy lifted their objection, and stood aside. The concern: No river.",
  ]
  go_to(tab, "Meeting")
  expect listed_under(tab, "Up next") == ["Canoe", "$150.01"]
}

test "each concern says where its request stands" {
  var meeting = small_meeting()
  meeting.mark(canoe, cy, Position { stance: :stands_aside, reason: "No river" })
  meeting.put_off(canoe)
  object(edit meeting, sauna, ash, "")
  tab = open_meeting(meeting)
  go_to(tab, "Concerns")
  expect tab.texts(css("article header")) == ["Sauna $400 In the queue", "Canoe $150.01 Set aside"]
}

fn expect_concerns(tab: BrowserTab, reasons: List<Text>) {
  go_to(tab, "Concerns")
  expect tab.texts(css(".concern p")) == reasons
  expect tab.texts(css("[role=tab]"))
    .has(if reasons.is_empty() { "Concerns" } else { "Concerns {reasons.size}" })
  go_to(tab, "Minutes")
  expect tab.is_visible("Concerns to discuss") == not reasons.is_empty()
  expect tab.texts(css(".numbered p")).has("Cy stands aside: The river is low.")
}

test "a removed member's reason is no longer a concern, though the funding's entry keeps it" {
  var meeting = round_meeting()
  support(edit meeting, canoe, [ash, bo])
  meeting.mark(canoe, cy, Position { stance: :stands_aside, reason: "The river is low" })
  meeting.fund(canoe)
  tab = open_meeting(meeting)
  remove_member(tab, "Cy")
  expect_concerns(tab, [])
  tab.click("Undo")
  expect_concerns(tab, ["Cy stands aside: The river is low"])

  tab.click("Redo")
  add_member(tab, "Cy")
  expect_concerns(tab, [])
}

test "a leaver's lifted objection is still under Resolved, and isn't counted" {
  tab = open_meeting(round_meeting())
  raise_objection(tab, "Cy", "No rack")
  click_each(tab, ["Cy stands aside", "Lift the objection"])
  remove_member(tab, "Cy")
  go_to(tab, "Concerns")
  expect tab.texts(css("[role=tab]")).has("Concerns")
  expect under(tab, "Resolved")
    == ["Canoe", "Cy lifted their objection, and stood aside. The concern: No rack."]
}

test "with no concerns, the screen says so" {
  tab = open_meeting(small_meeting())
  go_to(tab, "Concerns")
  expect under(tab, "Objections") == ["No objection is waiting to be resolved."]
}
