// The bar that decides a request stays in sight, so it must never hide what's being worked on.
import test_tabs { BrowserTab, css }
import ./fixtures { january, support, wish }
import ./meeting { Meeting }
import ./pages { open_meeting }

with test_tabs

// Everyone has $100. All but the first five have spent $90 of it, and everyone supports the barn.
fn late_in_a_meeting(members: Size, barn_cost: Int) -> Meeting {
  names = List.filled_by(members, at => "Member {at}")
  var meeting = Meeting("Big Oak", january(8), members * 100_00, names)
  meeting.propose(wish("Tractor", (members - 5) * 90_00))
  support(edit meeting, 1, List.filled_by(members - 5, at => at + 5))
  meeting.fund(1)
  meeting.propose(wish("Barn", barn_cost))
  meeting.support_from_rest(2)
  meeting
}

fn is_under_the_bar(tab: BrowserTab, target: Str) -> Bool {
  tab.bounding_box(target).overlaps(tab.bounding_box(css(".decision")))
}

test "tabbing from one member to the next doesn't put the focus under the bar" {
  tab = open_meeting(late_in_a_meeting(30, 5000_00))
  tab.resize(1280, 720)
  tab.focus("Member 0 supports")
  for _ in 0..30 { tab.press("tab") }
  expect tab.is_focused("Member 10 supports") and not is_under_the_bar(tab, "Member 10 supports")
}

test "a split that takes long to describe doesn't cover a phone's screen" {
  tab = open_meeting(late_in_a_meeting(80, 1000_00))
  tab.resize(390, 740)
  tab.click("Member 40 stands aside")
  expect tab.bounding_box(css(".decision")).height < 370.0
}
