// The bar that decides a request stays in sight, so it must never hide what's being worked on.
import test_tabs { BrowserTab, css }
import ./fixtures { january, object, support, wish }
import ./meeting { Meeting }
import ./pages { open_meeting }
import ./request { Position }

with test_tabs

// Everyone has $100. All but the first five have spent $90 of it, and everyone supports the barn.
fn late_in_a_meeting(members: Size, barn_cost: Int) -> Meeting {
  names = List.filled_by(members, at => "Member {at}")
  var meeting = Meeting("Big Oak", january(8), members * 100_00, names)
  meeting.propose(wish("Tractor", (members - 5) * 90_00))
  support(edit meeting, 1, List.filled_by(members - 5, at => at + 5))
  meeting.fund(1)
  meeting.propose(wish("Barn", barn_cost))
  meeting.support_from_rest(2)
  meeting
}

fn is_under_the_bar(tab: BrowserTab, target: Str) -> Bool {
  tab.bounding_box(target).overlaps(tab.bounding_box(css(".decision")))
}

test "tabbing from one member to the next doesn't put the focus under the bar" {
  tab = open_meeting(late_in_a_meeting(30, 5000_00))
  tab.resize(1280, 720)
  tab.focus("Member 0 supports")
  for _ in 0..30 { tab.press("tab") }
  expect tab.is_focused("Member 10 supports") and not is_under_the_bar(tab, "Member 10 supports")
}

test "a split that takes long to describe doesn't cover a phone's screen" {
  tab = open_meeting(late_in_a_meeting(80, 1000_00))
  tab.resize(390, 740)
  tab.click("Member 40 stands aside")
  expect tab.bounding_box(css(".decision")).height < 370.0
}

type Outlook = covered | short | held

test "whatever the bar says, it leaves the focus in sight, and its buttons can be pressed" {
  set_time_limit(180s)
  outlook = each(Outlook.all)
  var meeting = late_in_a_meeting(60, if outlook == :short { 5000_00 } else { 800_00 })
  for member in 52..60 { meeting.mark(2, member, Position { stance: :stands_aside }) }
  if outlook == :held {
    for member in 12..52 { object(edit meeting, 2, member, "Too tall") }
  }

  tab = open_meeting(meeting)
  (width, height) = each((1280, 720), (360, 640))
  tab.resize(width, height)
  for (start, key) in [
    ("Member 0 supports", "s"), ("Member 8 objects", "tab"), ("Member 59 objects", "tab"),
  ] {
    tab.focus(start)
    for _ in 0..7 {
      tab.press(key)
      expect not is_under_the_bar(tab, css(".floor :focus"))
    }
  }

  tab.click(css(".decision .buttons button:first-child"))
  expect tab.is_visible("That's the whole queue")
}
