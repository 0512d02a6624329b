import test_tabs { css, open_tab }
import ./book { Book }
import ./fixtures { close, first_canoe, in_february, january, object, wish }
import ./meeting { Meeting }
import ./pages { click_each, go_to, on_the_floor, open_book, open_meeting, seats, verdict }
import ./request { Version, Wish }
import ./screens { Screen }

with test_tabs

// README.md gives this as its example.
test "on a first visit, the canoes can be funded, and then the sauna's cheaper version" {
  tab = open_tab("/")
  click_each(tab, ["Fund for $1,100", "The rest support"])
  expect on_the_floor(tab) == ["Wood-fired sauna", "$3,200"] and verdict(tab)[0] == "$1,270 short"

  tab.click("Switch to “Sauna stove, and we build the rest” for $780")
  expect seats(tab) == [
    "Ash $140 left pays $96.25",
    "Birdie $10 left pays $10",
    "Cal $140 left pays $96.25",
    "Delia $390 left pays $96.25",
    "Ezra $390 left pays $96.25",
    "Fern $0 left pays $0",
    "Gus $390 left pays $96.25",
    "Hana $100 left pays $96.25",
    "Imani $140 left pays $96.25",
    "Juniper $230 left pays $96.25",
  ]

  tab.click("Fund for $780")
  expect tab.texts(css(".surplus p"))[0] == "$1,150 unspent of $4,800"
  go_to(tab, "Minutes")
  expect tab.texts(css(".numbered li:last-child .headline"))
    == ["Funded: Sauna stove, and we build the rest, $780"]
}

test "every screen fits a phone, even with long names and large amounts" {
  set_time_limit(120s)
  long = "Supercalifragilistic".repeat(3)
  var meeting = Meeting(long, january(8), 2_345_678_91, [long, "Bo"])
  for id in 1..=4 {
    meeting.propose(Wish {
      full: Version { title: long, cost: 1_234_567_89 * id },
      fallback: Version { title: long, cost: 5000 },
      proposer: long,
      note: long,
    })

    meeting.support_from_rest(id)
  }

  meeting.fund(1)
  object(edit meeting, 3, 0, long)
  meeting.put_off(3)

  tab = open_meeting(meeting)
  tab.resize(360, 740)
  for screen in Screen.all {
    go_to(tab, screen.label)
    expect not tab.overflows_horizontally(css("html"))
  }

  go_to(tab, "Funded")
  tab.click("Correct the price of {long}")
  expect not tab.overflows_horizontally(css("dialog[open]"))
}

test "a large commune can get through a long meeting" {
  set_time_limit(120s)
  var meeting = Meeting("Big Oak", january(8), 90_000_00, List.filled_by(90, at => "Member {at}"))
  for id in 1..=31 {
    meeting.propose(wish("Wish {id}", 900_00))
    meeting.support_from_rest(id)
    if id <= 30 { meeting.fund(id) }
  }

  tab = open_meeting(meeting)
  tab.click("Member 7 stands aside")
  expect verdict(tab)[1] == "89 supporters pay $10.11 or $10.12 each."
  tab.click("Fund for $900")
  expect tab.texts(css(".surplus strong")) == ["$62,100"]
}

test "nothing panics, whatever is clicked or typed" {
  set_time_limit(120s)
  open_tab("/").run_random_steps(150)
}

test "a phone fits the savings of a leaver with a long name, up to a billion dollars" {
  set_time_limit(120s)
  long = "Supercalifragilistic".repeat(3)
  var meeting = Meeting("Elm Farm", january(8), 600_000_000_01, [long, "Bo", "Cy"])
  meeting.propose(wish("Canoe", 100))
  meeting.begin_next(january(29), 399_999_999_99)

  tab = open_meeting(meeting)
  tab.resize(360, 740)
  go_to(tab, "Shares")
  click_each(tab, ["Options for {long}", "Remove"])
  expect not tab.overflows_horizontally(css("dialog[open]"))
  tab.click("Remove them")
  for screen in Screen.all {
    go_to(tab, screen.label)
    expect not tab.overflows_horizontally(css("html"))
  }
}

test "the book, statements and earlier purchases fit a phone, and refunds fit a tablet" {
  set_time_limit(120s)
  long = "Supercalifragilistic".repeat(3)
  var book = Book(), meeting = Meeting(long, january(8), 400_000_000_00, [long, "Bo", "Cy"])
  for id in 1..=2 {
    meeting.propose(wish(long, 199_999_999_99))
    meeting.support_from_rest(id)
    meeting.fund(id)
  }

  close(edit book, edit meeting, january(29), 400_000_000_00)
  book.withdraw(edit meeting, (0, 1))
  meeting.remove_member(0)

  tab = open_book(book, meeting)
  tab.resize(360, 740)
  for screen in Screen.all {
    go_to(tab, screen.label)
    expect not tab.overflows_horizontally(css("html"))
  }

  for step in ["The book", "January 8, 2027"] {
    tab.click(step)
    expect not tab.overflows_horizontally(css("html"))
  }

  go_to(tab, "Shares")
  tab.click("Statements")
  tab.type("Statement for", "{long} (removed Jan 29, 2027)")
  expect not tab.overflows_horizontally(css("html"))

  var (earlier, today) = in_february()
  earlier.withdraw(edit today, first_canoe)
  tablet = open_book(earlier, today)
  go_to(tablet, "Shares")
  tablet.resize(800, 1024)
  menu = tablet.bounding_box("Options for Cy")
  expect menu.x + menu.width <= 800.0 and tablet.has_text(css("thead"), "Refunds")
}
