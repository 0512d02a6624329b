// What the tests of a meeting share.
import time { Date }
import ./book { Book }
import ./meeting { Meeting }
import ./minutes { write_minutes }
import ./money { Cents, Price }
import ./past { PastMeeting }
import ./refund { PurchaseId }
import ./request { Position, RequestId, Version, Wish }
import ./split { MemberId }

pub const ash = 0
pub const bo = 1
pub const cy = 2

pub const canoe = 1
pub const kiln = 2
pub const sauna = 3

// The canoe, as the first meeting in a book bought it.
pub const first_canoe: PurchaseId = (0, canoe)

pub fn january(day: Int) -> Date { Date.of(2027, 1, day) else panic("that isn't a date") }
pub fn february(day: Int) -> Date { Date.of(2027, 2, day) else panic("that isn't a date") }

pub fn wish(title: Str, cost: Price) -> Wish { Wish { full: Version { title, cost } } }

// Ash, Bo and Cy have $100 each, and two cents won't divide.
pub fn small_meeting() -> Meeting {
  var meeting = Meeting("Elm Farm", january(8), 30_002, ["Ash", "Bo", "Cy"])
  meeting.propose(wish("Canoe", 15_001))
  meeting.propose(wish("Kiln", 9000))
  meeting.propose(Wish {
    ..wish("Sauna", 40_000),
    fallback: Version { title: "Steam tent", cost: 12_000 },
  })

  meeting
}

// Ash, Bo and Cy have just $100 each, and a $60 canoe is on the floor.
pub fn round_meeting(proposer: Str = "") -> Meeting {
  var meeting = Meeting("Elm Farm", january(8), 300_00, ["Ash", "Bo", "Cy"])
  meeting.propose(Wish { ..wish("Canoe", 60_00), proposer })
  meeting
}

// On January 8, Ash and Bo buy the canoe, while Cy stands aside.
pub fn canoe_meeting() -> Meeting {
  var meeting = small_meeting()
  support(edit meeting, canoe, [ash, bo])
  meeting.mark(canoe, cy, Position { stance: :stands_aside })
  meeting.fund(canoe)
  meeting
}

// That meeting is in the book, and the next has $300.01. With the two odd cents, each share is
// $100.01, on top of savings of $24.99, $25 and $100. So they have $125, $125.01 and $200.01.
pub fn in_february() -> (Book, Meeting) {
  var book = Book(), meeting = canoe_meeting()
  close(edit book, edit meeting, february(5), 300_01)
  (book, meeting)
}

// The same meeting, for a test that has no use for its book.
pub fn february_meeting() -> Meeting { in_february().1 }

pub const barn = 1

// The members have $100 each, and all fund a barn, at $10 each.
pub fn barn_meeting(members: Size) -> Meeting {
  names = List.filled_by(members, at => "Member {at}")
  var meeting = Meeting("Big Oak", january(8), members * 100_00, names)
  meeting.propose(wish("Barn", members * 10_00))
  meeting.support_from_rest(barn)
  meeting.fund(barn)
  meeting
}

// Each meeting has 70 members and 15 purchases that they all support. Another request is waiting.
pub fn large_book(closed: Size) -> (Book, Meeting) {
  names = List.filled_by(70, at => "Wilhelmina Featherstone {at}")
  var book = Book(), meeting = Meeting("Big Oak", january(8), 90_000_01, names)
  for number in 0..closed {
    for at in 1..=15 {
      id = number * 15 + at
      meeting.propose(wish("Wish {id}", 5000_00 + id))
      meeting.support_from_rest(id)
      meeting.fund(id)
    }

    close(
      edit book,
      edit meeting,
      meeting.date.plus_days(28) else panic("it's too late"),
      90_000_01,
    )
  }

  meeting.propose(wish("Barn", 900_00))
  (book, meeting)
}

pub fn close(edit book: Book, edit meeting: Meeting, next: Date, surplus: Cents) {
  closed = PastMeeting(meeting, write_minutes(meeting, date => "{date}"))
  meeting.begin_next(next, surplus)
  book.add(Frozen.of(closed))
}

pub fn support(edit meeting: Meeting, id: RequestId, members: [MemberId]) {
  for member in members { meeting.mark(id, member, Position { stance: :supports }) }
}

pub fn object(edit meeting: Meeting, id: RequestId, member: MemberId, reason: Str) {
  meeting.mark(id, member, Position { stance: :objects, reason })
}

pub fn balances(meeting: Meeting) -> List<Int> {
  meeting.ledger.roster.members.map((member, _) => meeting.ledger.left(member))
}

// The lines under one of the minutes' headings.
pub fn minuted(meeting: Meeting, heading: Str = "What was decided") -> List<Text> {
  write_minutes(meeting, date => "{date}").sections
    .filter(section => section.heading == heading)
    .flat_map(section => section.entries.flat_map(entry => [entry.headline] + entry.details))
}
