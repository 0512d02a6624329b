// What the tests of a meeting share.
import time { Date }
import ./meeting { Meeting }
import ./money { Price }
import ./request { Position, RequestId, Version, Wish }
import ./split { MemberId }

pub const ash = 0
pub const bo = 1
pub const cy = 2

pub const canoe = 1
pub const kiln = 2
pub const sauna = 3

pub fn january(day: Int) -> Date { Date.of(2027, 1, day) else panic("that isn't a date") }

pub fn wish(title: Str, cost: Price) -> Wish { Wish { full: Version { title, cost } } }

// Ash, Bo and Cy have $100 each, and two cents won't divide.
pub fn small_meeting() -> Meeting {
  var meeting = Meeting("Elm Farm", january(8), 30_002, ["Ash", "Bo", "Cy"])
  meeting.propose(wish("Canoe", 15_001))
  meeting.propose(wish("Kiln", 9000))
  meeting.propose(Wish {
    ..wish("Sauna", 40_000),
    fallback: Version { title: "Steam tent", cost: 12_000 },
  })

  meeting
}

// Ash and Bo bought the canoe, and the next meeting has $300.01. With the two odd cents, each share
// is $100.01, on top of savings of $24.99, $25 and $100.
pub fn second_meeting() -> Meeting {
  var meeting = small_meeting()
  support(edit meeting, canoe, [ash, bo])
  meeting.fund(canoe)
  meeting.begin_next(january(29), 30_001)
  meeting
}

pub fn support(edit meeting: Meeting, id: RequestId, members: [MemberId]) {
  for member in members { meeting.mark(id, member, Position { stance: :supports }) }
}

pub fn object(edit meeting: Meeting, id: RequestId, member: MemberId, reason: Str) {
  meeting.mark(id, member, Position { stance: :objects, reason })
}

pub fn balances(meeting: Meeting) -> List<Int> {
  meeting.ledger.roster.members.map((member, _) => meeting.ledger.left(member))
}
