// The made-up meeting that a first visit opens on, partway through.
import time { Date }
import ./meeting { Meeting }
import ./request { Position, RequestId, Version, Wish }

pub const example_commune = "Persimmon Hollow"

const names: List<Text> = [
  "Ash", "Birdie", "Cal", "Delia", "Ezra", "Fern", "Gus", "Hana", "Imani", "Juniper",
]

const wishes: List<Wish> = [
  Wish { full: Version { title: "Pottery wheel", cost: 1140_00 }, proposer: "Hana" },
  Wish { full: Version { title: "Cider press", cost: 630_00 }, proposer: "Ezra" },
  Wish { full: Version { title: "Projector for the dining hall", cost: 540_00 }, proposer: "Cal" },
  Wish {
    full: Version { title: "Two canoes for the South Anna", cost: 1100_00 },
    fallback: Version { title: "One used canoe", cost: 450_00 },
    proposer: "Juniper",
    note: "With paddles and life jackets. They'd hang in the tobacco barn.",
  },
  Wish {
    full: Version { title: "Wood-fired sauna", cost: 3200_00 },
    fallback: Version { title: "Sauna stove, and we build the rest", cost: 780_00 },
    proposer: "Gus",
    note: "A cedar kit that seats six, down by the pond.",
  },
  Wish { full: Version { title: "Tune the piano", cost: 185_00 }, proposer: "Delia" },
  Wish { full: Version { title: "Two more beehives", cost: 519_50 }, proposer: "Imani" },
]

pub fn example_meeting(date: Date) -> Meeting {
  play_out(date) catch _ { panic("the example keeps to the rules") }
}

fn play_out(date: Date) -> Meeting {
  var meeting = Meeting(example_commune, date, 4800_00, names)
  for wish in wishes { meeting.propose(wish) }
  (wheel, press, projector, canoes) = (1, 2, 3, 4)
  support = Position { stance: :supports }

  mark(edit meeting, wheel, ["Birdie", "Fern", "Hana"], support)
  meeting.fund(wheel)

  mark(edit meeting, press, ["Ash", "Birdie", "Cal", "Delia", "Ezra", "Gus", "Imani"], support)
  mark(edit meeting, press, ["Juniper"], Position { stance: :stands_aside })
  meeting.fund(press)

  mark(edit meeting, projector, ["Ash", "Cal", "Ezra"], support)
  mark(edit meeting, projector, ["Gus"], Position {
    stance: :objects,
    reason: "Dinner is the one hour when we all talk to each other.",
  })

  meeting.put_off(projector)

  mark(edit meeting, canoes, ["Ash", "Cal", "Fern", "Imani", "Juniper"], support)
  mark(edit meeting, canoes, ["Delia"], Position {
    stance: :stands_aside,
    reason: "The river is too low for most of the summer.",
  })

  meeting
}

fn mark(edit meeting: Meeting, id: RequestId, who: [Str], position: Position) {
  for member, name in names {
    if who.has(name) { meeting.mark(id, member, position) }
  }
}

test "the example opens on a request that one supporter can't pay a full part of" {
  meeting = example_meeting(Date.of(2027, 1, 8) else panic("that's a date"))
  request = meeting.on_the_floor() else panic("the queue is empty")
  expect meeting.ledger.verdict(request) is :ready(purchase)
    and purchase.payments.values().map(payment => payment.amount)
      == [250_00, 250_00, 100_00, 250_00, 250_00]
}
