// What members keep from one meeting to the next.
import json
import ./fixtures {
  ash, balances, bo, cy, february, february_meeting, january, kiln, sauna, support, wish,
}
import ./meeting { Meeting }

test "each member keeps what they had left, and the odd cents join the next surplus" {
  meeting = february_meeting()
  expect meeting.ledger.share() == 100_01 and meeting.ledger.unspent() == 450_02
  expect balances(meeting) == [125_00, 125_01, 200_01]
}

test "savings are spent, and returned, like the rest of what a member has left" {
  var meeting = february_meeting()
  meeting.support_from_rest(sauna)
  meeting.fund(sauna)
  expect [ash, bo, cy].map(member => meeting.ledger.paid_by(member)) == [125_00, 125_01, 149_99]
  meeting.withdraw(sauna)
  expect meeting.ledger == february_meeting().ledger
}

test "a new member has no savings, and takes none of the others'" {
  var meeting = february_meeting()
  meeting.add_member("Di")
  expect balances(meeting) == [99_99, 100_00, 175_00, 75_00]
}

test "shares can be recut until someone's savings and share are just what they've paid" {
  var meeting = february_meeting()
  meeting.revise(kiln, wish("Kiln", 180_00), none)
  support(edit meeting, kiln, [cy])
  meeting.fund(kiln)
  expect meeting.add_member("Di") fails :share_too_small
  expect meeting.set_details("Elm Farm", february(5), 239_97) fails :share_too_small
  meeting.set_details("Elm Farm", february(5), 239_98)
  expect balances(meeting) == [104_99, 105_00, 0]
}

test "a leaver's savings wait for the next meeting, even if they join again" {
  var meeting = february_meeting()
  meeting.remove_member(cy)
  expect balances(meeting) == [175_00, 175_01] and meeting.ledger.waiting() == 100_01

  var rejoined = copy meeting
  rejoined.add_member("Cy")
  expect balances(rejoined) == [125_00, 125_01, 100_01] and rejoined.ledger.waiting() == 100_00

  meeting.begin_next(february(12), 0)
  expect balances(meeting) == [225_00, 225_01] and meeting.ledger.waiting() == 1
}

test "a minority can save up for something large, however much the majority spends" {
  var meeting = Meeting("Elm Farm", january(1), 4800_00, List.filled_by(10, at => "Member {at}"))
  for id in 1..=3 {
    meeting.propose(wish("Feast", 3360_00))
    support(edit meeting, id, [0, 1, 2, 3, 4, 5, 6])
    meeting.fund(id)
    meeting.begin_next(january(id + 1), 4800_00)
  }

  expect balances(meeting) == List.filled(7, 480_00) + List.filled(3, 1920_00)
  meeting.propose(wish("Barn", 5760_00))
  support(edit meeting, 4, [7, 8, 9])
  meeting.fund(4)
  expect balances(meeting) == List.filled(7, 480_00) + List.filled(3, 0)
}

test "a surplus and everything that's carried over can't pass a billion dollars" {
  var meeting = february_meeting()
  expect meeting.begin_next(february(12), 999_999_549_99) fails :surplus_too_large
  expect meeting == february_meeting()
  meeting.begin_next(february(12), 999_999_549_98)
  expect meeting.ledger.unspent() == 1_000_000_000_00

  // A leaver's savings still count.
  meeting.remove_member(cy)
  expect meeting.set_details("Elm Farm", february(12), 999_999_549_99) fails :surplus_too_large
  meeting.set_details("Elm Farm", february(12), 999_999_549_98)
  expect meeting.begin_next(february(19), 1) fails :surplus_too_large
  meeting.begin_next(february(19), 0)
  expect meeting.ledger.unspent() == 1_000_000_000_00
}

test "a saved meeting isn't read if its savings pass the limit, or a newcomer would inherit them" {
  saved = json.encode(february_meeting())
  expect json.try_decode<Meeting>(saved) == february_meeting()
  for forged in ["[2,100000000000]", "[2,-1]", "[3,10000]"] {
    expect json.try_decode<Meeting>(saved.replace("[2,10000]", forged)) is none
  }
}

// The release before savings wrote this, after Di had come and gone and the canoe was bought.
const saved_without_savings: Str = embed "before_savings.json"

test "a meeting that was saved before there were savings has the same figures, and none" {
  var meeting = json.decode<Meeting>(saved_without_savings)
  expect balances(meeting) == [24_99, 25_00, 100_00] and meeting.ledger.unspent() == 150_01
  expect meeting.ledger.carried_over() == 0
  meeting.begin_next(january(29), 300_01)
  expect balances(meeting) == [125_00, 125_01, 200_01]
}
