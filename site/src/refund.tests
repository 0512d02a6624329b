// Withdrawing an earlier meeting's purchase.
import ./book { Book }
import ./fixtures {
  ash, balances, bo, close, cy, february, first_canoe, in_february, kiln, minuted, sauna,
  small_meeting, support, wish,
}
import ./meeting { Meeting }
import ./minutes { write_minutes }
import ./request { Version }

fn after_refund() -> (Book, Meeting) {
  var (book, meeting) = in_february()
  book.withdraw(edit meeting, first_canoe)
  (book, meeting)
}

test "each payer gets back what they put in, once, and the request is set aside" {
  var (book, meeting) = after_refund()
  expect balances(meeting) == [200_01, 200_01, 200_01] and meeting.ledger.unspent() == 600_03
  expect meeting.at_stage(:set_aside) is [request]
    and request.title() == "Canoe"
    and request.positions.is_empty()
  expect book.withdraw(edit meeting, first_canoe) fails :already_withdrawn
  expect book.withdraw(edit meeting, (0, kiln)) fails :gone

  for day in 6..9 {
    close(edit book, edit meeting, february(day), 0)
    expect book.withdraw(edit meeting, first_canoe) fails :already_withdrawn
  }

  expect balances(meeting) == [200_01, 200_01, 200_01]
}

test "the minutes give a refund apart from savings, with the meeting that funded it" {
  meeting = after_refund().1
  minutes = write_minutes(meeting, date => "{date}")
  expect minuted(meeting) == [
    "Withdrawn: Canoe, $150.01",
    "It was funded at the meeting of 2027-01-08.",
    "Returned: Ash $75.01 and Bo $75.",
  ]
  expect minutes.opening.ends_with(
    "Of $600.03, counting all that was carried over and $150.01 of refunds, $0 is spent and $600.03 is left."
  )
  expect minutes.as_text()
    .contains("- Ash: $200.01\n  Savings $24.99, refunds $75.01, share $100.01, paid $0.\n")
}

test "it's set aside as the version that was bought" {
  var book = Book(), meeting = small_meeting()
  meeting.choose(sauna, Version { title: "Steam tent", cost: 120_00 })
  meeting.support_from_rest(sauna)
  meeting.fund(sauna)
  close(edit book, edit meeting, february(5), 0)
  book.withdraw(edit meeting, (0, sauna))
  expect meeting.at_stage(:set_aside).map(it => (it.title(), Int(it.cost())))
    == [("Steam tent", 120_00)]
}

test "a leaver's part waits for the next surplus, and doesn't go to a newcomer of the same name" {
  var (book, meeting) = in_february()
  meeting.remove_member(bo)
  meeting.add_member("Bo")
  book.withdraw(edit meeting, first_canoe)
  expect balances(meeting) == [200_01, 200_01, 100_01] and meeting.ledger.waiting() == 100_00
  expect minuted(meeting) == [
    "Removed: Bo",
    "Their savings of $25 can't be spent in this meeting, and will be added to the next surplus.",
    "Withdrawn: Canoe, $150.01",
    "It was funded at the meeting of 2027-01-08.",
    "Returned: Ash $75.01.",
    "Bo has since been removed, so their $75 waits for the next surplus.",
  ]

  close(edit book, edit meeting, february(26), 0)
  expect balances(meeting) == [233_34, 233_34, 133_34] and meeting.ledger.waiting() == 1
  expect book.meetings[1].minutes.as_text().contains("1. Removed: Bo\n")
}

test "a refund counts as savings do when the surplus or the members change" {
  var meeting = after_refund().1
  meeting.revise(kiln, wish("Kiln", 190_00), none)
  support(edit meeting, kiln, [ash])
  meeting.fund(kiln)
  expect meeting.add_member("Di") fails :share_too_small
  expect meeting.set_details("Elm Farm", february(5), 269_97) fails :share_too_small
  meeting.set_details("Elm Farm", february(5), 269_98)
  expect balances(meeting) == [0, 190_00, 190_00]
}

test "a member who's removed after a refund leaves it waiting, with their savings" {
  var meeting = after_refund().1
  meeting.remove_member(bo)
  expect balances(meeting) == [250_01, 250_01] and meeting.ledger.waiting() == 100_01
  expect minuted(meeting)[2..5] == [
    "Returned: Ash $75.01 and Bo $75.",
    "Removed: Bo",
    "Their savings of $25 and refund of $75 can't be spent in this meeting, and will be added to the next surplus.",
  ]
  expect write_minutes(meeting, _ => "").opening
    .ends_with("Bo's savings of $25, Bo's refund of $75 and the odd $0.01, or $100.01 in all.")
}

test "no other purchase is split again, and funding it again makes a new purchase" {
  var (book, meeting) = in_february()
  meeting.revise(kiln, wish("Kiln", 400_00), none)
  meeting.support_from_rest(kiln)
  meeting.fund(kiln)
  close(edit book, edit meeting, february(12), 300_00)
  book.withdraw(edit meeting, first_canoe)
  expect balances(meeting) == [175_01, 175_00, 150_02]
  expect [ash, bo, cy].map(it => book.meetings[1].accounts.ledger.paid_by(it))
    == [125_00, 125_01, 149_99]

  again = meeting.at_stage(:set_aside)[0].id
  support(edit meeting, again, [cy])
  meeting.fund(again)
  close(edit book, edit meeting, february(19), 0)
  book.withdraw(edit meeting, (2, again))
  expect balances(meeting) == [175_01, 175_00, 150_02]
  expect [ash, bo, cy].map(it => meeting.ledger.refunds_of(it)) == [0, 0, 150_01]
}

test "refunds count toward the billion dollars" {
  var (book, meeting) = in_february()
  meeting.set_details("Elm Farm", february(5), 999_999_699_99)
  before = copy meeting
  expect book.withdraw(edit meeting, first_canoe) fails :refund_too_large
  expect meeting == before
  meeting.set_details("Elm Farm", february(5), 999_999_699_98)
  book.withdraw(edit meeting, first_canoe)
  expect meeting.ledger.unspent() == 1_000_000_000_00
  expect meeting.set_details("Elm Farm", february(5), 999_999_699_99) fails :surplus_too_large
}

test "a refund doesn't follow unless it's just what was paid, and hasn't been made before" {
  var (book, meeting) = after_refund()
  refund = copy meeting.ledger.refunds[0]
  expect book.is_followed_by(meeting.ledger) and not Book().is_followed_by(meeting.ledger)
  for (honest, forged) in [
    (`7501}],[1,{"had":10000,"amount":7500`, `7500}],[1,{"had":10000,"amount":7501`),

    (`"meeting":0`, `"meeting":1`),
    (`"id":1`, `"id":9`),
    ("2027-01-08", "2027-01-09"),
  ] {
    expect not book.is_followed_by(
      json.decode<Meeting>(json.encode(meeting).replace(honest, forged)).ledger
    )
  }

  // The minutes and the money have to agree, too.
  entry = `{"refunded":` + json.encode(refund) + "}"
  expect json.try_decode<Meeting>(json.encode(meeting).replace(entry, "")) is none

  close(edit book, edit meeting, february(26), 0)
  meeting.refund(refund, "")
  expect not book.is_followed_by(meeting.ledger)
}
