import json
import ./book { Book }
import ./fixtures {
  ash, balances, canoe, canoe_meeting, close, cy, february, first_canoe, january, kiln, minuted,
  sauna, small_meeting, wish,
}
import ./meeting { Meeting }
import ./statement { statement_of }

fn payments(meeting: Meeting) -> List<List<Int>> {
  meeting.ledger.purchases.map(purchase => purchase.payments.map((_, payment) => payment.amount))
}

fn corrected_meeting() -> Meeting {
  var meeting = canoe_meeting()
  meeting.correct(canoe, 140_00)
  meeting
}

fn buy_kiln(edit meeting: Meeting, cost: Price) {
  meeting.revise(kiln, wish("Kiln", cost), none)
  meeting.support_from_rest(kiln)
  meeting.fund(kiln)
}

test "a correction moves each balance by the difference, and the minutes keep the funding" {
  meeting = corrected_meeting()
  expect payments(meeting) == [[70_00, 70_00]] and balances(meeting) == [30_00, 30_00, 100_00]
  expect meeting.ledger.unspent() == 160_02
  expect minuted(meeting) == [
    "Funded: Canoe, $150.01",
    "Supported by Ash and Bo.",
    "Cy stands aside.",
    "Paid: Ash $75.01 and Bo $75.",
    "Corrected: Canoe, from $150.01 to $140",
    "Now paid: Ash $70 and Bo $70.",
  ]
  expect minuted(meeting, heading: "Funded requests") == ["Canoe, $140"]
}

test "a correction changes no other purchase, and goes by what the supporters had then" {
  var meeting = canoe_meeting()
  buy_kiln(edit meeting, 120_00)
  meeting.correct(canoe, 140_00)
  expect payments(meeting) == [[70_00, 70_00], [24_99, 25_00, 70_01]]
  meeting.correct(kiln, 90_00)
  expect payments(meeting) == [[70_00, 70_00], [24_99, 25_00, 40_01]]
  expect balances(meeting) == [5_01, 5_00, 59_99]
  meeting.correct(kiln, 60_01)
  expect payments(meeting) == [[70_00, 70_00], [20_00, 20_00, 20_01]]
}

test "a slip can be put right, and the minutes give both corrections" {
  var meeting = canoe_meeting()
  meeting.correct(canoe, 14_00)
  meeting.correct(canoe, 140_00)
  expect meeting.ledger == corrected_meeting().ledger
  expect minuted(meeting)[4..] == [
    "Corrected: Canoe, from $150.01 to $14",
    "Now paid: Ash $7 and Bo $7.",
    "Corrected: Canoe, from $14 to $140",
    "Now paid: Ash $70 and Bo $70.",
  ]
}

test "the price that it already has changes nothing, and a higher one than was funded is refused" {
  before = each(canoe_meeting(), corrected_meeting())
  var meeting = copy before
  meeting.correct(canoe, before.ledger.purchases[0].request.cost())
  expect meeting.correct(canoe, 150_02) fails :above_funded
  expect meeting.correct(kiln, 80_00) fails :gone
  expect meeting == before
}

test "a price can't go back up by more than a supporter now has" {
  var meeting = canoe_meeting()
  meeting.correct(canoe, 14_00)
  if each(true, false) {
    buy_kiln(edit meeting, 120_00)
  } else {
    meeting.set_details("Elm Farm", january(8), 180_00)
  }

  expect meeting.correct(canoe, 120_01) fails :payer_falls_short
  meeting.correct(canoe, 120_00)
  expect balances(meeting) == [0, 0, 60_00]
}

test "a supporter who paid nothing, and has been removed, can't be made to pay" {
  var meeting = small_meeting()
  meeting.support_from_rest(canoe)
  meeting.fund(canoe)
  meeting.correct(canoe, 1)
  meeting.remove_member(cy)
  expect meeting.correct(canoe, 3) fails :payer_has_left
  meeting.correct(canoe, 2)
  expect payments(meeting) == [[1, 1, 0]]
}

test "withdrawing a corrected purchase returns what each has in it" {
  var meeting = corrected_meeting()
  meeting.withdraw(canoe)
  expect balances(meeting) == [100_00, 100_00, 100_00]
  expect minuted(meeting)[6..] == ["Withdrawn: Canoe, $140", "Returned: Ash $70 and Bo $70."]
  expect meeting.at_stage(:set_aside).map(request => request.wish) == [wish("Canoe", 140_00)]
}

test "now or later, it's set aside without a version that's no longer cheaper" {
  var book = Book(), meeting = small_meeting()
  meeting.set_details("Elm Farm", january(8), 600_00)
  meeting.support_from_rest(sauna)
  meeting.fund(sauna)
  meeting.correct(sauna, 120_00)
  if each(true, false) {
    meeting.withdraw(sauna)
  } else {
    close(edit book, edit meeting, february(5), 0)
    book.withdraw(edit meeting, (0, sauna))
  }

  expect meeting.at_stage(:set_aside).map(request => request.wish) == [wish("Sauna", 120_00)]
}

test "the next meeting, the book and statements have the corrected figures" {
  var book = Book(), meeting = corrected_meeting()
  close(edit book, edit meeting, february(5), 300_01)
  expect balances(meeting) == [130_01, 130_01, 200_01]
  expect book.meetings[0].accounts.ledger.total_spent() == 140_00
  period = statement_of(ash, book, meeting)[0]
  expect period.lines.map(line => line.amount) == [100_00, -70_00] and period.left == 30_00
  expect meeting.correct(canoe, 130_00) fails :gone
  book.withdraw(edit meeting, first_canoe)
  expect balances(meeting) == [200_01, 200_01, 200_01]
}

test "a saved meeting isn't read if a correction has raised the price that was agreed" {
  saved = json.encode(corrected_meeting())
  expect json.try_decode<Meeting>(saved) == corrected_meeting()
  agreed = `"funded_as":{"id":1,"wish":{"full":{"title":"Canoe","cost":`
  expect json.try_decode<Meeting>(saved.replace(agreed + "15001", agreed + "19000")) is none
}
