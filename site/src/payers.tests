import ./fixtures { barn, barn_meeting }

// So many members fund a barn at $10 each, and the first few of them then leave.
fn refund_lines(members: Size, leavers: Int, is_question: Bool) -> List<Text> {
  ledger = barn_meeting(members).ledger
  (staying, gone) = Payers.of(ledger.purchases[0], ledger.roster).parted_by(it => it >= leavers)
  if is_question {
    return describe_refund("Back", staying.briefly(), gone.briefly())
  }

  describe_refund("Back", staying, gone)
}

test "members and leavers are each named or counted by their own number" {
  expect refund_lines(9, 2, true) == [
    "Back: 7 members, $10 each.",
    "Member 0 ($10) and Member 1 ($10) have since been removed, so their $20 waits for the next surplus.",
  ]
  expect refund_lines(9, 7, true) == [
    "Back: Member 7 $10 and Member 8 $10.",
    "7 payers have since been removed, so their $70 waits for the next surplus.",
  ]
  expect refund_lines(1, 1, true)
    == ["Member 0 has since been removed, so their $10 waits for the next surplus."]
}

test "payers are all named, however many, unless they're spoken of briefly" {
  lines = refund_lines(14, 7, false)
  expect lines[0].ends_with("Member 12 $10 and Member 13 $10.")
  expect lines[1].contains("Member 5 ($10) and Member 6 ($10) have since been removed")
}

test "a supporter who paid nothing isn't a payer" {
  var meeting = barn_meeting(7)
  meeting.correct(barn, 2)
  payers = Payers.of(meeting.ledger.purchases[0], meeting.ledger.roster).briefly()
  expect payers.amounts() == "Member 0 $0.01 and Member 1 $0.01"
}
