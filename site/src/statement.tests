import ./fixtures {
  ash, bo, close, cy, february, february_meeting, first_canoe, in_february, january, kiln,
  small_meeting, support,
}
import ./moves { likely_moves, play }

// Each meeting's figures: what was brought, each line's amount, and what was left.
fn figures(member: MemberId, book: Book, meeting: Meeting) -> List<List<Int>> {
  statement_of(member, book, meeting)
    .map(period => [period.brought] + period.lines.map(line => line.amount) + [period.left])
}

test "a statement gives what was brought, the share, each payment and refund, and what was left" {
  var (book, meeting) = in_february()
  book.withdraw(edit meeting, first_canoe)
  meeting.rename_member(ash, "Ashley")
  expect figures(ash, book, meeting) == [[0, 100_00, -75_01, 24_99], [24_99, 100_01, 75_01, 200_01]]
  expect figures(cy, book, meeting) == [[0, 100_00, 100_00], [100_00, 100_01, 200_01]]
  expect statement_of(ash, book, meeting).map(period => (period.date, period.lines[1].title))
    == [(january(8), "Canoe"), (february(5), "Canoe")]
}

test "a leaver's statement ends at nothing, and someone who's added again has a second" {
  var (book, meeting) = in_february()
  meeting.remove_member(bo)
  meeting.add_member("Bo")
  book.withdraw(edit meeting, first_canoe)
  close(edit book, edit meeting, february(26), 0)
  expect figures(bo, book, meeting)
    == [[0, 100_00, -75_00, 25_00], [25_00, 75_00, -25_00, -75_00, 0]]
  expect figures(3, book, meeting) == [[0, 100_01, 100_01], [100_01, 33_33, 133_34]]
}

test "a refund that comes long after someone left is in their statement, and goes to the commune" {
  var (book, meeting) = in_february()
  meeting.remove_member(bo)
  for day in 6..8 { close(edit book, edit meeting, february(day), 0) }
  book.withdraw(edit meeting, first_canoe)
  expect figures(bo, book, meeting)[1..] == [[25_00, -25_00, 0], [0, 75_00, -75_00, 0]]
  expect statement_of(bo, book, meeting).map(period => period.standing)
    == [:member, :removed, :former]
}

test "a purchase that one meeting funds and withdraws is both a payment and a refund" {
  var meeting = small_meeting()
  support(edit meeting, kiln, [ash, bo])
  meeting.fund(kiln)
  meeting.withdraw(kiln)
  meeting.remove_member(bo)
  expect figures(ash, Book(), meeting) == [[0, 150_01, -45_00, 45_00, 150_01]]
  expect figures(bo, Book(), meeting) == [[0, -45_00, 45_00, 0]]
}

test "with no book, a statement begins from the member's savings" {
  expect figures(ash, Book(), february_meeting()) == [[24_99, 100_01, 125_00]]
}

test "everyone's statement has each of their meetings, and adds up to what they have" (seed: u32) {
  var book = Book(), meeting = small_meeting()
  var meetings_of = Map.of([ash, bo, cy], member => (member, 1))
  for move in likely_moves(seed, 180, :with_refunds) {
    play(edit book, edit meeting, move) catch _ { continue }
    for member, _ in meeting.ledger.roster.members {
      meetings_of.get_or_insert(member, 1) += if move is :begin_next(_) { 1 } else { 0 }
    }
  }

  for member, count in meetings_of {
    periods = statement_of(member, book, meeting)
    expect periods.count(period => period.standing != :former) == count
    var running = 0
    for period in periods {
      expect period.brought == running
      running += period.lines.sum(line => line.amount)
      expect period.left == running
    }

    is_member = meeting.ledger.roster.members.has(member)
    expect running == if is_member { meeting.ledger.left(member) } else { 0 }
  }
}
