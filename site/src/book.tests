import ./fixtures {
  ash, balances, bo, canoe_meeting, close, cy, february, in_february, january, small_meeting,
}
import ./meeting { Meeting }
import ./minutes { write_minutes }

test "a closed meeting keeps its figures and its minutes, whatever is renamed later" {
  var (book, meeting) = in_february()
  meeting.rename_member(ash, "Ashley")
  meeting.set_details("Oak Farm", february(5), 300_01)
  close(edit book, edit meeting, january(1), 0)

  first = book.meetings[0]
  expect first.minutes == write_minutes(canoe_meeting(), date => "{date}")
  expect first.accounts.ledger.surplus == 300_02 and first.accounts.ledger.total_spent() == 150_01
  expect book.meetings.map(past => past.accounts.date) == [january(8), february(5)]
  expect json.try_decode<Book>(json.encode(book)) == book
}

test "a meeting follows from the book however its surplus and members change" {
  var (book, meeting) = in_february()
  meeting.remove_member(bo)
  meeting.add_member("Bo")
  meeting.set_details("Elm Farm", february(5), 5_00)
  expect book.leads_to(meeting.ledger) and Book().leads_to(meeting.ledger)
}

test "a meeting doesn't follow if what it carried over isn't what the last one left" {
  (book, meeting) = in_february()
  for (honest, forged) in [
    ("[0,2499],[1,2500],[2,10000]", "[0,3499],[1,2500],[2,9000]"),
    ("[2,10000]", "[2,10001]"),
    (",[2,10000]", ""),
    (`"leftover":2`, `"leftover":5`),
  ] {
    edited = json.decode<Meeting>(json.encode(meeting).replace(honest, forged))
    expect not book.leads_to(edited.ledger)
  }

  var longer = copy book
  expect longer.add(book.meetings[0]) fails :does_not_follow
}

test "a meeting doesn't follow if a leaver is back as though they'd never left" {
  var book = Book(), meeting = small_meeting()
  meeting.remove_member(cy)
  close(edit book, edit meeting, february(5), 0)
  edited = json.encode(meeting).replace(`[1,"Bo"]]`, `[1,"Bo"],[2,"Cy"]]`)
  expect not book.leads_to(json.decode<Meeting>(edited).ledger)
}
