import json
import ./fixtures {
  ash, balances, bo, canoe_meeting, close, cy, february, in_february, january, small_meeting,
}
import ./meeting { Meeting }
import ./minutes { write_minutes }
import ./moves { likely_moves, play }

test "a closed meeting keeps its figures and its minutes, whatever is renamed later" {
  var (book, meeting) = in_february()
  meeting.rename_member(ash, "Ashley")
  meeting.set_details("Oak Farm", february(5), 300_01)
  close(edit book, edit meeting, january(1), 0)

  first = book.meetings[0]
  expect first.minutes == write_minutes(canoe_meeting(), date => "{date}")
  expect first.accounts.ledger.surplus == 300_02 and first.accounts.ledger.total_spent() == 150_01
  expect book.meetings.map(past => past.accounts.date) == [january(8), february(5)]
  expect json.try_decode<Book>(json.encode(book)) == book
}

test "a meeting follows from the book however its surplus and members change" {
  var (book, meeting) = in_february()
  meeting.remove_member(bo)
  meeting.add_member("Bo")
  meeting.set_details("Elm Farm", february(5), 5_00)
  expect book.is_followed_by(meeting.ledger) and Book().is_followed_by(meeting.ledger)
}

test "a meeting doesn't follow if what it carried over isn't what the last one left" {
  (book, meeting) = in_february()
  for (honest, forged) in [
    ("[0,2499],[1,2500],[2,10000]", "[0,3499],[1,2500],[2,9000]"),
    ("[2,10000]", "[2,10001]"),
    (",[2,10000]", ""),
    (`"leftover":2`, `"leftover":5`),
  ] {
    edited = json.decode<Meeting>(json.encode(meeting).replace(honest, forged))
    expect not book.is_followed_by(edited.ledger)
  }

  var longer = copy book
  expect longer.add(book.meetings[0]) fails :does_not_follow
}

test "a meeting doesn't follow if a leaver is back as though they'd never left" {
  var book = Book(), meeting = small_meeting()
  meeting.remove_member(cy)
  close(edit book, edit meeting, february(5), 0)
  edited = json.encode(meeting).replace(`[1,"Bo"]]`, `[1,"Bo"],[2,"Cy"]]`)
  expect not book.is_followed_by(json.decode<Meeting>(edited).ledger)
}

test "over any run of meetings, no cent is lost or counted twice, and the book is only added to" (
  seed: u32,
) {
  var book = Book(), meeting = small_meeting()
  for move in likely_moves(seed, 180, :with_refunds) {
    (earlier, today) = (copy book, copy meeting)
    play(edit book, edit meeting, move) catch _ {
      expect book == earlier and meeting == today
      continue
    }

    expect book.meetings.starts_with(earlier.meetings)
    ledgers = book.meetings.map(past => past.accounts.ledger) + [meeting.ledger]
    refunded = Set.of(ledgers.flat_map(ledger => ledger.refunds.map(refund => refund.id())))
    var kept = 0
    for place, ledger in ledgers {
      for purchase in ledger.purchases {
        if not refunded.has((place, purchase.request.id)) { kept += purchase.request.cost() }
      }
    }

    expect balances(meeting).sum() + meeting.ledger.waiting() + kept
      == ledgers.sum(ledger => ledger.surplus)
  }

  expect json.try_decode<Book>(json.encode(book)) == book
}

test "those runs withdraw earlier purchases, with leavers among the payers, and try it twice" {
  var refunds = 0, with_leavers = 0, repeats = 0
  for seed in 0..20 {
    var book = Book(), meeting = small_meeting()
    for move in likely_moves(seed, 180, :with_refunds) {
      waiting = meeting.ledger.waiting()
      play(edit book, edit meeting, move) catch refusal {
        if refusal is :already_withdrawn { repeats += 1 }
        continue
      }

      if move is not :withdraw_earlier(..) { continue }
      refunds += 1
      if meeting.ledger.waiting() > waiting { with_leavers += 1 }
    }
  }

  expect refunds >= 20 and with_leavers >= 5 and repeats >= 5
}

test "a saved book isn't read if one of its meetings is missing, repeated or out of order" {
  var (book, meeting) = in_february()
  for day in 6..8 { close(edit book, edit meeting, february(day), 7_00) }
  for order in [[0, 1, 2][..], [0, 2], [0, 1, 1], [1, 0, 2]] {
    saved = json.encode(order.map(at => book.meetings[at]))
    expect (json.try_decode<Book>(saved) is not none) == (order == [0, 1, 2])
  }
}
