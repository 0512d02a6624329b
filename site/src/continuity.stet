// Proofs about the book and today's meeting together. None of this is ever run.
import ./balancing { books_balance }
import ./book { Book, spec_follows_from }
import ./ledger {
  Ledger, spec_carried_over, spec_carries_over_from, spec_total_refunded, spec_unspent,
}
import ./past { PastMeeting }
import ./refund { PurchaseId }
import ./roster { reuses_no_id }

// A meeting claims all that's required here of every change but a refund and beginning the next. So
// it goes on following from the book.
pub proof fn still_follows(book: Book, before: Ledger, after: Ledger) {
  require spec_follows_from(before, book.meetings)
  require after.leftover == before.leftover and identical(after.savings, before.savings)
  require identical(after.refunds, before.refunds) and reuses_no_id(after.roster, before.roster)
  claim spec_follows_from(after, book.meetings)
}

// It claims these of beginning the next, which then follows from the book with this one in it.
pub proof fn next_follows(book: Book, closed: Frozen<PastMeeting>, next: Ledger) {
  require spec_follows_from(closed.accounts.ledger, book.meetings)
  require spec_carries_over_from(next, closed.accounts.ledger) and next.refunds.is_empty()
  claim spec_follows_from(next, book.meetings + [closed])
}

// No two meetings refund the same purchase, however far apart. A ledger sees that one doesn't.
pub proof fn refunded_once(book: Book, today: Ledger, id: PurchaseId) {
  require spec_follows_from(today, book.meetings)
  claim every first, past in book.meetings {
    if past.accounts.ledger.has_refunded(id) {
      not today.has_refunded(id) and every later in first + 1..book.meetings.size {
        not book.meetings[later].accounts.ledger.has_refunded(id)
      }
    }
  }
}

// What a meeting added to the commune's money: its surplus and refunds, less its purchases.
spec fn gain(ledger: Ledger) -> Int {
  ledger.surplus
    + spec_total_refunded(ledger.refunds)
    - ledger.purchases.sum(purchase => purchase.request.cost())
}

// What's left to the members or waiting is just what the book began with, and what each meeting
// added.
pub proof fn no_cent_is_lost(book: Book, today: Ledger) {
  require spec_follows_from(today, book.meetings)

  spec first = book.meetings.first()?.accounts.ledger else today
  claim spec_unspent(today)
    == spec_carried_over(first)
      + book.meetings.sum(past => gain(past.accounts.ledger))
      + gain(today)

  books_balance(today)
  if not book.meetings.is_empty() { nothing_lost_up_to(book, book.meetings.size - 1) }
}

proof fn nothing_lost_up_to(book: Book, last: Size) {
  require last < book.meetings.size
  claim spec_unspent(book.meetings[last].accounts.ledger)
    == spec_carried_over(book.meetings[0].accounts.ledger)
      + book.meetings[..last + 1].sum(past => gain(past.accounts.ledger))

  books_balance(book.meetings[last].accounts.ledger)
  if last > 0 { nothing_lost_up_to(book, last - 1) }
}
