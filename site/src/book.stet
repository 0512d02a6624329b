// The book of past meetings, and what it means for a meeting to follow from those before it.
import json { Json }
import time { Date }
import ./ledger { Ledger }
import ./meeting { Meeting }
import ./past { PastMeeting }
import ./refund { PurchaseId, Refund }
import ./refusal { Refusal }

// The meetings are in the order that they closed. Copies of the book share them.
pub type Book { pub readonly meetings: List<Frozen<PastMeeting>> = [] }
  // allow(slow-guard): a book has at most a few hundred meetings.
  claim every at in 0..@meetings.size { follows(@meetings[at].accounts.ledger, @meetings[..at]) }
  // A closed meeting, with its minutes, never changes and is never dropped.
  claim every pub method {
    @meetings.size >= old @meetings.size
      and identical(@meetings[..old @meetings.size], old @meetings)
  }

pub Book is Json

pub fn Book.new() -> Book { Book {} }

pub fn Book.add(edit self, closed: Frozen<PastMeeting>) {
  claim succeeds == follows(closed.accounts.ledger, old @meetings)
  claim if succeeds { identical(@meetings, old @meetings + [closed]) }

  if not @leads_to(closed.accounts.ledger) { fail Refusal.does_not_follow }
  @meetings.push(closed)
}

pub fn Book.leads_to(self, ledger: Ledger) -> Bool {
  claim result == follows(ledger, @meetings)

  follows(ledger, @meetings)
}

// Withdraws one of the book's purchases, in today's meeting.
pub fn Book.withdraw(self, edit meeting: Meeting, id: PurchaseId) {
  if not @leads_to(meeting.ledger) { fail Refusal.does_not_follow }
  refund = refund_for(id, @meetings) else fail Refusal.gone
  if is_refunded(id, @meetings) { fail Refusal.already_withdrawn }
  meeting.refund(refund)
}

pub fn Book.refund_for(self, id: PurchaseId) -> Refund? { refund_for(id, @meetings) }

// The date of the meeting that withdrew each of the book's purchases, if any has, up to today's.
pub fn Book.withdrawals(self, today: Meeting) -> Map<PurchaseId, Date> {
  var dates = Map.of(today.ledger.refunds, refund => (refund.id(), today.date))
  for past in @meetings {
    for refund in past.accounts.ledger.refunds { dates[refund.id()] = past.accounts.date }
  }

  dates
}

// What withdrawing a purchase would return, or none if the book has no such purchase.
fn refund_for(id: PurchaseId, meetings: [Frozen<PastMeeting>]) -> Refund? {
  accounts = (try meetings.get(id.0)).accounts
  purchase = try accounts.ledger.purchases.first_where(purchase => purchase.request.id == id.1)
  Refund { meeting: id.0, funded_on: accounts.date, purchase }
}

fn is_refunded(id: PurchaseId, meetings: [Frozen<PastMeeting>]) -> Bool {
  meetings.any(past => past.accounts.ledger.has_refunded(id))
}

// The first meeting's savings are taken on trust, since it may be older than the book.
pub fn follows(ledger: Ledger, earlier: [Frozen<PastMeeting>]) -> Bool {
  (earlier.is_empty() or carries_on(ledger, earlier[earlier.size - 1].accounts.ledger))
    and earlier.all(past => past.accounts.ledger.roster.next_id <= ledger.roster.next_id)
    and ledger.refunds.all(
      refund => refund_for(refund.id(), earlier) == refund and not is_refunded(refund.id(), earlier)
    )
}

// Each member brought just what they had left, nobody else brought anything, and no leaver is back
// under their old id.
pub fn carries_on(ledger: Ledger, last: Ledger) -> Bool {
  ledger.leftover == last.waiting()
    and ledger.carried_over() == last.unspent()
    and last.roster.members.all((member, _) => ledger.savings.get(member) == last.left(member))
    and ledger.savings.all((member, _) => last.roster.members.has(member))
    and ledger.roster.members.all(
      (member, _) => last.roster.members.has(member) or member >= last.roster.next_id
    )
}
