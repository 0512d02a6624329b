// The book of past meetings, and what it means for a meeting to follow from those before it.
import time { Date }
import ./ledger {
  Ledger, spec_carries_over_from, spec_left, spec_paid_by_leavers, spec_total, spec_waiting,
}
import ./meeting { Meeting }
import ./money { max_cents }
import ./past { PastMeeting }
import ./refund { PurchaseId, Refund }
import ./refusal { Refusal }
import ./split { MemberId }

// The meetings are in the order that they closed. Copies of the book share them.
pub type Book { pub readonly meetings: List<Frozen<PastMeeting>> = [] }
  claim every at in 0..@meetings.size {
    spec_follows_from(@meetings[at].accounts.ledger, @meetings[..at])
  }
  // A closed meeting, with its minutes, never changes and is never dropped.
  claim every pub method {
    @meetings.size >= old @meetings.size
      and identical(@meetings[..old @meetings.size], old @meetings)
  }

// It's saved as a list of its meetings, and read by adding them in turn.
pub Book is StandIn {
  fn stand_in(self) -> List<Frozen<PastMeeting>> { @meetings }

  fn from_stand_in(take meetings: List<Frozen<PastMeeting>>) -> Book? {
    var book = Book()
    for closed in meetings {
      book.add(closed) catch _ { return none }
    }

    book
  }
}

pub fn Book.new() -> Book { Book {} }

pub fn Book.add(edit self, closed: Frozen<PastMeeting>) {
  claim succeeds == spec_follows_from(closed.accounts.ledger, old @meetings)
  claim if succeeds { identical(@meetings, old @meetings + [closed]) }

  if not @is_followed_by(closed.accounts.ledger) { fail Refusal.does_not_follow }
  @meetings.push(closed)
}

pub fn Book.is_followed_by(self, ledger: Ledger) -> Bool {
  claim result == spec_follows_from(ledger, @meetings)

  (@meetings.is_empty() or ledger.carries_over_from(@meetings[@meetings.size - 1].accounts.ledger))
    and @meetings.all(past => past.accounts.ledger.roster.next_id <= ledger.roster.next_id)
    and ledger.refunds.all(refund => is_owed(refund, @meetings))
}

// Withdraws one of the book's purchases, in today's meeting.
pub fn Book.withdraw(self, edit meeting: Meeting, id: PurchaseId) {
  spec found = refund_for(id, @meetings)
  claim succeeds
    == (spec_follows_from(old meeting.ledger, @meetings)
      and found is some(refund)
      and not is_refunded(id, @meetings)
      and not old meeting.ledger.has_refunded(id)
      and spec_total(old meeting.ledger) + refund.purchase.request.cost() <= max_cents)
  claim if fails {
    identical(meeting, old meeting)
  } else {
    spec_follows_from(meeting.ledger, @meetings)
  }

  claim if succeeds and found is some(refund) {
    meeting.ledger.has_refunded(id)
      and identical(meeting.events, old meeting.events + [:refunded(refund)])
      and identical(meeting.ledger.purchases, old meeting.ledger.purchases)
  }

  // Each payer gets back exactly what they put in, a leaver's part waits, and that's all of it.
  claim if succeeds and found is some(refund) {
    every member: MemberId {
      spec_left(meeting.ledger, member)
        == spec_left(old meeting.ledger, member) + refund.purchase.paid_by(member)
    }
  }

  claim if succeeds and found is some(refund) {
    spec_waiting(meeting.ledger)
        == spec_waiting(old meeting.ledger)
          + spec_paid_by_leavers(refund.purchase, meeting.ledger.roster.members)
      and spec_total(meeting.ledger)
        == spec_total(old meeting.ledger) + refund.purchase.request.cost()
  }

  if not @is_followed_by(meeting.ledger) { fail Refusal.does_not_follow }
  refund = refund_for(id, @meetings) else fail Refusal.gone
  if is_refunded(id, @meetings) { fail Refusal.already_withdrawn }
  meeting.refund(refund, @proposer_today(refund, meeting))
}

// If a member had asked for it when its meeting closed, it's whatever they're called now.
fn Book.proposer_today(self, refund: Refund, today: Meeting) -> Text {
  proposer = refund.purchase.request.wish.proposer
  for member, name in @meetings[refund.meeting].accounts.ledger.roster.members {
    if name == proposer { return today.name_of(member) }
  }

  proposer
}

pub fn Book.refund_for(self, id: PurchaseId) -> Refund? { refund_for(id, @meetings) }

// The date of the meeting that withdrew each of the book's purchases, if any has, up to today's.
pub fn Book.withdrawals(self, today: Meeting) -> Map<PurchaseId, Date> {
  var dates = Map.of(today.ledger.refunds, refund => (refund.id(), today.date))
  for past in @meetings {
    for refund in past.accounts.ledger.refunds { dates[refund.id()] = past.accounts.date }
  }

  dates
}

// What withdrawing a purchase would return, or none if the book has no such purchase.
fn refund_for(id: PurchaseId, meetings: [Frozen<PastMeeting>]) -> Refund? {
  claim (result is not none)
    == (id.0 < meetings.size
      and meetings[id.0].accounts.ledger.purchases.any(it => it.request.id == id.1))
  claim if result is some(refund) {
    refund.id() == id
      and refund.funded_on == meetings[id.0].accounts.date
      and meetings[id.0].accounts.ledger.purchases.any(it => identical(it, refund.purchase))
  }

  accounts = (try meetings.get(id.0)).accounts
  purchase = try accounts.ledger.purchases.first_where(purchase => purchase.request.id == id.1)
  Refund { meeting: id.0, funded_on: accounts.date, purchase }
}

fn is_refunded(id: PurchaseId, meetings: [Frozen<PastMeeting>]) -> Bool {
  meetings.any(past => past.accounts.ledger.has_refunded(id))
}

// It's just what one of these meetings paid for a purchase, and none of them has refunded that.
fn is_owed(refund: Refund, meetings: [Frozen<PastMeeting>]) -> Bool {
  refund_for(refund.id(), meetings) == refund and not is_refunded(refund.id(), meetings)
}

// The rule that `Book.is_followed_by` is proved to keep. The first meeting's savings are taken on
// trust, since it may be older than the book.
pub spec fn spec_follows_from(ledger: Ledger, earlier: [Frozen<PastMeeting>]) -> Bool {
  (earlier.is_empty() or spec_carries_over_from(ledger, earlier[earlier.size - 1].accounts.ledger))
    and every past in earlier { past.accounts.ledger.roster.next_id <= ledger.roster.next_id }
    and every refund in ledger.refunds { is_owed(refund, earlier) }
}
