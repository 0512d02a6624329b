// One decision in a meeting's record, which its minutes are written from.
import ./changes { follows_name, purchase_follows_name }
import ./correction { Correction }
import ./money { Cents }
import ./purchase { Purchase }
import ./refund { Refund }
import ./request { Request }
import ./split { MemberId }

// `concern` is what the member objected to, and `outcome` is how the meeting answered it.
pub data Resolution {
  title: Text,
  member: MemberId,
  concern: Text,
  outcome: Text,
  now_supports: Bool,
}

// Each event keeps the request as it was then, so editing that later can't rewrite the minutes.
// Members are kept by id, so the minutes use the names that they have now. A proposer is text, so
// renaming a member changes that here too.
pub type Event =
  | funded(Purchase)
  | withdrawn(Purchase)
  | held(Request)
  | set_aside(Request)
  | dropped(Request)
  | resolved(Resolution)
  | shares_changed(before: Cents, after: Cents)
  | removed(MemberId)
  | refunded(Refund)
  | corrected(Correction)

// A refund has to stay just as the book has it.
pub fn Event.with_proposer_renamed(self, was: Str, now: Str) -> Event {
  claim event_follows_name(self, result, was, now)

  match self {
    :funded(purchase) => :funded(purchase.with_proposer_renamed(was, now))
    :withdrawn(purchase) => :withdrawn(purchase.with_proposer_renamed(was, now))
    :held(request) => :held(request.with_proposer_renamed(was, now))
    :set_aside(request) => :set_aside(request.with_proposer_renamed(was, now))
    :dropped(request) => :dropped(request.with_proposer_renamed(was, now))
    :corrected(correction) => :corrected(correction.with_proposer_renamed(was, now))
    :resolved(_) | :shares_changed(..) | :removed(_) | :refunded(_) => self
  }
}

// A refund is a closed meeting's purchase, so that stays as it is.
pub spec fn event_follows_name(earlier: Event, later: Event, was: Str, now: Str) -> Bool {
  match earlier {
    :funded(it) => later is :funded(other) and purchase_follows_name(it, other, was, now)
    :withdrawn(it) => later is :withdrawn(other) and purchase_follows_name(it, other, was, now)
    :held(it) => later is :held(other) and follows_name(it, other, was, now)
    :set_aside(it) => later is :set_aside(other) and follows_name(it, other, was, now)
    :dropped(it) => later is :dropped(other) and follows_name(it, other, was, now)
    :corrected(it) => {
      later is :corrected(other)
        and purchase_follows_name(it.before, other.before, was, now)
        and purchase_follows_name(it.after, other.after, was, now)
    }
    :resolved(_) | :shares_changed(..) | :removed(_) | :refunded(_) => identical(later, earlier)
  }
}
