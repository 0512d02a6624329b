// What it means for a meeting's record to agree with its purchases.
import ./correction { Correction }
import ./event { Event }
import ./purchase { Purchase }
import ./refund { Refund }

// They're for the same thing, agreed at the same price, and the same members paid the same amounts.
fn is_same(one: Purchase, other: Purchase) -> Bool {
  one.request.id == other.request.id
    and one.request.title() == other.request.title()
    and one.agreed().cost() == other.agreed().cost()
    and one.payments.keys() == other.payments.keys()
    and one.payments.values() == other.payments.values()
}

// A correction counts as withdrawing the purchase as it was, and funding it as it now is.
fn is_funding_of(event: Event, purchase: Purchase) -> Bool {
  (event is :funded(other) and is_same(other, purchase))
    or (event is :corrected(correction) and is_same(correction.after, purchase))
}

fn is_withdrawal_of(event: Event, purchase: Purchase) -> Bool {
  (event is :withdrawn(other) and is_same(other, purchase))
    or (event is :corrected(correction) and is_same(correction.before, purchase))
}

// Each time that it was funded, it has either been withdrawn or still stands.
pub spec fn is_accounted_for(purchase: Purchase, events: [Event], purchases: [Purchase]) -> Bool {
  events.count(event => is_funding_of(event, purchase))
    == events.count(event => is_withdrawal_of(event, purchase))
      + purchases.count(other => is_same(other, purchase))
}

pub spec fn has_every_funding(events: [Event], purchases: [Purchase]) -> Bool {
  every purchase in purchases { events.any(event => is_funding_of(event, purchase)) }
}

pub spec fn adds_up(events: [Event], purchases: [Purchase]) -> Bool {
  every event in events {
    match event {
      :funded(purchase) | :withdrawn(purchase) => is_accounted_for(purchase, events, purchases)
      :corrected(correction) => {
        is_accounted_for(correction.before, events, purchases)
          and is_accounted_for(correction.after, events, purchases)
      }
      else => true
    }
  }
}

pub fn refunds_in(events: [Event]) -> List<Refund> {
  events.filter_map(event => if event is :refunded(refund) { some(refund) } else { none })
}

// A purchase is either the same as one in the record, and counts as that does, or is nowhere.
pub proof fn any_purchase_adds_up(purchase: Purchase, events: [Event], purchases: [Purchase]) {
  require has_every_funding(events, purchases) and adds_up(events, purchases)
  claim is_accounted_for(purchase, events, purchases)

  spec found =
    events.first_where(event => is_funding_of(event, purchase) or is_withdrawal_of(event, purchase))
  if found is some(:funded(twin) | :withdrawn(twin)) {
    counts_as(twin, purchase, events, purchases)
  }

  if found is some(:corrected(correction)) {
    counts_as(correction.before, purchase, events, purchases)
    counts_as(correction.after, purchase, events, purchases)
  }
}

// Two purchases that are the same have the same three counts.
proof fn counts_as(twin: Purchase, purchase: Purchase, events: [Event], purchases: [Purchase]) {
  require is_accounted_for(twin, events, purchases)
  claim if is_same(twin, purchase) { is_accounted_for(purchase, events, purchases) }

  if is_same(twin, purchase) {
    count_same(events, event => is_funding_of(event, purchase), event => is_funding_of(event, twin))
    count_same(
      events,
      event => is_withdrawal_of(event, purchase),
      event => is_withdrawal_of(event, twin),
    )

    // The third count is of the purchases that still stand.
    count_same(purchases, other => is_same(other, purchase), other => is_same(other, twin))
  }
}

pub proof fn withdrawing_adds_up(
  purchase: Purchase,
  events: [Event],
  before: [Purchase],
  after: [Purchase],
) {
  require has_every_funding(events, before) and adds_up(events, before)
  require any at in 0..before.size {
    identical(purchase, before[at]) and identical(after, before.without(at))
  }

  claim adds_up(events + [:withdrawn(purchase)], after)

  any_purchase_adds_up(purchase, events, before)
}

pub proof fn correcting_adds_up(
  correction: Correction,
  events: [Event],
  before: [Purchase],
  after: [Purchase],
) {
  require has_every_funding(events, before) and adds_up(events, before)
  require any at in 0..before.size {
    identical(correction.before, before[at])
      and identical(after, before[..at] + [correction.after] + before[at + 1..])
  }

  claim adds_up(events + [:corrected(correction)], after)

  prove every purchase: Purchase {
    is_accounted_for(purchase, events + [:corrected(correction)], after)
  } by {
    any_purchase_adds_up(purchase, events, before)
  }
}

// A new name changes nothing that tells one purchase from another.
pub proof fn renaming_adds_up(events: [Event], purchases: [Purchase], was: Str, now: Str) {
  require has_every_funding(events, purchases) and adds_up(events, purchases)

  spec later_events = events.map(event => event.with_proposer_renamed(was, now))
  spec later_purchases = purchases.map(purchase => purchase.with_proposer_renamed(was, now))
  claim adds_up(later_events, later_purchases)

  prove every purchase: Purchase { is_accounted_for(purchase, later_events, later_purchases) } by {
    any_purchase_adds_up(purchase, events, purchases)
    count_same(
      events,
      event => is_funding_of(event.with_proposer_renamed(was, now), purchase),
      event => is_funding_of(event, purchase),
    )
    count_same(
      events,
      event => is_withdrawal_of(event.with_proposer_renamed(was, now), purchase),
      event => is_withdrawal_of(event, purchase),
    )
    count_same(
      purchases,
      other => is_same(other.with_proposer_renamed(was, now), purchase),
      other => is_same(other, purchase),
    )
  }
}

pub proof fn renaming_keeps_refunds(events: [Event], was: Str, now: Str) {
  claim identical(
    refunds_in(events.map(event => event.with_proposer_renamed(was, now))),
    refunds_in(events),
  )
}
