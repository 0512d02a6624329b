// What it means for a meeting's record to agree with its purchases.
import ./meeting { Event }
import ./purchase { Purchase }
import ./refund { Refund }

// They're for the same thing, agreed at the same price, and the same members paid the same amounts.
spec fn is_same(one: Purchase, other: Purchase) -> Bool {
  one.request.id == other.request.id
    and one.request.title() == other.request.title()
    and one.agreed().cost() == other.agreed().cost()
    and one.payments.keys() == other.payments.keys()
    and one.payments.values() == other.payments.values()
}

// A correction counts as withdrawing the purchase as it was, and funding it as it now is.
spec fn funded_by(event: Event) -> Purchase? {
  match event {
    :funded(purchase) => purchase
    :corrected(correction) => correction.after
    else => none
  }
}

spec fn withdrawn_by(event: Event) -> Purchase? {
  match event {
    :withdrawn(purchase) => purchase
    :corrected(correction) => correction.before
    else => none
  }
}

spec fn funds(event: Event, purchase: Purchase) -> Bool {
  funded_by(event) is some(other) and is_same(other, purchase)
}

spec fn withdraws(event: Event, purchase: Purchase) -> Bool {
  withdrawn_by(event) is some(other) and is_same(other, purchase)
}

// Each time that it was funded, it has either been withdrawn or still stands.
pub spec fn is_accounted_for(purchase: Purchase, events: [Event], purchases: [Purchase]) -> Bool {
  events.count(event => funds(event, purchase))
    == events.count(event => withdraws(event, purchase))
      + purchases.count(other => is_same(other, purchase))
}

pub spec fn has_every_funding(events: [Event], purchases: [Purchase]) -> Bool {
  every purchase in purchases { events.any(event => funds(event, purchase)) }
}

pub spec fn adds_up(events: [Event], purchases: [Purchase]) -> Bool {
  every event in events {
    (if funded_by(event) is some(purchase) { is_accounted_for(purchase, events, purchases) })
      and (if withdrawn_by(event) is some(purchase) {
        is_accounted_for(purchase, events, purchases)
      })
  }
}

pub fn refunds_in(events: [Event]) -> List<Refund> {
  events.filter_map(event => if event is :refunded(refund) { some(refund) } else { none })
}

// A purchase is either the same as one in the record, and counts as that does, or is nowhere.
pub proof fn any_purchase_adds_up(purchase: Purchase, events: [Event], purchases: [Purchase]) {
  require has_every_funding(events, purchases) and adds_up(events, purchases)
  claim is_accounted_for(purchase, events, purchases)

  spec found = events.first_where(event => funds(event, purchase) or withdraws(event, purchase))
  if found is some(:funded(twin) | :withdrawn(twin)) {
    count_same(events, event => funds(event, purchase), event => funds(event, twin))
    count_same(events, event => withdraws(event, purchase), event => withdraws(event, twin))
    count_same(purchases, other => is_same(other, purchase), other => is_same(other, twin))
  }
}

pub proof fn withdrawing_adds_up(
  purchase: Purchase,
  events: [Event],
  before: [Purchase],
  after: [Purchase],
) {
  require has_every_funding(events, before) and adds_up(events, before)
  require any at in 0..before.size {
    identical(purchase, before[at]) and identical(after, before.without(at))
  }

  claim adds_up(events + [:withdrawn(purchase)], after)

  any_purchase_adds_up(purchase, events, before)
}
