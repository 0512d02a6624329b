// A change to a purchase's price, to match its receipt.
import json { Json }
import ./money { Price }
import ./purchase { Purchase, draws_on_the_same }
import ./split { MemberId }

pub type Correction { pub readonly before: Purchase, pub readonly after: Purchase }
  // It's the same request, split among the same supporters by what they had when it was funded.
  claim @after.agreed() == @before.agreed()
  claim every member, payment in @before.payments {
    @after.payments.get(member)?.had == payment.had
  }
  claim every member, _ in @after.payments { @before.payments.has(member) }

pub Correction is Json

pub fn Correction.new(purchase: Purchase, price: Price) -> Correction {
  claim succeeds == (price <= purchase.agreed().cost())
  claim if succeeds {
    identical(result.before, purchase)
      and result.after.request.cost() == price
      and draws_on_the_same(result.after, purchase)
  }

  claim if succeeds and price != purchase.request.cost() {
    result.after.request == purchase.agreed().at_price(price)
  }

  Correction { before: purchase, after: purchase.at_price(price) }
}

pub fn Correction.with_proposer_renamed(self, was: Str, now: Str) -> Correction {
  Correction {
    before: @before.with_proposer_renamed(was, now),
    after: @after.with_proposer_renamed(was, now),
  }
}

pub fn Correction.changes_price(self) -> Bool { @after.request.cost() != @before.request.cost() }

// Whoever didn't support the request has nothing in it, at either price.
pub proof fn only_supporters_pay(correction: Correction) {
  claim every member: MemberId {
    correction.before.agreed().stance_of(member) == :supports
      or correction.before.paid_by(member) == 0 == correction.after.paid_by(member)
  }
}
