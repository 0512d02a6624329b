// A request that's been funded, and who paid what for it.
import json { Json }
import ./money { Cents, Price }
import ./refusal { Refusal }
import ./request { Request }
import ./split { MemberId, Payment, is_even, split, total_of }

// Only this file can make a purchase, and nothing can change one, so these hold of them all.
// Once it's been corrected, `request` has the receipt's price, and `funded_as` is what was decided.
pub type Purchase {
  pub readonly request: Request,
  pub readonly payments: Map<MemberId, Payment>,
  pub readonly funded_as: Request? = none,
}
  // Only supporters pay.
  claim every member, _ in @payments { @request.stance_of(member) == :supports }
  // The contributions equal the cost to the cent, and are as even as they can be.
  claim total_of(@payments) == @request.cost()
  // allow(slow-guard): a purchase has at most a few hundred supporters.
  claim is_even(@payments)
  // Nothing is bought over an objection.
  claim not @request.has_objection()
  // It's the thing that its supporters agreed to, at no more than that price.
  claim if @funded_as is some(agreed) {
    @request.cost() <= agreed.cost() <= @payments.values().sum(payment => payment.had)
      and @request.id == agreed.id
      and @request.title() == agreed.title()
      and @request.positions == agreed.positions
  }

pub Purchase is Json

// `balances` has what each supporter has left.
pub fn Purchase.new(request: Request, balances: Map<MemberId, Cents>) -> Purchase {
  proved require every member, _ in balances { request.stance_of(member) == :supports }
  proved require request.cost() <= balances.values().sum()
  proved require not request.has_objection()
  claim identical(result.request, request) and result.funded_as is none
  claim every member: MemberId { result.payments.get(member)?.had == balances.get(member) }

  Purchase { request, payments: split(request.cost(), balances) }
}

pub fn Purchase.paid_by(self, member: MemberId) -> Cents {
  claim result == if @payments.has(member) { @payments[member].amount } else { 0 }
  claim result == 0 or @request.stance_of(member) == :supports

  @payments.get(member)?.amount else 0
}

// The request as its supporters agreed to it.
pub fn Purchase.agreed(self) -> Request { @funded_as else @request }

pub fn Purchase.with_proposer_renamed(self, was: Str, now: Str) -> Purchase {
  Purchase {
    ..self,
    request: @request.with_proposer_renamed(was, now),
    funded_as: @funded_as.map(agreed => agreed.with_proposer_renamed(was, now)),
  }
}

// They're split among the same members, by the same balances.
pub spec fn draws_on_the_same(one: Purchase, other: Purchase) -> Bool {
  every member: MemberId {
    one.payments.get(member)?.had == other.payments.get(member)?.had
  }
}

// The purchase as it would have been at another price. It's worked out from what was agreed, so a
// slip that's put right leaves no trace, such as a cheaper version that was lost.
pub fn Purchase.at_price(self, price: Price) -> Purchase {
  claim succeeds == (price <= @agreed().cost())
  claim if succeeds {
    result.request.cost() == price
      and result.agreed() == @agreed()
      and draws_on_the_same(result, self)
  }

  claim if succeeds {
    result.request.positions == @request.positions and result.request.id == @request.id
  }

  claim if succeeds and price != @request.cost() { result.request == @agreed().at_price(price) }
  claim if price == @request.cost() { succeeds and identical(result, self) }

  if price == @request.cost() { return self }
  prove total_of(@payments) <= @payments.values().sum(payment => payment.had)
  agreed = @agreed()
  if price > agreed.cost() { fail Refusal.above_funded }
  Purchase {
    request: agreed.at_price(price),
    payments: split(price, @balances()),
    funded_as: agreed,
  }
}

// What each supporter had when it was funded.
fn Purchase.balances(self) -> Map<MemberId, Cents> {
  claim every member: MemberId { result.get(member) == @payments.get(member)?.had }
  claim result.values().sum() == @payments.values().sum(payment => payment.had)

  Map.of(@payments.keys(), member => (member, @payments[member].had))
}
