// A request that's been funded, and who paid what for it.
import json { Json }
import ./money { Cents, Price }
import ./refusal { Refusal }
import ./request { Request }
import ./split { MemberId, Payment, is_even, split, total_of }

// Only this file can make a purchase, and nothing can change one, so these hold of them all.
// Once it's been corrected, `request` has the receipt's price, and `funded_as` is what was decided.
pub type Purchase {
  pub readonly request: Request,
  pub readonly payments: Map<MemberId, Payment>,
  pub readonly funded_as: Request? = none,
}
  // Only supporters pay.
  claim every member, _ in @payments { @request.stance_of(member) == :supports }
  // The contributions equal the cost to the cent, and are as even as they can be.
  claim total_of(@payments) == @request.cost()
  // allow(slow-guard): a purchase has at most a few hundred supporters.
  claim is_even(@payments)
  // Nothing is bought over an objection.
  claim not @request.has_objection()
  // It costs no more than its supporters agreed to, and only the price has been corrected.
  claim if @funded_as is some(agreed) {
    @request.cost() <= agreed.cost() <= @payments.values().sum(payment => payment.had)
      and @request == agreed.at_price(@request.cost())
  }

pub Purchase is Json

// `balances` has what each supporter has left.
pub fn Purchase.new(request: Request, balances: Map<MemberId, Cents>) -> Purchase {
  proved require every member, _ in balances { request.stance_of(member) == :supports }
  proved require request.cost() <= balances.values().sum()
  proved require not request.has_objection()
  claim identical(result.request, request)
  claim every member: MemberId { result.payments.get(member)?.had == balances.get(member) }

  Purchase { request, payments: split(request.cost(), balances) }
}

pub fn Purchase.paid_by(self, member: MemberId) -> Cents {
  claim result == if @payments.has(member) { @payments[member].amount } else { 0 }
  claim result == 0 or @request.stance_of(member) == :supports

  @payments.get(member)?.amount else 0
}

// The request as its supporters agreed to it.
pub fn Purchase.agreed(self) -> Request { @funded_as else @request }

// The purchase as it would have been at another price. It's worked out from what was agreed, so a
// slip that's put right leaves no trace, such as a cheaper version that was lost.
pub fn Purchase.at_price(self, price: Price) -> Purchase {
  if price == @request.cost() { return self }
  agreed = @agreed()
  if price > agreed.cost() { fail Refusal.above_funded }
  balances = Map.of(@payments.keys(), member => (member, @payments[member].had))
  Purchase { request: agreed.at_price(price), payments: split(price, balances), funded_as: agreed }
}
