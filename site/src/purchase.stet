// A request that's been funded, and who paid what for it.
import json { Json }
import ./money { Cents }
import ./request { Request }
import ./split { MemberId, Payment, is_even, split, total_of }

// Only this file can make a purchase, and nothing can change one, so these hold of them all.
pub type Purchase { pub readonly request: Request, pub readonly payments: Map<MemberId, Payment> }
  // Only supporters pay.
  claim every member, _ in @payments { @request.stance_of(member) == :supports }
  // The contributions equal the cost to the cent, and are as even as they can be.
  claim total_of(@payments) == @request.cost()
  // allow(slow-guard): a purchase has at most a few hundred supporters.
  claim is_even(@payments)
  // Nothing is bought over an objection.
  claim not @request.has_objection()

pub Purchase is Json

// `balances` has what each supporter has left.
pub fn Purchase.new(request: Request, balances: Map<MemberId, Cents>) -> Purchase {
  proved require every member, _ in balances { request.stance_of(member) == :supports }
  proved require request.cost() <= balances.values().sum()
  proved require not request.has_objection()
  claim identical(result.request, request)
  claim every member: MemberId { result.payments.get(member)?.had == balances.get(member) }

  Purchase { request, payments: split(request.cost(), balances) }
}

pub fn Purchase.paid_by(self, member: MemberId) -> Cents {
  claim result == if @payments.has(member) { @payments[member].amount } else { 0 }
  claim result == 0 or @request.stance_of(member) == :supports

  @payments.get(member)?.amount else 0
}
