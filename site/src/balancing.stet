// A proof that the books balance: every cent that came into a meeting is left to a member, is
// waiting for the next meeting, or was spent on a purchase.
import ./ledger {
  Ledger, balance, cost_of, funds, paid_by_leavers, refunded, remaining, saved, spent,
}
import ./purchase { Purchase }
import ./split { MemberId, total_of }

pub proof fn books_balance(ledger: Ledger) {
  spec members = ledger.roster.members.keys()
  spec cost = ledger.purchases.sum(purchase => purchase.request.cost())
  claim members.sum(member => spent(ledger.purchases, member)) == cost
  claim funds(ledger) == remaining(ledger) + cost

  prove every purchase in ledger.purchases {
    members.sum(member => purchase.paid_by(member)) == purchase.request.cost()
  } by {
    members_pay_it_all(purchase, ledger.roster.members)
  }

  // Adding up member by member gives the same total as purchase by purchase.
  sum_by_rows_or_columns(
    members,
    ledger.purchases,
    (member, purchase) => purchase.paid_by(member),
    member => spent(ledger.purchases, member),
    purchase => purchase.request.cost(),
  )

  // All the savings are either a member's or a leaver's.
  sum_by_rows_or_columns(
    members,
    ledger.savings.entry_list(),
    (member, entry) => if entry.key == member { entry.value } else { 0 },
    member => saved(ledger.savings, member),
    entry => if ledger.roster.members.has(entry.key) { entry.value } else { 0 },
  )

  // So is each refund.
  prove every refund in ledger.refunds {
    members.sum(member => refund.purchase.paid_by(member))
      == refund.purchase.request.cost() - paid_by_leavers(refund.purchase, ledger.roster.members)
  } by {
    members_and_leavers_paid_it(refund.purchase, ledger.roster.members)
  }

  sum_by_rows_or_columns(
    members,
    ledger.refunds,
    (member, refund) => refund.purchase.paid_by(member),
    member => refunded(ledger.refunds, member),
    refund => refund.purchase.request.cost()
      - paid_by_leavers(refund.purchase, ledger.roster.members),
  )

  spec refunds = members.sum(member => refunded(ledger.refunds, member))
  prove cost_of(ledger.refunds)
    == refunds
      + ledger.refunds.sum(refund => paid_by_leavers(refund.purchase, ledger.roster.members))
  spec savings = members.sum(member => saved(ledger.savings, member))
  spec share = (ledger.surplus + ledger.leftover) / members.size
  prove ledger.savings.values().sum() == ledger.savings.entry_list().sum(entry => entry.value)
  prove ledger.savings.values().sum()
    == savings + ledger.savings.entry_list()
      .sum(entry => if ledger.roster.members.has(entry.key) { 0 } else { entry.value })
  prove members.sum(member => balance(ledger, member))
    == savings + refunds + share * members.size - cost
}

// Whatever the others do, a member still has all their savings and refunds, but for what they paid
// toward requests that they supported.
pub proof fn savings_are_safe(ledger: Ledger, member: MemberId) {
  spec supported = ledger.purchases.filter(it => it.request.stance_of(member) == :supports)
  claim balance(ledger, member)
    >= saved(ledger.savings, member) + refunded(ledger.refunds, member) - spent(supported, member)
}

proof fn members_pay_it_all(purchase: Purchase, members: Map<MemberId, Text>) {
  require every member, payment in purchase.payments { payment.amount == 0 or members.has(member) }
  claim members.keys().sum(member => purchase.paid_by(member)) == total_of(purchase.payments)

  sum_by_rows_or_columns(
    members.keys(),
    purchase.payments.entry_list(),
    (member, entry) => if entry.key == member { entry.value.amount } else { 0 },
    member => purchase.paid_by(member),
    entry => entry.value.amount,
  )
}

proof fn members_and_leavers_paid_it(purchase: Purchase, members: Map<MemberId, Text>) {
  claim members.keys().sum(member => purchase.paid_by(member)) + paid_by_leavers(purchase, members)
    == total_of(purchase.payments)

  sum_by_rows_or_columns(
    members.keys(),
    purchase.payments.entry_list(),
    (member, entry) => if entry.key == member { entry.value.amount } else { 0 },
    member => purchase.paid_by(member),
    entry => if members.has(entry.key) { entry.value.amount } else { 0 },
  )
  prove total_of(purchase.payments)
    == purchase.payments.entry_list().sum(entry => entry.value.amount)
}
