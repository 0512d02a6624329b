// A proof that the books balance: every cent that came into a meeting is left to a member, is
// waiting for the next meeting, or was spent on a purchase.
import ./ledger {
  Ledger, spec_left, spec_paid_by, spec_paid_by_leavers, spec_refunds_of, spec_savings_of,
  spec_total, spec_total_refunded, spec_unspent,
}
import ./purchase { Purchase }
import ./split { MemberId, total_of }

pub proof fn books_balance(ledger: Ledger) {
  spec members = ledger.roster.members.keys()
  spec cost = ledger.purchases.sum(purchase => purchase.request.cost())
  claim members.sum(member => spec_paid_by(ledger.purchases, member)) == cost
  claim spec_total(ledger) == spec_unspent(ledger) + cost

  prove every purchase in ledger.purchases {
    members.sum(member => purchase.paid_by(member)) == purchase.request.cost()
  } by {
    members_pay_it_all(purchase, ledger.roster.members)
  }

  // Adding up member by member gives the same total as purchase by purchase.
  sum_by_rows_or_columns(
    members,
    ledger.purchases,
    (member, purchase) => purchase.paid_by(member),
    member => spec_paid_by(ledger.purchases, member),
    purchase => purchase.request.cost(),
  )

  // All the savings are either a member's or a leaver's.
  sum_by_rows_or_columns(
    members,
    ledger.savings.entry_list(),
    (member, entry) => if entry.key == member { entry.value } else { 0 },
    member => spec_savings_of(ledger.savings, member),
    entry => if ledger.roster.members.has(entry.key) { entry.value } else { 0 },
  )

  // So is each refund.
  prove every refund in ledger.refunds {
    members.sum(member => refund.purchase.paid_by(member))
      == refund.purchase.request.cost()
        - spec_paid_by_leavers(refund.purchase, ledger.roster.members)
  } by {
    members_and_leavers_paid_it(refund.purchase, ledger.roster.members)
  }

  sum_by_rows_or_columns(
    members,
    ledger.refunds,
    (member, refund) => refund.purchase.paid_by(member),
    member => spec_refunds_of(ledger.refunds, member),
    refund => refund.purchase.request.cost()
      - spec_paid_by_leavers(refund.purchase, ledger.roster.members),
  )

  spec refunds = members.sum(member => spec_refunds_of(ledger.refunds, member))
  prove spec_total_refunded(ledger.refunds)
    == refunds
      + ledger.refunds.sum(refund => spec_paid_by_leavers(refund.purchase, ledger.roster.members))
  spec savings = members.sum(member => spec_savings_of(ledger.savings, member))
  spec share = (ledger.surplus + ledger.leftover) / members.size
  prove ledger.savings.values().sum() == ledger.savings.entry_list().sum(entry => entry.value)
  prove ledger.savings.values().sum()
    == savings + ledger.savings.entry_list()
      .sum(entry => if ledger.roster.members.has(entry.key) { 0 } else { entry.value })
  prove members.sum(member => spec_left(ledger, member))
    == savings + refunds + share * members.size - cost
}

// Whatever the others do, a member still has all their savings and refunds, but for what they paid
// toward requests that they supported.
pub proof fn savings_are_safe(ledger: Ledger, member: MemberId) {
  spec supported = ledger.purchases.filter(it => it.request.stance_of(member) == :supports)
  claim spec_left(ledger, member)
    >= spec_savings_of(ledger.savings, member)
      + spec_refunds_of(ledger.refunds, member)
      - spec_paid_by(supported, member)
}

proof fn members_pay_it_all(purchase: Purchase, members: Map<MemberId, Text>) {
  require every member, payment in purchase.payments { payment.amount == 0 or members.has(member) }
  claim members.keys().sum(member => purchase.paid_by(member)) == total_of(purchase.payments)

  sum_by_rows_or_columns(
    members.keys(),
    purchase.payments.entry_list(),
    (member, entry) => if entry.key == member { entry.value.amount } else { 0 },
    member => purchase.paid_by(member),
    entry => entry.value.amount,
  )
}

proof fn members_and_leavers_paid_it(purchase: Purchase, members: Map<MemberId, Text>) {
  claim members.keys().sum(member => purchase.paid_by(member))
      + spec_paid_by_leavers(purchase, members)
    == total_of(purchase.payments)

  sum_by_rows_or_columns(
    members.keys(),
    purchase.payments.entry_list(),
    (member, entry) => if entry.key == member { entry.value.amount } else { 0 },
    member => purchase.paid_by(member),
    entry => if members.has(entry.key) { entry.value.amount } else { 0 },
  )
  prove total_of(purchase.payments)
    == purchase.payments.entry_list().sum(entry => entry.value.amount)
}
