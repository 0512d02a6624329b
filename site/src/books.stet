// A proof that the books balance: every cent of the surplus is in somebody's share, was spent on a
// purchase, or is one of the odd cents that wouldn't divide.
import ./ledger { Ledger, balance }
import ./purchase { Purchase }
import ./split { MemberId, total_of }

pub proof fn books_balance(ledger: Ledger) {
  spec members = ledger.roster.members.keys()
  claim ledger.surplus
    == members.sum(member => balance(ledger, member))
      + ledger.purchases.sum(purchase => purchase.request.cost())
      + ledger.surplus % members.size

  prove every purchase in ledger.purchases {
    members.sum(member => purchase.paid_by(member)) == purchase.request.cost()
  } by {
    members_pay_it_all(purchase, ledger.roster.members)
  }

  // Adding up member by member gives the same total as purchase by purchase.
  sum_by_rows_or_columns(
    members,
    ledger.purchases,
    (member, purchase) => purchase.paid_by(member),
    member => ledger.surplus / members.size - balance(ledger, member),
    purchase => purchase.request.cost(),
  )
}

proof fn members_pay_it_all(purchase: Purchase, members: Map<MemberId, Text>) {
  require every member, payment in purchase.payments { payment.amount == 0 or members.has(member) }
  claim members.keys().sum(member => purchase.paid_by(member)) == total_of(purchase.payments)

  sum_by_rows_or_columns(
    members.keys(),
    purchase.payments.entry_list(),
    (member, entry) => if entry.key == member { entry.value.amount } else { 0 },
    member => purchase.paid_by(member),
    entry => entry.value.amount,
  )
}
