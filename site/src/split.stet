// Spreads a cost over its supporters, as evenly as what they have left allows.
import json { Json }
import ./money { Cents, Price, max_cents }

pub type MemberId = Int

// What one supporter pays, and what they had left just before. Nobody pays more than they have.
pub type Payment { pub readonly had: Cents, pub readonly amount: Cents }
  claim @amount <= @had

pub Payment is Json

pub fn Payment.takes_everything(self) -> Bool { @amount == @had }

// Someone who still has money pays at most a cent less than anyone else, and only that cent less if
// the other had at least as much to begin with.
pub fn is_fair_beside(mine: Payment, theirs: Payment) -> Bool {
  mine.amount == mine.had
    or theirs.amount <= mine.amount
    or (theirs.amount == mine.amount + 1 and theirs.had >= mine.had)
}

pub spec fn is_even(payments: Map<MemberId, Payment>) -> Bool {
  every _, mine in payments {
    every _, theirs in payments { is_fair_beside(mine, theirs) }
  }
}

pub spec fn total_of(payments: Map<MemberId, Payment>) -> Int {
  payments.values().sum(payment => payment.amount)
}

// Everyone pays up to a common level, and those with less than that pay what they have. The few
// cents that won't divide come from those with the most left.
pub fn split(cost: Price, balances: Map<MemberId, Cents>) -> Map<MemberId, Payment> {
  proved require cost <= balances.values().sum()
  claim total_of(result) == cost
  claim every id: MemberId { result.get(id)?.had == balances.get(id) }
  claim is_even(result)
  claim result.values().sum(payment => payment.had) == balances.values().sum()

  var payments = pay_up_to(highest_level(cost, balances), balances)
  for paid in payments.values().sum(payment => payment.amount)..cost {
    invariant total_of(payments) == paid and is_even(payments)

    add_a_cent(edit payments)
  }

  payments
}

// The most that everyone can be asked for without raising more than the cost.
fn highest_level(cost: Price, balances: Map<MemberId, Cents>) -> Cents {
  claim raised_at(result, balances) <= cost

  var low: Cents = 0, high: Cents = cost
  while low < high {
    middle = (low + high + 1) / 2
    raised = balances.values().sum(had => min(had, middle))
    if raised <= cost { low = middle } else { high = middle - 1 }
  }

  low
}

spec fn raised_at(level: Cents, balances: Map<MemberId, Cents>) -> Int {
  balances.values().sum(had => min(had, level))
}

fn pay_up_to(level: Cents, balances: Map<MemberId, Cents>) -> Map<MemberId, Payment> {
  claim every id: MemberId { result.get(id)?.had == balances.get(id) }
  claim every _, payment in result { payment.amount == min(payment.had, level) }
  claim total_of(result) == raised_at(level, balances)
  claim result.values().sum(payment => payment.had) == balances.values().sum()

  var payments = Map<MemberId, Payment>()
  for at in 0..balances.size {
    invariant total_of(payments) == balances.values()[..at].sum(had => min(had, level))
    invariant payments.values().sum(payment => payment.had) == balances.values()[..at].sum()
    invariant identical(payments.keys(), balances.keys()[..at])

    had = balances.value_at(at)
    payments[balances.key_at(at)] = Payment { had, amount: min(had, level) }
  }

  payments
}

fn add_a_cent(edit payments: Map<MemberId, Payment>) {
  proved require is_even(payments)
  proved require total_of(payments) < payments.values().sum(payment => payment.had)
  claim is_even(payments) and total_of(payments) == total_of(old payments) + 1
  claim every id: MemberId { payments.get(id)?.had == (old payments).get(id)?.had }
  claim payments.values().sum(p => p.had) == (old payments).values().sum(p => p.had)

  payments[next_to_pay(payments)].amount += 1
}

// Of those who still have money, whoever has paid least, and then whoever had most.
fn next_to_pay(payments: Map<MemberId, Payment>) -> MemberId {
  proved require total_of(payments) < payments.values().sum(payment => payment.had)
  claim payments.has(result) and not payments[result].takes_everything()
  claim every _, other in payments {
    other.takes_everything() or turn(payments[result]) <= turn(other)
  }

  able = payments.keys().filter(id => not payments[id].takes_everything())
  able.min_by(id => turn(payments[id])) else panic("someone has money left")
}

fn turn(payment: Payment) -> (Int, Int) { (payment.amount, -payment.had) }
