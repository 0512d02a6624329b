// Phrases that both the screen and the minutes use.
import ./event { Resolution }
import ./ledger { Ledger }
import ./money { dollars }
import ./purchase { Purchase }
import ./request { Request, Stance }
import ./roster { Roster }

pub table stance_phrase(stance: Stance) -> Str {
  :supports     => "supports"
  :stands_aside => "stands aside"
  :objects      => "objects"
}

// Joins words as in "Ash, Bo and Cy".
pub fn listed(words: [Text]) -> Text {
  if words.size < 2 { return words.join("") }
  "{words[..words.size - 1].join(", ")} and {words[words.size - 1]}"
}

// Picks the form of a verb, or another word, that agrees with a count.
pub fn agreeing(count: Int, singular: Str, plural: Str) -> Text {
  if count == 1 { singular } else { plural }
}

// Ends what someone typed with a period, unless it has an ending already.
pub fn sentence(typed: Str) -> Text {
  if [".", "!", "?", "…"].any(ending => typed.ends_with(ending)) { typed } else { "{typed}." }
}

pub fn describe_shares(ledger: Ledger) -> Text {
  describe_division(ledger.surplus, ledger.leftover, ledger.roster.members.size)
}

// `leftover` waited from the last meeting, and is shared out with the surplus.
pub fn describe_division(surplus: Int, leftover: Int, members: Int) -> Text {
  (share, odd_cents) = ((surplus + leftover) / members, (surplus + leftover) % members)
  source = if leftover == 0 {
    "{dollars(surplus)} makes"
  } else {
    "{dollars(surplus)} and {dollars(leftover)} from the last meeting make"
  }

  remainder = if odd_cents == 0 { "" } else { ", with {dollars(odd_cents)} that won't divide" }
  "{source} {members.with_noun("share", "equal shares")} of {dollars(share)}{remainder}."
}

// Says what's waiting for the next meeting, and whose it was, unless nothing is.
pub fn describe_waiting(ledger: Ledger) -> Text? {
  var parts = ledger.savings
    .filter((member, amount) => amount > 0 and not ledger.roster.members.has(member))
    .map((member, amount) => "{ledger.roster.name_of(member)}'s savings of {dollars(amount)}")
  for member, name in ledger.roster.former {
    refunds = ledger.refunds_of(member)
    if refunds > 0 { parts.push("{name}'s refund of {dollars(refunds)}") }
  }

  if ledger.odd_cents() > 0 { parts.push("the odd {dollars(ledger.odd_cents())}") }
  if parts.is_empty() { return none }

  total = if parts.size == 1 { "" } else { ", or {dollars(ledger.waiting())} in all" }
  "Waiting for the next meeting: {listed(parts)}{total}."
}

pub fn describe_leavers_money(savings: Int, refunds: Int) -> Text {
  var parts = List<Text>()
  if savings > 0 { parts.push("savings of {dollars(savings)}") }
  if refunds > 0 { parts.push("refund of {dollars(refunds)}") }
  if parts.is_empty() { return "They have no savings." }
  "Their {listed(parts)} can't be spent in this meeting, and will be added to the next surplus."
}

// Says what a cheaper version stands in for, if one has been taken up.
pub fn describe_replaced(request: Request) -> Text? {
  if request.cheaper is none { return none }
  "In place of “{request.wish.full.title}” at {dollars(request.wish.full.cost)}."
}

pub fn describe_resolution(resolution: Resolution, roster: Roster) -> Text {
  choice = if resolution.now_supports { "gave their support" } else { "stood aside" }
  var text = "{roster.name_of(resolution.member)} lifted their objection, and {choice}."
  if not resolution.concern.is_empty() { text.add(" The concern: {sentence(resolution.concern)}") }
  if not resolution.outcome.is_empty() {
    text.add(" What settled it: {sentence(resolution.outcome)}")
  }

  text
}

// The names of those who take a stance, in the roster's order.
pub fn names_with(stance: Stance, request: Request, roster: Roster) -> List<Text> {
  var members = request.positions.keys().filter(member => request.stance_of(member) == stance)
  members.sort()
  members.map(member => roster.name_of(member))
}

// Says who would pay what, in a few sentences that the facilitator can read out.
pub fn describe_split(purchase: Purchase, roster: Roster) -> Text {
  level = common_level(purchase)
  even = purchase.payments.filter((_, payment) => payment.amount >= level)
  capped = purchase.payments.filter((_, payment) => 0 < payment.amount < level)
  empty = purchase.payments.filter((_, payment) => payment.amount == 0 < level)

  has_odd_cent = even.any((_, payment) => payment.amount > level)
  amount = if has_odd_cent { "{dollars(level)} or {dollars(level + 1)}" } else { dollars(level) }
  var text = if even.keys() is [only] {
    "{roster.name_of(only)} pays {amount}."
  } else {
    "{even.size} supporters pay {amount} each."
  }

  if not capped.is_empty() {
    names = capped.map((member, payment) => "{roster.name_of(member)} ({dollars(payment.amount)})")
    text.add(" {listed(names)} {agreeing(names.size, "pays", "pay")} all they have left.")
  }

  if not empty.is_empty() {
    names = empty.map((member, _) => roster.name_of(member))
    text.add(" {listed(names)} {agreeing(names.size, "has", "have")} nothing left to pay with.")
  }

  text
}

// What a supporter pays if they can afford to, before any odd cent.
fn common_level(purchase: Purchase) -> Int {
  payments = purchase.payments.values()
  unstrained = payments.filter(payment => not payment.takes_everything())
  unstrained.map(payment => payment.amount).min()
    else payments.map(payment => payment.amount).max()
    else panic("someone pays for every purchase")
}
