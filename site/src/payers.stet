// Puts into words who paid for a purchase. The minutes name every payer, but a row or a question
// speaks of them `briefly`, which counts them if there are many.
import ./money { Cents, dollars }
import ./purchase { Purchase }
import ./roster { Roster }
import ./split { MemberId }
import ./wording { listed }

// More payers than this would swamp a row or a question.
const most_named = 6

pub data Payer { key member: MemberId, name: Text, amount: Cents }

pub type Payers { pub readonly all: List<Payer>, pub readonly is_counted: Bool = false }

// A supporter who paid nothing is left out.
pub fn Payers.of(purchase: Purchase, roster: Roster) -> Payers {
  Payers {
    all: purchase.payments.filter_map((member, payment) => {
      if payment.amount == 0 { return none }
      Payer { member, name: roster.name_of(member), amount: payment.amount }
    }),
  }
}

pub fn Payers.briefly(take self) -> Payers {
  @is_counted = @all.size > most_named
  self
}

// A newcomer may have taken a leaver's name.
pub fn Payers.with_leavers_marked(take self, roster: Roster) -> Payers {
  for edit payer in @all {
    if not roster.members.has(payer.member) { payer.name.add(" (removed)") }
  }

  self
}

// Gives those who are members, and then those who have left.
pub fn Payers.parted_by(self, is_member: fn(MemberId) -> Bool) -> (Payers, Payers) {
  (
    Payers { all: @all.filter(payer => is_member(payer.member)) },
    Payers { all: @all.filter(payer => not is_member(payer.member)) },
  )
}

// As in "Ash $75.01 and Bo $75", or "70 members, $9 each".
pub fn Payers.amounts(self) -> Text {
  if @is_counted { return "{@all.size} members, {@each_amount()}" }
  listed(@all.map(payer => "{payer.name} {dollars(payer.amount)}"))
}

// As in "Ash would pay $70 and Bo $70.", or "70 members would pay $9 each."
pub fn Payers.would_pay(self) -> Text {
  if @is_counted { return "{@all.size} members would pay {@each_amount()}." }
  parts = List.filled_by(@all.size, at => {
    "{@all[at].name}{if at == 0 { " would pay" } else { "" }} {dollars(@all[at].amount)}"
  })

  "{listed(parts)}."
}

fn Payers.each_amount(self) -> Text {
  sizes = @all.map(payer => payer.amount).sorted()
  (least, most) = (sizes[0], sizes[sizes.size - 1])
  if least == most {
    "{dollars(least)} each"
  } else {
    "from {dollars(least)} to {dollars(most)} each"
  }
}

// Says what the members get back, after `lead`, and that the leavers' part has to wait.
pub fn describe_refund(lead: Str, members: Payers, leavers: Payers) -> List<Text> {
  var lines = List<Text>()
  if not members.all.is_empty() { lines.push("{lead}: {members.amounts()}.") }
  if not leavers.all.is_empty() { lines.push(describe_leavers(leavers)) }
  lines
}

fn describe_leavers(leavers: Payers) -> Text {
  who = if leavers.all is [only] {
    "{only.name} has"
  } else if leavers.is_counted {
    "{leavers.all.size} payers have"
  } else {
    "{listed(leavers.all.map(payer => "{payer.name} ({dollars(payer.amount)})"))} have"
  }

  total = leavers.all.sum(payer => payer.amount)
  "{who} since been removed, so their {dollars(total)} waits for the next surplus."
}
