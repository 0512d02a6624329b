// One member's money, from meeting to meeting.
import time { Date }
import ./book { Book, spec_follows_from }
import ./ledger { Ledger, spec_left, spec_savings_of }
import ./meeting { Meeting }
import ./past { Accounts }
import ./purchase { Purchase }
import ./split { MemberId }

// The last two are a leaver's money, going back to the commune.
pub type Kind = share | payment | refund | savings_given_up | refund_given_up

// `amount` is what it added to the member's money, so a payment's is below 0.
pub data Line { kind: Kind, title: Text = "", amount: Int }

// `removed` is the meeting at which they left. After that, they're in one only by a refund.
pub type Standing = member | removed | former

// One meeting's part of a statement.
pub type Period {
  pub readonly date: Date,
  pub readonly is_today: Bool,
  pub readonly standing: Standing,
  pub readonly brought: Int,
  pub readonly lines: List<Line>,
  pub readonly left: Int,
}
  claim @brought + @lines.sum(line => line.amount) == @left

// What the member has left, in the words of the rule.
spec fn holding(ledger: Ledger, member: MemberId) -> Int {
  if ledger.roster.members.has(member) { spec_left(ledger, member) } else { 0 }
}

spec fn is_unbroken(periods: [Period]) -> Bool {
  every at in 1..periods.size { periods[at].brought == periods[at - 1].left }
}

// Has a period for each of the member's meetings, in the order that they were held.
pub fn statement_of(member: MemberId, book: Book, today: Meeting) -> List<Period> {
  // It adds up from meeting to meeting, and ends at exactly what they have left.
  claim if spec_follows_from(today.ledger, book.meetings) {
    is_unbroken(result) and (result.last()?.left else 0) == holding(today.ledger, member)
  }

  var periods = List<Period>()
  for at, past in book.meetings {
    invariant is_unbroken(periods) and (at > 0 or periods.is_empty())
    invariant if at > 0 {
      (periods.last()?.left else 0) == holding(book.meetings[at - 1].accounts.ledger, member)
    }

    if period_of(member, past.accounts, false) is some(period) { periods.push(period) }
  }

  if period_of(member, Accounts.of(today), true) is some(period) { periods.push(period) }
  periods
}

// It's none if they had no part in that meeting.
fn period_of(member: MemberId, accounts: Accounts, is_today: Bool) -> Period? {
  claim (result?.brought else 0) == spec_savings_of(accounts.ledger.savings, member)
  claim (result?.left else 0) == holding(accounts.ledger, member)
  claim if accounts.ledger.roster.members.has(member) { result is not none }

  ledger = accounts.ledger
  is_member = ledger.roster.members.has(member)
  brought = ledger.savings_of(member)
  earlier = ledger.refunds.map(refund => refund.purchase)
  dealings = lines_for(member, :payment, ledger.purchases)
    + lines_for(member, :payment, accounts.withdrawn)
    + lines_for(member, :refund, accounts.withdrawn)
    + lines_for(member, :refund, earlier)
  date = accounts.date
  if is_member {
    lines = [Line { kind: :share, amount: ledger.share() }] + dealings
    return Period { date, is_today, standing: :member, brought, lines, left: ledger.left(member) }
  }

  standing: Standing = if accounts.removed.has(member) { :removed } else { :former }
  if standing == :former and brought == 0 and dealings.is_empty() { return none }
  var lines = dealings
  if brought > 0 {
    lines.push(Line { kind: :savings_given_up, amount: -brought })
  }

  lines.append(lines_for(member, :refund_given_up, earlier))
  Period { date, is_today, standing, brought, lines, left: 0 }
}

// A line for each of the purchases that the member paid anything toward.
fn lines_for(member: MemberId, kind: Kind, purchases: [Purchase]) -> List<Line> {
  spec total = purchases.sum(purchase => purchase.paid_by(member))
  claim result.sum(line => line.amount) == if kind == :refund { total } else { -total }

  purchases.filter(purchase => purchase.paid_by(member) > 0).map(purchase => {
    paid: Int = purchase.paid_by(member)
    Line {
      kind,
      title: purchase.request.title(),
      amount: if kind == :refund { paid } else { -paid },
    }
  })
}
