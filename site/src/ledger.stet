// The surplus, the members' equal shares of it, their savings, and what's been bought. No balance
// is stored. Each is worked out from the purchases, so the two can't disagree.
//
// A figure that the claims speak of is defined twice. `Ledger.left` is the code that runs, and
// `spec_left` is the rule that it's proved to keep. Never merge a pair, since one slip would then
// change both.
import json { Json }
import ./balancing { books_balance }
import ./correction { Correction }
import ./money { Cents, Price, max_cents }
import ./purchase { Purchase }
import ./refund { PurchaseId, Refund }
import ./refusal { Refusal }
import ./request { Request, RequestId }
import ./roster { Roster, reuses_no_id }
import ./split { MemberId }

// `surplus` is new money alone. `leftover` is what waited for this meeting, and is shared out with
// it. `savings` is what each member had left at the last one, and keeps those who've since left.
// `refunds` has the earlier meetings' purchases that this one has withdrawn.
pub type Ledger {
  pub readonly surplus: Cents,
  pub readonly roster: Roster,
  pub readonly purchases: List<Purchase> = [],
  pub readonly leftover: Cents = 0,
  pub readonly savings: Map<MemberId, Cents> = Map(),
  pub readonly refunds: List<Refund> = [],
}
  claim @roster.members.size >= 1
  claim @surplus + @leftover + @savings.values().sum() + spec_total_refunded(@refunds) <= max_cents
  // A newcomer can't inherit anyone's savings or refunds.
  claim every member, _ in @savings { member < @roster.next_id }
  claim every refund in @refunds { was_paid_before(refund.purchase, @roster.next_id) }
  // No purchase is refunded twice in one meeting. The book sees to the others.
  // allow(slow-guard): a meeting has at most a few hundred refunds.
  claim every later in 0..@refunds.size {
    every earlier in 0..later { @refunds[earlier].id() != @refunds[later].id() }
  }
  // Nobody has paid more than their savings, refunds and share together.
  // allow(slow-guard): a meeting has at most a few hundred members and purchases.
  claim every member, _ in @roster.members {
    spec_paid_by(@purchases, member)
      <= spec_savings_of(@savings, member)
        + spec_refunds_of(@refunds, member)
        + (@surplus + @leftover) / @roster.members.size
  }
  // Everyone who has paid is still a member.
  claim every purchase in @purchases {
    every member, payment in purchase.payments {
      payment.amount == 0 or @roster.members.has(member)
    }
  }
  // What was carried into a meeting stays as it was until the meeting ends.
  claim every pub method {
    @leftover == old @leftover and identical(@savings, old @savings)
  }
  claim every pub method except [refund] { identical(@refunds, old @refunds) }

pub Ledger is Json

pub spec fn spec_paid_by(purchases: [Purchase], member: MemberId) -> Int {
  claim result >= 0

  purchases.sum(purchase => purchase.paid_by(member))
}

pub spec fn spec_savings_of(savings: Map<MemberId, Cents>, member: MemberId) -> Int {
  if savings.has(member) { savings[member] } else { 0 }
}

pub spec fn spec_refunds_of(refunds: [Refund], member: MemberId) -> Int {
  claim result >= 0

  refunds.sum(refund => refund.purchase.paid_by(member))
}

pub spec fn spec_total_refunded(refunds: [Refund]) -> Int {
  claim result >= 0

  refunds.sum(refund => refund.purchase.request.cost())
}

// Everyone who paid for it had joined before that id was given out.
pub spec fn was_paid_before(purchase: Purchase, next_id: MemberId) -> Bool {
  every member, payment in purchase.payments { payment.amount == 0 or member < next_id }
}

// What a member has left, in the words of the rule.
pub spec fn spec_left(ledger: Ledger, member: MemberId) -> Int {
  spec_savings_of(ledger.savings, member)
    + spec_refunds_of(ledger.refunds, member)
    + (ledger.surplus + ledger.leftover) / ledger.roster.members.size
    - spec_paid_by(ledger.purchases, member)
}

// What waits for the next meeting: the savings and refunds of those who've left, and the odd cents.
pub spec fn spec_waiting(ledger: Ledger) -> Int {
  ledger.savings.entry_list()
      .sum(entry => if ledger.roster.members.has(entry.key) { 0 } else { entry.value })
    + ledger.refunds.sum(refund => spec_paid_by_leavers(refund.purchase, ledger.roster.members))
    + (ledger.surplus + ledger.leftover) % ledger.roster.members.size
}

pub spec fn spec_paid_by_leavers(purchase: Purchase, members: Map<MemberId, Text>) -> Int {
  purchase.payments.entry_list()
    .sum(entry => if members.has(entry.key) { 0 } else { entry.value.amount })
}

// Every cent that came into the meeting.
pub spec fn spec_total(ledger: Ledger) -> Int {
  ledger.surplus + spec_carried_over(ledger) + spec_total_refunded(ledger.refunds)
}

pub spec fn spec_carried_over(ledger: Ledger) -> Int {
  ledger.leftover + ledger.savings.values().sum()
}

// Every cent that's either left to a member or waiting.
pub spec fn spec_unspent(ledger: Ledger) -> Int {
  ledger.roster.members.keys().sum(member => spec_left(ledger, member)) + spec_waiting(ledger)
}

// With their savings and refunds, a share of this size would cover what each member has already
// paid.
pub spec fn has_room(ledger: Ledger, share: Int) -> Bool {
  every member, _ in ledger.roster.members {
    spec_paid_by(ledger.purchases, member)
      <= spec_savings_of(ledger.savings, member) + spec_refunds_of(ledger.refunds, member) + share
  }
}

// What a request's supporters have left between them.
pub spec fn backing(ledger: Ledger, request: Request) -> Int {
  ledger.roster.members.keys().sum(member => {
    if request.stance_of(member) == :supports { spec_left(ledger, member) } else { 0 }
  })
}

// Each member brought just what they had left, nobody else brought anything, and no leaver is back
// under their old id.
pub spec fn spec_carries_over_from(ledger: Ledger, last: Ledger) -> Bool {
  ledger.leftover == spec_waiting(last)
    and spec_carried_over(ledger) == spec_unspent(last)
    and reuses_no_id(ledger.roster, last.roster)
    and every member, _ in last.roster.members {
      ledger.savings.has(member) and ledger.savings[member] == spec_left(last, member)
    }
    and every member, _ in ledger.savings { last.roster.members.has(member) }
}

pub fn Ledger.new(surplus: Cents, take roster: Roster) -> Ledger {
  if roster.members.is_empty() { fail Refusal.no_members }
  Ledger { surplus, roster }
}

// The next meeting's ledger. Each member keeps what they have left, and what was waiting is shared
// out with the new surplus.
pub fn Ledger.next(self, surplus: Cents) -> Ledger {
  claim succeeds == (surplus + spec_unspent(self) <= max_cents)
  claim if succeeds {
    identical(result.roster, @roster)
      and result.purchases.is_empty()
      and result.refunds.is_empty()
      and result.surplus == surplus
      and result.leftover == spec_waiting(self)
      and spec_carried_over(result) == spec_unspent(self)
      and every member: MemberId {
        result.savings.get(member)
          == if @roster.members.has(member) { some(spec_left(self, member)) } else { none }
      }
  }

  if surplus + @unspent() > max_cents { fail Refusal.surplus_too_large }
  var savings = Map<MemberId, Cents>()
  members = @roster.members.keys()
  for at, member in members {
    invariant savings.values().sum() == members[..at].sum(other => spec_left(self, other))
    invariant every other: MemberId { savings.has(other) == members[..at].has(other) }
    invariant every other, amount in savings { amount == spec_left(self, other) }

    savings[member] = @left(member)
  }

  Ledger {
    surplus,
    roster: copy @roster,
    purchases: [],
    leftover: @waiting(),
    savings,
    refunds: [],
  }
}

pub fn Ledger.carries_over_from(self, last: Ledger) -> Bool {
  claim result == spec_carries_over_from(self, last)

  @leftover == last.waiting()
    and @carried_over() == last.unspent()
    and reuses_no_id(@roster, last.roster)
    and last.roster.members.all((member, _) => @savings.get(member) == last.left(member))
    and @savings.all((member, _) => last.roster.members.has(member))
}

// Shares are exactly equal, so the cents that won't divide wait for the next meeting.
pub fn Ledger.share(self) -> Cents {
  claim 0 <= @surplus + @leftover - result * @roster.members.size < @roster.members.size

  @share_among(@roster.members.size)
}

// What a share would be with this many members.
pub fn Ledger.share_among(self, members: Size) -> Cents {
  require members >= 1

  (@surplus + @leftover) / members
}

pub fn Ledger.odd_cents(self) -> Int {
  claim @share() * @roster.members.size + result == @surplus + @leftover

  (@surplus + @leftover) % @roster.members.size
}

pub fn Ledger.savings_of(self, member: MemberId) -> Cents {
  claim result == spec_savings_of(@savings, member)

  @savings.get(member) else 0
}

pub fn Ledger.refunds_of(self, member: MemberId) -> Int {
  claim result == spec_refunds_of(@refunds, member)

  @refunds.sum(refund => refund.purchase.paid_by(member))
}

pub fn Ledger.total_refunded(self) -> Cents {
  claim result == spec_total_refunded(@refunds)

  @refunds.sum(refund => refund.purchase.request.cost())
}

pub fn Ledger.has_refunded(self, id: PurchaseId) -> Bool {
  @refunds.any(refund => refund.id() == id)
}

// What a member has whatever the shares come to.
fn Ledger.own_money(self, member: MemberId) -> Int { @savings_of(member) + @refunds_of(member) }

// What nobody can spend until it's added to the next surplus.
pub fn Ledger.waiting(self) -> Cents {
  claim result == spec_waiting(self)

  @savings.entry_list().sum(entry => if @roster.members.has(entry.key) { 0 } else { entry.value })
    + @refunds.sum(refund => @paid_by_leavers(refund.purchase))
    + @odd_cents()
}

fn Ledger.paid_by_leavers(self, purchase: Purchase) -> Int {
  claim result == spec_paid_by_leavers(purchase, @roster.members)

  purchase.payments.entry_list()
    .sum(entry => if @roster.members.has(entry.key) { 0 } else { entry.value.amount })
}

pub fn Ledger.carried_over(self) -> Cents {
  claim result == spec_carried_over(self)

  @leftover + @savings.values().sum()
}

// The surplus, and everything that was carried over or refunded.
pub fn Ledger.total(self) -> Cents {
  claim result == spec_total(self)

  @surplus + @carried_over() + @total_refunded()
}

pub fn Ledger.paid_by(self, member: MemberId) -> Int {
  claim result == spec_paid_by(@purchases, member)

  @purchases.sum(purchase => purchase.paid_by(member))
}

pub fn Ledger.left(self, member: MemberId) -> Cents {
  claim result == spec_left(self, member)

  @own_money(member) + @share() - @paid_by(member)
}

// The most that any member has had to spend in this meeting. Jars and bars are drawn to this scale.
pub fn Ledger.largest_start(self) -> Int {
  claim every member, _ in @roster.members {
    spec_left(self, member) + spec_paid_by(@purchases, member) <= result
  }

  claim any member, _ in @roster.members {
    spec_left(self, member) + spec_paid_by(@purchases, member) == result
  }

  most_saved = @roster.members.keys().map(member => @own_money(member)).max()
  @share() + (most_saved else panic("a meeting has a member"))
}

// What the purchases cost, which is just what the members have paid between them.
pub fn Ledger.total_spent(self) -> Int {
  claim result == @roster.members.keys().sum(member => spec_paid_by(@purchases, member))

  proof books_balance(self)
  @purchases.sum(purchase => purchase.request.cost())
}

// What the members have left between them, and what's waiting.
pub fn Ledger.unspent(self) -> Cents {
  claim result
    == spec_total(self) - @roster.members.keys().sum(member => spec_paid_by(@purchases, member))
  claim result == spec_unspent(self)

  @total() - @total_spent()
}

// What would happen to a request if the meeting decided it now.
pub type Verdict = held | short(available: Int) | ready(Purchase)

pub fn Ledger.verdict(self, request: Request) -> Verdict {
  claim (result is :held) == request.has_objection()
  claim if result is :short(available) { available == backing(self, request) < request.cost() }
  claim if result is :ready(purchase) {
    identical(purchase.request, request)
      and backing(self, request) >= request.cost()
      and draws_on_supporters(purchase, self)
  }

  if request.has_objection() { return :held }
  balances = @supporters_balances(request)
  available = balances.values().sum()
  if available < request.cost() { :short(available) } else { :ready(Purchase(request, balances)) }
}

// Every supporter is in the split, with just what they have left, and nobody else is.
pub spec fn draws_on_supporters(purchase: Purchase, ledger: Ledger) -> Bool {
  every member: MemberId {
    if ledger.roster.members.has(member) and purchase.request.stance_of(member) == :supports {
      purchase.payments.has(member) and purchase.payments[member].had == spec_left(ledger, member)
    } else {
      not purchase.payments.has(member)
    }
  }
}

fn Ledger.supporters_balances(self, request: Request) -> Map<MemberId, Cents> {
  claim result.values().sum() == backing(self, request)
  claim every member: MemberId {
    result.has(member) == (@roster.members.has(member) and request.stance_of(member) == :supports)
  }

  claim every member, left in result { left == spec_left(self, member) }

  var balances = Map<MemberId, Cents>()
  members = @roster.members.keys()
  for at, member in members {
    invariant balances.values().sum() == members[..at].sum(other => {
      if request.stance_of(other) == :supports { spec_left(self, other) } else { 0 }
    })

    invariant every other: MemberId {
      balances.has(other) == (members[..at].has(other) and request.stance_of(other) == :supports)
    }

    if request.stance_of(member) == :supports { balances[member] = @left(member) }
  }

  balances
}

pub fn Ledger.fund(edit self, request: Request) -> Purchase {
  claim succeeds == (not request.has_objection() and backing(old self, request) >= request.cost())
  claim if fails { identical(self, old self) }
  claim if succeeds {
    identical(self, Ledger { ..old self, purchases: @purchases })
      and identical(@purchases, old @purchases + [result])
      and identical(result.request, request)
      and draws_on_supporters(result, old self)
  }

  // However many others want it, it costs nothing to a member who didn't support it.
  claim every member: MemberId {
    request.stance_of(member) == :supports or spec_left(self, member) == spec_left(old self, member)
  }

  match @verdict(request) {
    :held => fail Refusal.objection_stands
    :short(_) => fail Refusal.falls_short
    :ready(purchase) => {
      @purchases.push(purchase)
      purchase
    }
  }
}

// Its supporters agreed to that much, and whoever would pay is still a member and can afford to.
pub spec fn can_correct(ledger: Ledger, purchase: Purchase, price: Price) -> Bool {
  corrected = purchase.at_price(price) catch _ { return false }
  every member, payment in corrected.payments {
    payment.amount == 0
      or (ledger.roster.members.has(member)
        and payment.amount - purchase.paid_by(member) <= spec_left(ledger, member))
  }
}

// What would happen to a purchase if its price were corrected now.
pub fn Ledger.correction(self, id: RequestId, price: Price) -> Correction {
  spec found = @purchases.first_where(purchase => purchase.request.id == id)
  claim succeeds == (found is some(purchase) and can_correct(self, purchase, price))
  claim if succeeds and found is some(purchase) {
    identical(result.before, purchase) and result.after.request.cost() == price
  }

  purchase = @purchases[@place_of(id)]
  correction = Correction(purchase, price)
  payments = correction.after.payments
  if payments.any((member, payment) => payment.amount > 0 and not @roster.members.has(member)) {
    fail Refusal.payer_has_left
  }

  if payments.any((member, payment) => payment.amount > @left(member) + purchase.paid_by(member)) {
    fail Refusal.payer_falls_short
  }

  correction
}

pub fn Ledger.correct(edit self, id: RequestId, price: Price) -> Correction {
  spec place = old @purchases.find_where(purchase => purchase.request.id == id)
  claim succeeds == (place is some(at) and can_correct(old self, (old @purchases)[at], price))
  claim if fails { identical(self, old self) }
  claim if succeeds and place is some(at) {
    identical(self, Ledger { ..old self, purchases: @purchases })
      and identical(result.before, (old @purchases)[at])
      and identical(
        @purchases,
        (old @purchases)[..at] + [result.after] + (old @purchases)[at + 1..],
      )
      and result.after.request.cost() == price
  }

  claim if succeeds {
    every member: MemberId {
      spec_left(self, member)
        == spec_left(old self, member)
          + result.before.paid_by(member)
          - result.after.paid_by(member)
    }
  }

  correction = @correction(id, price)
  prove every member, _ in @roster.members {
    correction.after.paid_by(member) - correction.before.paid_by(member) <= spec_left(self, member)
  }

  @purchases[@place_of(id)] = correction.after
  correction
}

fn Ledger.place_of(self, id: RequestId) -> Size {
  @purchases.find_where(purchase => purchase.request.id == id) else fail Refusal.gone
}

// Each member gets back exactly what they put in, and the other purchases stay as they were.
pub fn Ledger.withdraw(edit self, id: RequestId) -> Purchase {
  claim succeeds == old @purchases.any(purchase => purchase.request.id == id)
  claim if fails { identical(self, old self) }
  claim if succeeds {
    result.request.id == id and any at in 0..old @purchases.size {
      identical(result, (old @purchases)[at])
        and identical(@purchases, (old @purchases).without(at))
    }
  }

  claim if succeeds {
    every member: MemberId {
      spec_left(self, member) == spec_left(old self, member) + result.paid_by(member)
    }
  }

  @purchases.remove(@place_of(id))
}

// Each payer gets back exactly what they put into an earlier meeting's purchase.
pub fn Ledger.refund(edit self, refund: Refund) {
  proved require was_paid_before(refund.purchase, @roster.next_id)
  claim succeeds
    == (not old @has_refunded(refund.id())
      and spec_total(old self) + refund.purchase.request.cost() <= max_cents)
  claim if fails { identical(self, old self) }
  claim if succeeds {
    identical(self, Ledger { ..old self, refunds: old @refunds + [refund] })
  }

  if @has_refunded(refund.id()) { fail Refusal.already_withdrawn }
  if @total() + refund.purchase.request.cost() > max_cents { fail Refusal.refund_too_large }
  @refunds.push(refund)
}

pub fn Ledger.set_surplus(edit self, surplus: Cents) {
  claim identical(@purchases, old @purchases)

  if surplus + @carried_over() + @total_refunded() > max_cents { fail Refusal.surplus_too_large }
  @require_room((surplus + @leftover) / @roster.members.size)
  @surplus = surplus
}

pub fn Ledger.add_member(edit self, name: Str) {
  claim identical(@purchases, old @purchases)

  @require_room(@share_among(@roster.members.size + 1))
  @roster.add(name)
}

pub fn Ledger.rename_member(edit self, member: MemberId, name: Str) {
  was = @roster.name_of(member)
  @roster.rename(member, name)
  now = @roster.name_of(member)
  @purchases = @purchases.map(purchase => purchase.with_proposer_renamed(was, now))
}

pub fn Ledger.remove_member(edit self, member: MemberId) {
  claim identical(@purchases, old @purchases)

  if @paid_by(member) > 0 { fail Refusal.has_paid }
  @roster.remove(member)

  // With one member fewer, a share can only grow.
  prove (@surplus + @leftover) / @roster.members.size
    >= (@surplus + @leftover) / old @roster.members.size
}

fn Ledger.require_room(self, share: Int) {
  claim succeeds == has_room(self, share)

  if @roster.members.any((member, _) => @paid_by(member) > @own_money(member) + share) {
    fail Refusal.share_too_small
  }
}
