// The surplus, the members' equal shares of it, and what's been bought. No balance is stored. Each
// is worked out from the purchases, so the two can't disagree.
import json { Json }
import ./books { books_balance }
import ./money { Cents }
import ./purchase { Purchase }
import ./refusal { Refusal }
import ./request { Request, RequestId }
import ./roster { Roster }
import ./split { MemberId }

pub type Ledger {
  pub readonly surplus: Cents,
  pub readonly roster: Roster,
  pub readonly purchases: List<Purchase> = [],
}
  claim @roster.members.size >= 1
  // Nobody has paid more than their share.
  // allow(slow-guard): a meeting has at most a few hundred members and purchases.
  claim every member, _ in @roster.members {
    spent(@purchases, member) <= @surplus / @roster.members.size
  }
  // Everyone who has paid is still a member.
  claim every purchase in @purchases {
    every member, payment in purchase.payments {
      payment.amount == 0 or @roster.members.has(member)
    }
  }

pub Ledger is Json

pub spec fn spent(purchases: [Purchase], member: MemberId) -> Int {
  claim result >= 0

  purchases.sum(purchase => purchase.paid_by(member))
}

// What a member has left, in the words of the rule.
pub spec fn balance(ledger: Ledger, member: MemberId) -> Int {
  ledger.surplus / ledger.roster.members.size - spent(ledger.purchases, member)
}

// A share of this size would cover what each member has already paid.
pub spec fn has_room(ledger: Ledger, share: Int) -> Bool {
  every member, _ in ledger.roster.members { spent(ledger.purchases, member) <= share }
}

// What a request's supporters have left between them.
pub spec fn backing(ledger: Ledger, request: Request) -> Int {
  ledger.roster.members.keys().sum(member => {
    if request.stance_of(member) == :supports { balance(ledger, member) } else { 0 }
  })
}

pub fn Ledger.new(surplus: Cents, take roster: Roster) -> Ledger {
  if roster.members.is_empty() { fail Refusal.no_members }
  Ledger { surplus, roster }
}

// Shares are exactly equal, so the cents that won't divide belong to nobody, and aren't spent.
pub fn Ledger.share(self) -> Cents {
  claim 0 <= @surplus - result * @roster.members.size < @roster.members.size

  @surplus / @roster.members.size
}

pub fn Ledger.odd_cents(self) -> Int {
  claim @share() * @roster.members.size + result == @surplus

  @surplus % @roster.members.size
}

pub fn Ledger.paid_by(self, member: MemberId) -> Int {
  claim result == spent(@purchases, member)

  @purchases.sum(purchase => purchase.paid_by(member))
}

pub fn Ledger.left(self, member: MemberId) -> Cents {
  claim result == balance(self, member)

  @share() - @paid_by(member)
}

// What the purchases cost, which is just what the members have paid between them.
pub fn Ledger.total_spent(self) -> Int {
  claim result == @roster.members.keys().sum(member => spent(@purchases, member))

  proof books_balance(self)
  @purchases.sum(purchase => purchase.request.cost())
}

// What the members have left between them, and the odd cents.
pub fn Ledger.unspent(self) -> Cents {
  claim result == @surplus - @roster.members.keys().sum(member => spent(@purchases, member))
  claim result == @roster.members.keys().sum(member => balance(self, member)) + @odd_cents()

  @surplus - @total_spent()
}

// What would happen to a request if the meeting decided it now.
pub type Verdict = held | short(available: Int) | ready(Purchase)

pub fn Ledger.verdict(self, request: Request) -> Verdict {
  claim (result is :held) == request.has_objection()
  claim if result is :short(available) { available == backing(self, request) < request.cost() }
  claim if result is :ready(purchase) {
    identical(purchase.request, request)
      and backing(self, request) >= request.cost()
      and draws_on_supporters(purchase, self)
  }

  if request.has_objection() { return :held }
  balances = @supporters_balances(request)
  available = balances.values().sum()
  if available < request.cost() { :short(available) } else { :ready(Purchase(request, balances)) }
}

// Every supporter is in the split, with just what they have left, and nobody else is.
pub spec fn draws_on_supporters(purchase: Purchase, ledger: Ledger) -> Bool {
  every member: MemberId {
    if ledger.roster.members.has(member) and purchase.request.stance_of(member) == :supports {
      purchase.payments.has(member) and purchase.payments[member].had == balance(ledger, member)
    } else {
      not purchase.payments.has(member)
    }
  }
}

fn Ledger.supporters_balances(self, request: Request) -> Map<MemberId, Cents> {
  claim result.values().sum() == backing(self, request)
  claim every member: MemberId {
    result.has(member) == (@roster.members.has(member) and request.stance_of(member) == :supports)
  }

  claim every member, left in result { left == balance(self, member) }

  var balances = Map<MemberId, Cents>()
  members = @roster.members.keys()
  for at, member in members {
    invariant balances.values().sum() == members[..at].sum(other => {
      if request.stance_of(other) == :supports { balance(self, other) } else { 0 }
    })

    invariant every other: MemberId {
      balances.has(other) == (members[..at].has(other) and request.stance_of(other) == :supports)
    }

    if request.stance_of(member) == :supports { balances[member] = @left(member) }
  }

  balances
}

pub fn Ledger.fund(edit self, request: Request) -> Purchase {
  claim succeeds == (not request.has_objection() and backing(old self, request) >= request.cost())
  claim if fails { identical(self, old self) }
  claim if succeeds {
    identical(self, Ledger { ..old self, purchases: @purchases })
      and identical(@purchases, old @purchases + [result])
      and identical(result.request, request)
      and draws_on_supporters(result, old self)
  }

  // However many others want it, it costs nothing to a member who didn't support it.
  claim every member: MemberId {
    request.stance_of(member) == :supports or balance(self, member) == balance(old self, member)
  }

  match @verdict(request) {
    :held => fail Refusal.objection_stands
    :short(_) => fail Refusal.falls_short
    :ready(purchase) => {
      @purchases.push(purchase)
      purchase
    }
  }
}

// Each member gets back exactly what they put in, and the other purchases stay as they were.
pub fn Ledger.withdraw(edit self, id: RequestId) -> Purchase {
  claim succeeds == old @purchases.any(purchase => purchase.request.id == id)
  claim if fails { identical(self, old self) }
  claim if succeeds {
    result.request.id == id and any at in 0..old @purchases.size {
      identical(result, (old @purchases)[at])
        and identical(@purchases, (old @purchases).without(at))
    }
  }

  claim if succeeds {
    every member: MemberId {
      balance(self, member) == balance(old self, member) + result.paid_by(member)
    }
  }

  @purchases.remove(
    @purchases.find_where(purchase => purchase.request.id == id) else fail Refusal.gone
  )
}

pub fn Ledger.set_surplus(edit self, surplus: Cents) {
  claim identical(@purchases, old @purchases)

  @require_room(surplus / @roster.members.size)
  @surplus = surplus
}

pub fn Ledger.add_member(edit self, name: Str) {
  claim identical(@purchases, old @purchases)

  @require_room(@surplus / (@roster.members.size + 1))
  @roster.add(name)
}

pub fn Ledger.rename_member(edit self, member: MemberId, name: Str) {
  claim identical(@purchases, old @purchases)

  @roster.rename(member, name)
}

pub fn Ledger.remove_member(edit self, member: MemberId) {
  claim identical(@purchases, old @purchases)

  if @paid_by(member) > 0 { fail Refusal.has_paid }
  @roster.remove(member)
}

fn Ledger.require_room(self, share: Int) {
  claim succeeds == has_room(self, share)

  if @roster.members.any((member, _) => @paid_by(member) > share) { fail Refusal.share_too_small }
}
