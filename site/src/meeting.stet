// A whole meeting: its money, its requests, and the record of what it decided.
import json { Json }
import time { Date }
import unicode
import ./changes {
  adds_no_support, asks_again_if, changes_one_position, find, follows_name, inserting_hides_nothing,
  is_cheaper, keeps_terms, keeps_what_is_said, leaves_the_others, objections_stand,
  purchase_follows_name, said, supports_same_titles, words_stand,
}
import ./correction { only_supporters_pay }
import ./event { Event, Resolution, event_follows_name }
import ./ledger {
  Ledger, backing, can_correct, draws_on_supporters, has_room, spec_carried_over,
  spec_carries_over_from, spec_left, spec_paid_by, spec_refunds_of, spec_savings_of, spec_total,
  spec_total_refunded, spec_unspent, spec_waiting, was_paid_before,
}
import ./money { Cents, Price, max_cents }
import ./purchase { Purchase, draws_on_the_same }
import ./record {
  adds_up, any_purchase_adds_up, correcting_adds_up, has_every_funding, refunds_in,
  renaming_adds_up, renaming_keeps_refunds, withdrawing_adds_up,
}
import ./refund { Refund }
import ./refusal { Refusal }
import ./request { Position, Request, RequestId, Stage, Version, Wish, require_cheaper }
import ./roster { Roster, is_free, reuses_no_id }
import ./split { MemberId, total_of }

// `requests` has those that aren't funded, in the order of the queue. The ledger has the others.
pub type Meeting {
  pub readonly commune: Text,
  pub readonly date: Date,
  pub readonly ledger: Ledger,
  pub readonly requests: List<Request> = [],
  pub readonly events: List<Event> = [],
  next_id: RequestId = 1,
}
  // Each request is in one place, so none can be funded twice.
  // allow(slow-guard): a meeting has at most a few hundred requests.
  claim every request in @requests {
    is_listed_once(request.id, @requests, @ledger.purchases, @next_id)
  }
  // allow(slow-guard): a meeting has at most a few hundred purchases.
  claim every purchase in @ledger.purchases {
    is_listed_once(purchase.request.id, @requests, @ledger.purchases, @next_id)
  }
  // Only members have a say, so a newcomer can't inherit anyone's support.
  // allow(slow-guard): a meeting has at most a few hundred members and requests.
  claim every request in @requests {
    every member, _ in request.positions { @ledger.roster.members.has(member) }
  }
  // No supporter is left out of a split.
  // allow(slow-guard): a meeting has at most a few hundred members and purchases.
  claim every purchase in @ledger.purchases {
    every member, position in purchase.request.positions {
      position.stance != :supports or purchase.payments.has(member)
    }
  }
  // The purchases are just those that the record says were funded and not withdrawn, as it last
  // corrected them.
  // allow(slow-guard): a meeting has at most a few hundred purchases and events.
  claim has_every_funding(@events, @ledger.purchases)
  // allow(slow-guard): a meeting has at most a few hundred purchases and events.
  claim adds_up(@events, @ledger.purchases)
  // So are the refunds.
  claim refunds_in(@events) == @ledger.refunds
  // A change that's refused changes nothing.
  claim every pub method {
    if fails { identical(self, old self) }
  }
  // Only funding, correcting and withdrawing move any money, until the next meeting begins. A
  // balance depends on the purchases, the refunds, the surplus, what was carried over and the
  // members, so each of those has a claim. Here and below, `rename_member` claims that it changes
  // only a proposer.
  claim every pub method except [fund, correct, withdraw, rename_member, begin_next] {
    identical(@ledger.purchases, old @ledger.purchases)
  }
  claim every pub method except [refund, begin_next] {
    identical(@ledger.refunds, old @ledger.refunds)
  }
  claim every pub method except [set_details, begin_next] { @ledger.surplus == old @ledger.surplus }
  claim every pub method except [begin_next] {
    @ledger.leftover == old @ledger.leftover and identical(@ledger.savings, old @ledger.savings)
  }
  claim every pub method except [add_member, rename_member, remove_member] {
    identical(@ledger.roster, old @ledger.roster)
  }
  // Nobody joins under an id that has been used, so a leaver's refund can't go to a newcomer.
  claim every pub method { reuses_no_id(@ledger.roster, old @ledger.roster) }
  // So talking about a request, holding it or moving it never costs anyone a cent.
  claim every pub method except [
    fund,
    correct,
    withdraw,
    refund,
    begin_next,
    set_details,
    add_member,
    remove_member,
  ] {
    every member: MemberId { spec_left(@ledger, member) == spec_left(old @ledger, member) }
  }
  // An objection stands until it's resolved, unless its request is dropped altogether.
  claim every pub method except [resolve, drop] { objections_stand(old @requests, @requests) }
  // Its words stand too. A tap may reword the one objection that it's about.
  claim every pub method except [mark, resolve, drop] { words_stand(old @requests, @requests) }
  // Until the next meeting begins, the record is only added to, but for a proposer's new name.
  claim every pub method except [rename_member, begin_next] {
    @events.size >= old @events.size and identical(@events[..old @events.size], old @events)
  }
  // No other change loses a request or touches its price, so a tap is for the price that stood.
  claim every pub method except [revise, choose, fund, drop, rename_member, begin_next] {
    keeps_terms(old @requests, @requests)
  }
  // Support comes only from a tap, "The rest support" or a resolved objection, and no other change
  // leaves anyone supporting a higher price. Those three say just whose support they record.
  claim every pub method except [mark, support_from_rest, resolve] {
    adds_no_support(old @requests, @requests)
  }
  // Only taking up a cheaper version carries support over to another title. An edit never does.
  claim every pub method except [mark, support_from_rest, resolve, choose] {
    supports_same_titles(old @requests, @requests)
  }

pub Meeting is Json

spec fn is_listed_once(
  id: RequestId,
  requests: [Request],
  purchases: [Purchase],
  next_id: RequestId,
) -> Bool {
  id < next_id
    and requests.count(request => request.id == id)
        + purchases.count(purchase => purchase.request.id == id)
      == 1
}

pub fn Meeting.new(commune: Str, date: Date, surplus: Cents, names: [Text]) -> Meeting {
  // Everyone who's named is a member, and starts with an equal share of the whole surplus. Nothing
  // is carried over.
  claim if succeeds {
    result.ledger.roster.members.values() == names.map(name => Text(unicode.trim(name)))
      and result.ledger.surplus == surplus
      and spec_carried_over(result.ledger) == 0
      and every member: MemberId { spec_left(result.ledger, member) == surplus / names.size }
  }

  Meeting { commune, date, ledger: Ledger(surplus, Roster(names)) }
}

pub fn Meeting.name_of(self, member: MemberId) -> Text { @ledger.roster.name_of(member) }

pub fn Meeting.at_stage(self, stage: Stage) -> List<Request> {
  @requests.filter(request => request.stage == stage)
}

// The request that the meeting is considering is the first in the queue.
pub fn Meeting.on_the_floor(self) -> Request? {
  @requests.first_where(request => request.stage == :queued)
}

pub fn Meeting.is_held(self, id: RequestId) -> Bool {
  @requests.any(request => request.id == id and request.stage == :held)
}

pub fn Meeting.is_funded(self, id: RequestId) -> Bool {
  @ledger.purchases.any(purchase => purchase.request.id == id)
}

// A removal is always in the record, even while the meeting is only being set up.
pub fn Meeting.has_decided_anything(self) -> Bool { @events.any(event => event is not :removed(_)) }

fn Meeting.place_of(self, id: RequestId) -> Size {
  @requests.find_where(request => request.id == id) else fail Refusal.gone
}

pub fn Meeting.propose(edit self, wish: Wish) {
  claim succeeds == is_cheaper(wish.fallback, wish.full)
  claim if succeeds {
    @requests.last() is some(request) and request.wish == wish and request.cost() == wish.full.cost
  }

  claim keeps_what_is_said(old @requests, @requests)

  require_cheaper(wish.fallback, wish.full)
  @requests.push(Request(@next_id, wish))
  @next_id += 1
}

pub fn Meeting.revise(edit self, id: RequestId, wish: Wish, cheaper: Version?) {
  claim succeeds
    == (find(old @requests, id) is not none
      and is_cheaper(wish.fallback, wish.full)
      and is_cheaper(cheaper, wish.full))
  claim if succeeds and find(old @requests, id) is some(earlier) {
    find(@requests, id) is some(later)
      and later.wish == wish
      and later.cheaper == cheaper
      and asks_again_if(
        later.cost() > earlier.cost() or later.title() != earlier.title(),
        earlier,
        later,
      )
  }

  claim leaves_the_others(old @requests, @requests, id)

  @requests[@place_of(id)].revise(wish, cheaper)
}

pub fn Meeting.choose(edit self, id: RequestId, cheaper: Version?) {
  spec found = find(old @requests, id)
  claim succeeds == (found is some(earlier) and is_cheaper(cheaper, earlier.wish.full))
  claim if succeeds and found is some(earlier) {
    find(@requests, id) is some(later)
      and later.wish == earlier.wish
      and later.cheaper == cheaper
      and asks_again_if(later.cost() > earlier.cost(), earlier, later)
  }

  // A version that's offered to supporters who fall short is always accepted, and they can cover
  // it.
  claim if found is some(earlier)
      and cheaper is some(version)
      and version.cost <= backing(old @ledger, earlier) < earlier.cost() {
    succeeds and find(@requests, id) is some(later) and backing(@ledger, later) >= later.cost()
  }

  claim leaves_the_others(old @requests, @requests, id)

  @requests[@place_of(id)].choose(cheaper)
}

pub fn Meeting.mark(edit self, id: RequestId, member: MemberId, position: Position?) {
  claim succeeds
    == (old @ledger.roster.members.has(member)
      and find(old @requests, id) is some(request)
      and (request.stance_of(member) != :objects or position?.stance == :objects))
  claim if succeeds { said(@requests, id, member) == position }
  claim changes_one_position(old @requests, @requests, id, member)

  if not @ledger.roster.members.has(member) { fail Refusal.gone }
  @requests[@place_of(id)].mark(member, position)
}

pub fn Meeting.support_from_rest(edit self, id: RequestId) {
  claim succeeds == (find(old @requests, id) is not none)

  // Members who hadn't spoken on this request now support it, and nothing else that's said changes.
  claim if succeeds {
    every other_id: RequestId {
      every member: MemberId {
        if other_id == id
            and @ledger.roster.members.has(member)
            and said(old @requests, id, member) is none {
          said(@requests, id, member)?.stance == :supports
        } else {
          said(@requests, other_id, member) == said(old @requests, other_id, member)
        }
      }
    }
  }

  @requests[@place_of(id)].support_from_rest(@ledger.roster.members.keys())
}

pub fn Meeting.clear_all_but_objections(edit self, id: RequestId) {
  @requests[@place_of(id)].clear_all_but_objections()
}

// A held request rejoins the end of the queue once its last objection is resolved.
pub fn Meeting.resolve(
  edit self,
  id: RequestId,
  member: MemberId,
  outcome: Str,
  now_supports: Bool,
) {
  claim succeeds == (said(old @requests, id, member)?.stance == :objects)
  claim if succeeds {
    said(@requests, id, member)?.stance == if now_supports { :supports } else { :stands_aside }
  }

  claim changes_one_position(old @requests, @requests, id, member)

  // The objection's words go into the record.
  claim if succeeds {
    @events.last() is some(:resolved(resolution))
      and resolution.member == member
      and resolution.concern == said(old @requests, id, member)?.reason
      and resolution.outcome == outcome
      and resolution.now_supports == now_supports
  }

  edit request = @requests[@place_of(id)]
  (title, concern) = (request.title(), request.reason_of(member))
  request.resolve(member, now_supports)
  is_released = request.stage == :held and not request.has_objection()
  @events.push(:resolved(Resolution { title, member, concern, outcome, now_supports }))
  if is_released { @queue_before(id, none) }
}

pub fn Meeting.fund(edit self, id: RequestId) {
  spec found = find(old @requests, id)
  claim succeeds
    == (found is some(request)
      and not request.has_objection()
      and backing(old @ledger, request) >= request.cost())
  claim if succeeds and found is some(request) {
    @ledger.purchases.last() is some(purchase)
      and identical(@ledger.purchases, old @ledger.purchases + [purchase])
      and identical(purchase.request, request)
      and identical(purchase.agreed(), request)
      and identical(@events, old @events + [:funded(purchase)])
      and draws_on_supporters(purchase, old @ledger)
      and every member: MemberId {
        spec_left(@ledger, member) == spec_left(old @ledger, member) - purchase.paid_by(member)
      }
  }

  claim leaves_the_others(old @requests, @requests, id)

  // It costs nothing to a member who didn't support it.
  claim if succeeds and found is some(request) {
    every member: MemberId {
      request.stance_of(member) == :supports
        or spec_left(@ledger, member) == spec_left(old @ledger, member)
    }
  }

  place = @place_of(id)
  purchase = @ledger.fund(@requests[place])
  proof any_purchase_adds_up(purchase, @events, old @ledger.purchases)
  @events.push(:funded(purchase))
  _ = @requests.remove(place)
}

// Corrects one of this meeting's purchases to the price on its receipt.
pub fn Meeting.correct(edit self, id: RequestId, price: Price) {
  spec before = old @ledger.purchases
  spec place = before.find_where(purchase => purchase.request.id == id)
  claim succeeds == (place is some(at) and can_correct(old @ledger, before[at], price))
  claim if place is some(at) and price == before[at].request.cost() {
    succeeds and identical(self, old self)
  }

  // No other purchase changes, and nor does any request.
  claim @ledger.purchases.size == before.size and every at, purchase in before {
    purchase.request.id == id or identical(@ledger.purchases[at], purchase)
  }

  claim identical(@requests, old @requests)

  // The same supporters pay just that price, and each balance changes by the difference.
  claim if succeeds and place is some(at) {
    total_of(@ledger.purchases[at].payments) == price
      and @ledger.purchases[at].agreed() == before[at].agreed()
      and draws_on_the_same(@ledger.purchases[at], before[at])
      and every member: MemberId {
        spec_left(@ledger, member)
          == spec_left(old @ledger, member)
            + before[at].paid_by(member)
            - @ledger.purchases[at].paid_by(member)
      }
  }

  claim if succeeds and place is some(at) and price != before[at].request.cost() {
    @events.last() is some(:corrected(correction))
      and identical(@events, old @events + [:corrected(correction)])
      and identical(correction.before, before[at])
      and identical(correction.after, @ledger.purchases[at])
      and correction.after.request == before[at].agreed().at_price(price)
  }

  // It can't charge the supporters more than they agreed to, or touch anyone else's money.
  claim if place is some(at) {
    total_of(@ledger.purchases[at].payments) <= before[at].agreed().cost()
      and every member: MemberId {
        before[at].agreed().stance_of(member) == :supports
          or spec_left(@ledger, member) == spec_left(old @ledger, member)
      }
  }

  correction = @ledger.correct(id, price)
  proof only_supporters_pay(correction)  // So nobody else's balance changes.
  if not correction.changes_price() {
    // So the record still agrees with the purchases. Without this, that takes a long search.
    prove identical(@ledger.purchases, before)
    return
  }

  proof correcting_adds_up(correction, @events, before, @ledger.purchases)
  @events.push(:corrected(correction))
}

// The request is set aside, and its supporters have to be asked again if it comes back.
pub fn Meeting.withdraw(edit self, id: RequestId) {
  spec found = old @ledger.purchases.first_where(purchase => purchase.request.id == id)
  claim succeeds == (found is not none)
  claim if found is some(purchase) { identical(@events, old @events + [:withdrawn(purchase)]) }
  claim if found is some(purchase) {
    every member: MemberId {
      spec_left(@ledger, member) == spec_left(old @ledger, member) + purchase.paid_by(member)
    }
  }

  // It has the versions and prices that were bought, after any correction.
  claim if found is some(purchase) {
    @requests.last() is some(request)
      and request.wish == purchase.request.wish
      and request.cheaper == purchase.request.cheaper
  }

  // Members who stood aside still do, in the same words, and nobody else has a position.
  claim if found is some(purchase) {
    @requests.last() is some(request)
      and request.id == id
      and request.stage == :set_aside
      and every member: MemberId {
        if @ledger.roster.members.has(member)
            and purchase.request.stance_of(member) == :stands_aside {
          request.positions.get(member) == purchase.request.positions.get(member)
        } else {
          not request.positions.has(member)
        }
      }
  }

  purchase = @ledger.withdraw(id)
  proof withdrawing_adds_up(purchase, @events, old @ledger.purchases, @ledger.purchases)
  var request = copy purchase.request
  prove every member: MemberId { request.stance_of(member) != :objects }
  request.reopen(@ledger.roster.members.keys())
  @requests.push(request)
  @events.push(:withdrawn(purchase))
}

// Withdraws an earlier meeting's purchase. Only the book can say that there was one, so the page
// goes through `Book.withdraw`, which also finds what its `proposer` is called now.
pub fn Meeting.refund(edit self, refund: Refund, proposer: Str) {
  proved require was_paid_before(refund.purchase, @ledger.roster.next_id)
  spec bought = refund.purchase.request
  claim succeeds
    == (not old @ledger.has_refunded(refund.id())
      and spec_total(old @ledger) + bought.cost() <= max_cents)
  claim if succeeds {
    identical(@ledger.refunds, old @ledger.refunds + [refund])
      and identical(@events, old @events + [:refunded(refund)])
  }

  // The request is set aside as the version that was bought, with nobody's position.
  claim if succeeds {
    @requests.last() is some(request)
      and identical(@requests, old @requests + [request])
      and request.wish == Wish { ..bought.wish, proposer }
      and request.cheaper == bought.cheaper
      and request.stage == :set_aside
      and request.positions.is_empty()
  }

  @ledger.refund(refund)
  @requests.push(refund.purchase.request.anew(@next_id, proposer))
  @next_id += 1
  @events.push(:refunded(refund))
}

// Takes a request out of the queue unfunded. It's held if anyone objects, and otherwise set aside.
pub fn Meeting.put_off(edit self, id: RequestId) {
  spec found = find(old @requests, id)
  claim succeeds == (found?.stage == :queued)
  claim if succeeds and found is some(request) {
    find(@requests, id)?.stage == if request.has_objection() { :held } else { :set_aside }
  }

  claim keeps_what_is_said(old @requests, @requests)

  edit request = @requests[@place_of(id)]
  if request.stage != :queued { fail Refusal.gone }
  is_held = request.has_objection()
  request.move_to(if is_held { :held } else { :set_aside })
  @events.push(if is_held { :held(request) } else { :set_aside(request) })
}

// Forgets a request. If anyone objected, the minutes say what became of it.
pub fn Meeting.drop(edit self, id: RequestId) {
  claim objections_stand(old @requests.filter(other => other.id != id), @requests)
  claim succeeds == (find(old @requests, id) is not none)
  claim find(@requests, id) is none and leaves_the_others(old @requests, @requests, id)
  claim if find(old @requests, id) is some(request) and request.has_objection() {
    @events.last() is some(:dropped(recorded)) and identical(recorded, request)
  }

  request = @requests.remove(@place_of(id))
  if request.has_objection() { @events.push(:dropped(request)) }
}

// Puts a request in the queue just ahead of another, or with none, at the end.
pub fn Meeting.queue_before(edit self, id: RequestId, next: RequestId?) {
  claim succeeds == (find(old @requests, id) is not none)
  claim keeps_what_is_said(old @requests, @requests)
  claim identical(@events, old @events)

  var request = @requests.remove(@place_of(id))
  request.move_to(:queued)
  place = @requests.find_where(other => other.id == next) else @requests.size
  proof inserting_hides_nothing(@requests, place, request)
  @requests.insert(place, request)
}

pub fn Meeting.bring_to_floor(edit self, id: RequestId) {
  claim succeeds == (find(old @requests, id) is not none)
  claim keeps_what_is_said(old @requests, @requests)

  var request = @requests.remove(@place_of(id))
  request.move_to(:queued)
  @requests.insert(0, request)
}

pub fn Meeting.set_details(edit self, commune: Str, date: Date, surplus: Cents) {
  claim succeeds
    == (surplus + spec_carried_over(old @ledger) + spec_total_refunded(old @ledger.refunds)
        <= max_cents
      and has_room(old @ledger, (surplus + @ledger.leftover) / @ledger.roster.members.size))
  claim if succeeds {
    @ledger.surplus == surplus and @commune == commune and @date == date
  }

  claim identical(@requests, old @requests)

  share = @ledger.share()
  @ledger.set_surplus(surplus)
  (@commune, @date) = (commune, date)
  @record_change_from(share)
}

pub fn Meeting.add_member(edit self, name: Str) {
  spec before = old @ledger.roster.members
  claim succeeds
    == (is_free(name, old @ledger.roster, none)
      and has_room(old @ledger, (@ledger.surplus + @ledger.leftover) / (before.size + 1)))
  claim if succeeds {
    @ledger.roster.members.size == before.size + 1
      and every member, known_as in before { @ledger.roster.members.get(member) == known_as }
      and @ledger.roster.members.any(
        (member, known_as) => not before.has(member) and known_as == unicode.trim(name)
      )
  }

  // The newcomer has no savings or refunds, has paid for nothing, and supports nothing.
  claim every member, _ in @ledger.roster.members {
    before.has(member)
      or (spec_savings_of(@ledger.savings, member) == 0
        and spec_refunds_of(@ledger.refunds, member) == 0
        and spec_paid_by(@ledger.purchases, member) == 0
        and @requests.all(request => request.stance_of(member) is none))
  }

  claim identical(@requests, old @requests)

  share = @ledger.share()
  @ledger.add_member(name)
  @record_change_from(share)
}

pub fn Meeting.rename_member(edit self, member: MemberId, name: Str) {
  spec before = old @ledger.roster.members
  claim succeeds == (before.has(member) and is_free(name, old @ledger.roster, member))
  claim if succeeds { @ledger.roster.members.get(member) == unicode.trim(name) }
  claim every other: MemberId {
    other == member or @ledger.roster.members.get(other) == before.get(other)
  }

  // What they asked for has their new name, in the queue, the purchases and the record. Nothing
  // else in those changes.
  spec was = (old self).name_of(member)
  spec purchases = old @ledger.purchases
  claim @requests.size == old @requests.size and every at, earlier in old @requests {
    follows_name(earlier, @requests[at], was, @name_of(member))
  }

  claim @ledger.purchases.size == purchases.size and every at, earlier in purchases {
    purchase_follows_name(earlier, @ledger.purchases[at], was, @name_of(member))
  }

  claim @events.size == old @events.size and every at, earlier in old @events {
    event_follows_name(earlier, @events[at], was, @name_of(member))
  }

  old_name = @name_of(member)
  @ledger.rename_member(member, name)
  new_name = @ledger.roster.name_of(member)
  proof renaming_adds_up(@events, purchases, old_name, new_name)
  proof renaming_keeps_refunds(@events, old_name, new_name)
  @requests = @requests.map(request => request.with_proposer_renamed(old_name, new_name))
  @events = @events.map(event => event.with_proposer_renamed(old_name, new_name))
}

// Removing a member is no way round their objection.
pub fn Meeting.remove_member(edit self, member: MemberId) {
  spec before = old @ledger.roster.members
  claim succeeds
    == (before.has(member)
      and before.size > 1
      and spec_paid_by(old @ledger.purchases, member) == 0
      and not old @requests.any(request => request.stance_of(member) == :objects))
  claim if succeeds { not @ledger.roster.members.has(member) }
  claim every other: MemberId {
    other == member or @ledger.roster.members.get(other) == before.get(other)
  }

  // The record says who it was.
  claim if succeeds {
    @events.get(old @events.size) is some(:removed(leaver))
      and leaver == member
      and @name_of(member) == before[member]
  }

  if @requests.any(request => request.stance_of(member) == :objects) { fail Refusal.has_objection }
  share = @ledger.share()
  @ledger.remove_member(member)
  for edit request in @requests { request.mark(member, none) }
  @events.push(:removed(member))
  @record_change_from(share)
}

// Until something has been decided, a change to the shares is only part of setting up.
fn Meeting.record_change_from(edit self, before: Cents) {
  after = @ledger.share()
  if after != before and @has_decided_anything() { @events.push(:shares_changed(before, after)) }
}

// Everyone keeps what they have left, and gets an equal share on top. Requests that weren't funded
// carry over at their full price, with their objections and no other positions, and those set aside
// rejoin the queue.
pub fn Meeting.begin_next(edit self, date: Date, surplus: Cents) {
  spec members = old @ledger.roster.members
  claim succeeds == (surplus + spec_unspent(old @ledger) <= max_cents)
  claim if succeeds { @ledger.purchases.is_empty() and @ledger.surplus == surplus }
  claim if succeeds {
    every member, _ in members {
      spec_savings_of(@ledger.savings, member) == spec_left(old @ledger, member)
        and spec_left(@ledger, member)
          == spec_left(old @ledger, member) + (surplus + spec_waiting(old @ledger)) / members.size
    }
  }

  // No cent is lost or counted twice on the way from one meeting to the next.
  claim if succeeds { spec_total(@ledger) == spec_unspent(old @ledger) + surplus }
  claim if succeeds {
    spec_carries_over_from(@ledger, old @ledger) and @ledger.refunds.is_empty()
  }

  @ledger = @ledger.next(surplus)
  (@date, @events) = (date, [])
  @requests.sort_by(request => request.stage == :set_aside)
  for edit request in @requests {
    // Without this, the proof takes a long search.
    invariant words_stand(old @requests, @requests)
    invariant every other in @requests {
      every member, _ in other.positions { @ledger.roster.members.has(member) }
    }

    request.clear_all_but_objections()
    request.choose(none)
    if request.stage == :set_aside { request.move_to(:queued) }
  }
}
