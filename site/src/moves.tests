// Every change that can be made to a meeting, for the tests that play random ones.
import random { Rng }
import ./book { Book }
import ./fixtures { close, january }
import ./meeting { Meeting }
import ./money { Cents }
import ./refund { PurchaseId }
import ./request { Position, RequestId, Stance, Version, Wish }

// There are few members, requests and names, so that moves often meet.
pub type Seat = Int where 0 <= it <= 4
pub type Place = Int where 0 <= it <= 4
pub type Name = ash | bo | di | ed
pub type Reason = unsaid | smoke | noise

// An amount in steps of 67 cents, which seldom divides evenly.
pub data Terms { full: u8, fallback: u8? }

// `withdraw_earlier` names a purchase by its meeting's place in the book, and its own place there.
pub type Move =
  | propose(Terms)
  | revise(Place, Terms, u8?)
  | choose(Place, u8?)
  | mark(Place, Seat, (Stance, Reason)?)
  | everyone(Place)
  | clear(Place)
  | resolve(Place, Seat, Bool)
  | fund(Place)
  | correct(Place, u8)
  | withdraw(Place)
  | withdraw_earlier(Place, Place)
  | put_off(Place)
  | drop(Place)
  | take_up(Place)
  | reorder(Place, Place)
  | add_member(Name)
  | rename_member(Seat, Name)
  | remove_member(Seat)
  | set_surplus(u8)
  | begin_next(u8)

// Prices that are close share a title, so that an edit can change one and not the other.
pub fn version(steps: u8) -> Version {
  Version { title: "Wish {steps / 8}", cost: Int(steps) * 67 + 1 }
}

pub fn surplus(steps: u8) -> Cents { Int(steps) * 201 }

// Some are members from the start, some may join, and one differs from a member only by its case.
const proposers: List<Text> = ["", "Ash", "Bo", "ash", "di"]

pub fn Terms.wish(self) -> Wish {
  Wish {
    full: version(@full),
    fallback: @fallback.map(version),
    proposer: proposers[@full % proposers.size],
  }
}

pub fn position(said: (Stance, Reason)) -> Position {
  Position { stance: said.0, reason: if said.1 == :unsaid { "" } else { said.1.name } }
}

// A place past the last request names a funded one, or one that never was.
pub fn id_at(meeting: Meeting, at: Place) -> RequestId {
  bought = meeting.ledger.purchases.map(purchase => purchase.request.id)
  (meeting.requests.map(request => request.id) + bought).get(at) else 0
}

// A place past the last purchase names a request that isn't funded.
pub fn purchase_at(meeting: Meeting, at: Place) -> RequestId {
  meeting.ledger.purchases.get(at)?.request.id else id_at(meeting, 0)
}

// A place past the last names a purchase that never was.
pub fn earlier_purchase(book: Book, meeting: Place, at: Place) -> PurchaseId {
  (meeting, book.meetings.get(meeting)?.accounts.ledger.purchases.get(at)?.request.id else 0)
}

pub fn play(edit book: Book, edit meeting: Meeting, move: Move) {
  match move {
    :propose(terms) => meeting.propose(terms.wish())
    :revise(at, terms, steps) =>
      meeting.revise(id_at(meeting, at), terms.wish(), steps.map(version))
    :choose(at, steps) => meeting.choose(id_at(meeting, at), steps.map(version))
    :mark(at, member, said) => meeting.mark(id_at(meeting, at), member, said.map(position))
    :everyone(at) => meeting.support_from_rest(id_at(meeting, at))
    :clear(at) => meeting.clear_all_but_objections(id_at(meeting, at))
    :resolve(at, member, supports) => meeting.resolve(id_at(meeting, at), member, "", supports)
    :fund(at) => meeting.fund(id_at(meeting, at))
    :correct(at, steps) => meeting.correct(purchase_at(meeting, at), version(steps).cost)
    :withdraw(at) => meeting.withdraw(purchase_at(meeting, at))
    :withdraw_earlier(place, at) => book.withdraw(edit meeting, earlier_purchase(book, place, at))
    :put_off(at) => meeting.put_off(id_at(meeting, at))
    :drop(at) => meeting.drop(id_at(meeting, at))
    :take_up(at) => meeting.bring_to_floor(id_at(meeting, at))
    :reorder(at, next) => {
      meeting.queue_before(id_at(meeting, at), meeting.requests.get(next)?.id)
    }
    :add_member(name) => meeting.add_member(name.name)
    :rename_member(member, name) => meeting.rename_member(member, name.name)
    :remove_member(member) => meeting.remove_member(member)
    :set_surplus(steps) => meeting.set_details("Elm Farm", january(8), surplus(steps))
    :begin_next(steps) => close(edit book, edit meeting, january(29), surplus(steps))
  }
}

// Whether likely moves withdraw earlier meetings' purchases. If they do, they also begin more
// meetings, so that there are some to withdraw.
pub type Mix = no_refunds | with_refunds

// Moves in about the mix of a real meeting. If every kind were as likely as the others, requests
// would be dropped or objected to before many could be funded.
pub fn likely_moves(seed: Int, count: Size, mix: Mix) -> List<Move> {
  var rng = random.new(seed), moves = List<Move>()
  while moves.size < count { moves.append(likely_run(edit rng, mix)) }
  moves
}

fn likely_run(edit rng: Rng, mix: Mix) -> List<Move> {
  at = Place(min(rng.below(5), rng.below(5)))
  member = Seat(min(rng.below(5), rng.below(5)))
  steps = u8(rng.below(256))
  lower = if rng.chance(0.6) { some(u8(rng.below(Int(steps) + 1))) } else { none }
  (name, reason) = (Name.all[rng.below(4)], Reason.all[rng.below(3)])
  objection = Move.mark(at, member, (:objects, reason))
  resolution = Move.resolve(at, member, rng.chance(0.5))
  match rng.below(if mix == :with_refunds { 68 } else { 55 }) {
    0..=7 => [:propose(Terms { full: steps, fallback: lower })]
    8 => [:revise(at, Terms { full: steps, fallback: lower }, lower)]
    9 => [:revise(at, Terms { full: steps, fallback: lower }, lower.map(it => it / 2))]
    10..=12 => [:choose(at, lower)]
    13..=16 => [:mark(at, member, (:supports, :unsaid))]
    17..=18 => [:mark(at, member, (:stands_aside, reason))]
    19 => [:mark(at, member, none)]
    20 => [objection]
    21..=22 => [objection, :put_off(at), resolution]
    23..=24 => [resolution]
    25..=26 => [:everyone(at)]
    27..=31 => [:everyone(at), :fund(at)]
    32..=33 => [:fund(at)]
    34..=36 => [:withdraw(at)]
    37 => [:clear(at)]
    38..=39 => [:put_off(at)]
    40 => [:drop(at)]
    41 => [:take_up(at)]
    42 => [:reorder(at, Place(rng.below(5)))]
    43..=44 => [:add_member(name)]
    45 => [:rename_member(member, name)]
    46..=47 => [:remove_member(Seat(rng.below(5)))]
    48 => [:set_surplus(steps)]
    49..=51 => [:correct(at, lower else steps)]
    // What a slip gave back may be spent, or a payer removed, before it's put right.
    52 => [:correct(at, 0), :everyone(0), :fund(0), :correct(at, steps)]
    53 => [:correct(at, 0), :remove_member(member), :correct(at, steps / 2)]
    54 => [:begin_next(steps)]
    // The rest are only drawn with refunds.
    55 => [:begin_next(steps)]
    else => [:withdraw_earlier(Place(rng.below(5)), Place(rng.below(2)))]
  }
}
