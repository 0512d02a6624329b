// A request to buy something, and where each member stands on it.
import json { Json }
import ./money { Price }
import ./refusal { Refusal }
import ./split { MemberId }

pub type RequestId = Int

pub type Stance = supports | stands_aside | objects
pub data Position { stance: Stance, reason: Text = "" }

pub data Version { title: Text, cost: Price }

// What was asked for. `fallback` is a cheaper version that the proposer would settle for.
// `proposer` is any text, and stands for a member if it's exactly their name.
pub data Wish { full: Version, fallback: Version? = none, proposer: Text = "", note: Text = "" }

pub type Stage = queued | held | set_aside

// `cheaper` is the version that the meeting has taken up in place of the full one. A member who
// hasn't spoken has no position.
pub type Request {
  pub readonly key id: RequestId,
  pub readonly wish: Wish,
  pub readonly cheaper: Version? = none,
  pub readonly positions: Map<MemberId, Position> = Map(),
  pub readonly stage: Stage = :queued,
}
  claim if @cheaper is some(version) { version.cost < @wish.full.cost }
  // Nothing lifts an objection but resolving it.
  claim every pub method except [resolve] { keeps_objections(old self, self) }

pub Request is Json

pub fn Request.new(id: RequestId, wish: Wish) -> Request { Request { id, wish } }

// The title and the cost are both those of the version that's been taken up.
pub fn Request.title(self) -> Text {
  claim result == if @cheaper is some(version) { version.title } else { @wish.full.title }

  (@cheaper else @wish.full).title
}

pub fn Request.cost(self) -> Price {
  claim result == if @cheaper is some(version) { version.cost } else { @wish.full.cost }

  @cheaper?.cost else @wish.full.cost
}

pub fn Request.stance_of(self, member: MemberId) -> Stance? { @positions.get(member)?.stance }
pub fn Request.reason_of(self, member: MemberId) -> Text { @positions.get(member)?.reason else "" }

pub fn Request.has_objection(self) -> Bool {
  claim result == any member: MemberId { @stance_of(member) == :objects }

  @positions.any((_, position) => position.stance == :objects)
}

pub spec fn keeps_objections(before: Request, after: Request) -> Bool {
  every member: MemberId {
    if before.stance_of(member) == :objects { after.stance_of(member) == :objects }
  }
}

// Nobody is left supporting a higher price than the one that they agreed to.
spec fn keeps_consent(before: Request, after: Request) -> Bool {
  every member: MemberId {
    if after.stance_of(member) == :supports {
      before.stance_of(member) == :supports and after.cost() <= before.cost()
    }
  }
}

// Records where a member stands, or with none, that they haven't said. A stray tap can't lift an
// objection, which takes `resolve`.
pub fn Request.mark(edit self, member: MemberId, position: Position?) {
  claim fails == (old @stance_of(member) == :objects and position?.stance != :objects)
  claim if fails { identical(self, old self) } else { @positions.get(member) == position }
  claim every other: MemberId {
    other == member or @stance_of(other) == old @stance_of(other)
  }

  if @stance_of(member) == :objects and position?.stance != :objects {
    fail Refusal.objection_stands
  }

  @put(member, position)
}

// Lifts one member's objection. They then support the request, or else stand aside.
pub fn Request.resolve(edit self, member: MemberId, now_supports: Bool) {
  claim succeeds == (old @stance_of(member) == :objects)
  claim if succeeds { (@stance_of(member) == :supports) == now_supports }
  claim every other: MemberId {
    other == member or @stance_of(other) == old @stance_of(other)
  }

  if @stance_of(member) != :objects { fail Refusal.gone }
  @put(member, Position { stance: if now_supports { :supports } else { :stands_aside } })
}

fn Request.put(edit self, member: MemberId, position: Position?) {
  if position is some(taken) {
    @positions[member] = taken
  } else {
    @positions.retain((other, _) => other != member)
  }
}

pub fn Request.move_to(edit self, stage: Stage) { @stage = stage }

// Marks those who haven't spoken as supporters.
pub fn Request.support_from_rest(edit self, members: [MemberId]) {
  claim every member, position in old @positions { @positions.get(member) == position }
  claim every member: MemberId {
    old @positions.has(member)
      or @stance_of(member) == if members.has(member) { some(Stance.supports) } else { none }
  }

  for member in members {
    if not @positions.has(member) { @positions[member] = Position { stance: :supports } }
  }
}

pub fn Request.clear_all_but_objections(edit self) {
  claim every _, position in @positions { position.stance == :objects }

  @positions.retain((_, position) => position.stance == :objects)
}

// Sets a withdrawn purchase aside. Its supporters have to be asked again, and those who stood aside
// still do, if they're among the `members`.
pub fn Request.reopen(edit self, members: [MemberId]) {
  @stage = :set_aside
  @positions.retain((member, position) => {
    position.stance == :objects or (position.stance == :stands_aside and members.has(member))
  })
}

// The same version of the same wish, as a new request that's set aside. Nobody has spoken on it.
pub fn Request.anew(self, id: RequestId, proposer: Str) -> Request {
  Request {
    id,
    wish: Wish { ..@wish, proposer },
    cheaper: @cheaper,
    positions: Map(),
    stage: :set_aside,
  }
}

// The same request, once the member who `was` called one thing is `now` called another. Only its
// proposer can differ.
pub fn Request.with_proposer_renamed(self, was: Str, now: Str) -> Request {
  if @wish.proposer == was {
    Request { ..self, wish: Wish { ..@wish, proposer: now } }
  } else {
    self
  }
}

// The same request, with the version that's been taken up at a price that's no higher.
pub fn Request.at_price(self, price: Price) -> Request {
  proved require price <= @cost()
  claim result.cost() == price and result.title() == @title()
  claim identical(result, Request { ..self, wish: result.wish, cheaper: result.cheaper })
  claim if @cheaper is not none { result.wish.full == @wish.full }

  // Unless it's the version that was bought, the fallback stays just if it's still cheaper.
  claim result.wish.fallback == match @wish.fallback {
    none => none
    some(version) if @cheaper == version => result.cheaper
    some(version) if @cheaper is none and version.cost >= price => none
    some(version) => some(version)
  }

  bought = Version { title: @title(), cost: price }
  if @cheaper is not none {
    fallback = if @wish.fallback == @cheaper { some(bought) } else { @wish.fallback }
    return Request { ..self, wish: Wish { ..@wish, fallback }, cheaper: bought }
  }

  fallback = if @wish.fallback is some(version) and version.cost < price {
    some(version)
  } else {
    none
  }

  Request { ..self, wish: Wish { ..@wish, full: bought, fallback } }
}

// Takes up a cheaper version, or with none, goes back to the full one.
pub fn Request.choose(edit self, cheaper: Version?) {
  claim keeps_consent(old self, self)

  require_cheaper(cheaper, @wish.full)
  agreed = @cost()
  @cheaper = cheaper
  if @cost() > agreed { @ask_again() }
}

// Changes what was asked for, and the cheaper version that's been taken up in its place.
pub fn Request.revise(edit self, wish: Wish, cheaper: Version?) {
  claim keeps_consent(old self, self)
  claim every member: MemberId { @stance_of(member) != :supports or @title() == old @title() }

  require_cheaper(wish.fallback, wish.full)
  require_cheaper(cheaper, wish.full)
  (named, agreed) = (@title(), @cost())
  (@wish, @cheaper) = (wish, cheaper)
  if @title() != named or @cost() > agreed { @ask_again() }
}

pub fn require_cheaper(version: Version?, full: Version) {
  if version is some(other) and other.cost >= full.cost { fail Refusal.not_cheaper }
}

fn Request.ask_again(edit self) {
  @positions.retain((_, position) => position.stance != :supports)
}
