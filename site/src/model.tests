// A slow, plain meeting, written from the brief and the README, which the real one has to agree
// with. It keeps a purse for each member and passes a hat. It must not call the real rules, since a
// slip there would then be in both.
import ./book { Book }
import ./fixtures { small_meeting }
import ./meeting { Meeting }
import ./money { Price }
import ./moves {
  Move, earlier_purchase, id_at, likely_moves, play, position, purchase_at, surplus, version,
}
import ./request { Position, Request, RequestId, Stage, Stance, Version, Wish }
import ./split { MemberId }

data Item {
  id: RequestId,
  wish: Wish,
  cheaper: Version? = none,
  said: Map<MemberId, Position> = Map(),
  stage: Stage = :queued,
}

// `agreed` is the item as it was funded, and `had` is what each supporter had then.
data Receipt { item: Item, paid: Map<MemberId, Int>, agreed: Item, had: Map<MemberId, Int> }
data Purse { name: Text, left: Int, savings: Int = 0, refunds: Int = 0 }

// `items` is in the order of the queue. `top_up` was added to this surplus, and `tin` holds what
// leavers had saved or got back. `drawers` has each past meeting's receipts, until they're
// refunded, and `askers` has the member who had asked for each when its meeting closed.
data Model {
  surplus: Int,
  top_up: Int = 0,
  tin: Int = 0,
  purses: Map<MemberId, Purse>,
  items: List<Item>,
  receipts: List<Receipt>,
  drawers: List<List<Receipt>> = [],
  askers: Map<(Size, RequestId), MemberId> = Map(),
  last_item: RequestId = 0,
  last_member: MemberId = 0,
}

type Refused {}

fn insist(is_allowed: Bool) {
  if not is_allowed { fail Refused {} }
}

fn Item.price(self) -> Int { (@cheaper else @wish.full).cost }
fn Item.name(self) -> Text { (@cheaper else @wish.full).title }
fn Item.is_blocked(self) -> Bool { @said.any((_, said) => said.stance == :objects) }
fn Item.says(self, member: MemberId, stance: Stance) -> Bool { @said.get(member)?.stance == stance }
fn Item.forget_taps(edit self) { @said.retain((_, said) => said.stance == :objects) }
fn Item.forget_support(edit self) { @said.retain((_, said) => said.stance != :supports) }

fn Item.reprice(edit self, wish: Wish, cheaper: Version?) {
  for lesser in [wish.fallback, cheaper] { insist((lesser?.cost else 0) < wish.full.cost) }
  agreed = @price()
  (@wish, @cheaper) = (wish, cheaper)
  if @price() > agreed { @forget_support() }
}

fn Model.share(self) -> Int { (@surplus + @top_up) / @purses.size }

fn Model.place(self, id: RequestId) -> Size {
  @items.find_where(item => item.id == id) else fail Refused {}
}

fn Model.requeue(edit self, id: RequestId, next: RequestId?) {
  item = Item { ..@items.remove(@place(id)), stage: :queued }
  @items.insert(@items.find_where(other => other.id == next) else @items.size, item)
}

// The hat goes round the supporters, richest first, and each who can puts in a cent.
fn pass_hat(price: Int, had: Map<MemberId, Int>) -> Map<MemberId, Int> {
  insist(had.values().sum() >= price)
  circle = had.keys().sorted_by(member => -had[member])
  var paid = Map.of(circle, member => (member, 0)), in_hat = 0
  while in_hat < price {
    for member in circle {
      if in_hat == price or paid[member] == had[member] { continue }
      paid[member] += 1
      in_hat += 1
    }
  }

  paid
}

fn Model.fund(edit self, id: RequestId) {
  item = @items.remove(@place(id))
  insist(not item.is_blocked())
  supporters = @purses.keys().filter(member => item.says(member, :supports))
  had = Map.of(supporters, member => (member, @purses[member].left))
  paid = pass_hat(item.price(), had)
  for member, amount in paid { @purses[member].left -= amount }
  @receipts.push(Receipt { item, paid, agreed: item, had })
}

// Everyone takes their money back, and the hat goes round as it would have at that price.
fn Model.correct(edit self, id: RequestId, price: Price) {
  edit receipt = @receipts[@receipts.find_where(it => it.item.id == id) else fail Refused {}]
  insist(price <= receipt.agreed.price())
  paid = pass_hat(price, receipt.had)
  for member, amount in paid {
    if edit @purses.get(member) is some(purse) {
      purse.left += receipt.paid[member] - amount
    } else {
      insist(amount == 0)
    }
  }

  var item = copy receipt.agreed
  if edit item.cheaper is some(bought) { bought.cost = price } else { item.wish.full.cost = price }
  if receipt.agreed.wish.fallback == receipt.agreed.cheaper { item.wish.fallback = item.cheaper }
  if (item.wish.fallback?.cost else 0) >= item.wish.full.cost { item.wish.fallback = none }
  (receipt.item, receipt.paid) = (item, paid)
}

fn Model.withdraw(edit self, id: RequestId) {
  receipt = @receipts.remove(@receipts.find_where(it => it.item.id == id) else fail Refused {})
  for member, edit purse in @purses { purse.left += receipt.paid.get(member) else 0 }
  said =
    receipt.item.said.filter((member, it) => it.stance == :stands_aside and @purses.has(member))
  @items.push(Item { ..receipt.item, said, stage: :set_aside })
}

fn Model.withdraw_earlier(edit self, meeting: Size, id: RequestId) {
  insist(meeting < @drawers.size)
  edit drawer = @drawers[meeting]
  receipt = drawer.remove(drawer.find_where(it => it.item.id == id) else fail Refused {})
  for member, amount in receipt.paid {
    if edit @purses.get(member) is some(purse) {
      purse.left += amount
      purse.refunds += amount
    } else {
      @tin += amount
    }
  }

  @last_item += 1
  @items.push(Item { ..receipt.item, id: @last_item, said: Map(), stage: :set_aside })
}

fn Model.has_other_named(self, name: Str, owner: MemberId) -> Bool {
  @purses.any((member, purse) => member != owner and purse.name.lower_ascii() == name)
}

fn Model.rename(edit self, member: MemberId, name: Str) {
  was = replace(edit @purses[member].name, name)
  for edit item in @items {
    if item.wish.proposer == was { item.wish.proposer = name }
  }

  for edit receipt in @receipts {
    if receipt.item.wish.proposer != was { continue }
    (receipt.item.wish.proposer, receipt.agreed.wish.proposer) = (name, name)
  }

  for meeting, edit drawer in @drawers {
    for edit receipt in drawer {
      if @askers.get((meeting, receipt.item.id)) == member { receipt.item.wish.proposer = name }
    }
  }
}

fn Model.begin_next(edit self, fresh: Int) {
  odd_cents = @surplus + @top_up - @share() * @purses.size
  for receipt in @receipts {
    for member, purse in @purses {
      if purse.name == receipt.item.wish.proposer {
        @askers[(@drawers.size, receipt.item.id)] = member
      }
    }
  }

  @drawers.push(@receipts)
  (@surplus, @top_up, @tin, @receipts) = (fresh, @tin + odd_cents, 0, [])
  share = @share()
  for _, edit purse in @purses {
    (purse.savings, purse.refunds) = (purse.left, 0)
    purse.left += share
  }

  @items = @items.filter(item => item.stage != :set_aside)
    + @items.filter(item => item.stage == :set_aside).map(item => Item { ..item, stage: :queued })
  for edit item in @items {
    item.forget_taps()
    item.cheaper = none
  }
}

// `book` and `real` only say which request or purchase a move names.
fn Model.play(edit self, move: Move, book: Book, real: Meeting) {
  share = @share()
  match move {
    :propose(terms) => {
      @last_item += 1
      var item = Item { id: @last_item, wish: terms.wish() }
      item.reprice(terms.wish(), none)
      @items.push(item)
    }
    :revise(at, terms, steps) => {
      edit item = @items[@place(id_at(real, at))]
      named = item.name()
      item.reprice(terms.wish(), steps.map(version))
      if item.name() != named { item.forget_support() }
    }
    :choose(at, steps) => {
      edit item = @items[@place(id_at(real, at))]
      item.reprice(copy item.wish, steps.map(version))
    }
    :mark(at, member, said) => {
      insist(@purses.has(member))
      edit item = @items[@place(id_at(real, at))]
      insist(not item.says(member, :objects) or said is some((:objects, _)))
      if said is some(words) {
        item.said[member] = position(words)
      } else {
        _ = item.said.swap_remove(member)
      }
    }
    :everyone(at) => {
      edit item = @items[@place(id_at(real, at))]
      for member, _ in @purses {
        _ = item.said.get_or_insert(member, Position { stance: :supports })
      }
    }
    :clear(at) => @items[@place(id_at(real, at))].forget_taps()
    :resolve(at, member, supports) => {
      edit item = @items[@place(id_at(real, at))]
      insist(item.says(member, :objects))
      item.said[member] = Position { stance: if supports { :supports } else { :stands_aside } }
      if item.stage == :held and not item.is_blocked() { @requeue(id_at(real, at), none) }
    }
    :fund(at) => @fund(id_at(real, at))
    :correct(at, steps) => @correct(purchase_at(real, at), version(steps).cost)
    :withdraw(at) => @withdraw(purchase_at(real, at))
    :withdraw_earlier(place, at) => @withdraw_earlier(place, earlier_purchase(book, place, at).1)
    :put_off(at) => {
      edit item = @items[@place(id_at(real, at))]
      insist(item.stage == :queued)
      item.stage = if item.is_blocked() { :held } else { :set_aside }
    }
    :drop(at) => _ = @items.remove(@place(id_at(real, at)))
    :take_up(at) => {
      id = id_at(real, at)
      @requeue(id, @items.first_where(item => item.id != id)?.id)
    }
    :reorder(at, next) => @requeue(id_at(real, at), @items.get(next)?.id)
    :add_member(name) => {
      @last_member += 1
      insist(not @has_other_named(name.name, @last_member))
      @purses[@last_member] = Purse { name: name.name, left: share }
    }
    :rename_member(member, name) => {
      insist(@purses.has(member) and not @has_other_named(name.name, member))
      @rename(member, name.name)
    }
    :remove_member(member) => {
      leaver = copy (@purses.get(member) else fail Refused {})
      insist(leaver.left == leaver.savings + leaver.refunds + share and @purses.size > 1)
      @tin += leaver.savings + leaver.refunds
      insist(not @items.any(item => item.says(member, :objects)))
      @purses.retain((other, _) => other != member)
      for edit item in @items { _ = item.said.swap_remove(member) }
    }
    :set_surplus(steps) => @surplus = surplus(steps)
    :begin_next(steps) => return @begin_next(surplus(steps))
  }

  // If the shares have been recut, every purse gains or loses the difference.
  gain = @share() - share
  for _, edit purse in @purses { purse.left += gain }
  insist(@purses.all((_, purse) => purse.left >= 0))
}

fn as_item(request: Request) -> Item {
  Item {
    id: request.id,
    wish: request.wish,
    cheaper: request.cheaper,
    said: request.positions,
    stage: request.stage,
  }
}

// The real meeting, in the model's terms. It takes the drawers, the askers and the counters from
// `model`.
fn as_model(meeting: Meeting, model: Model) -> Model {
  ledger = meeting.ledger
  Model {
    ..model,
    surplus: ledger.surplus,
    top_up: ledger.leftover,
    tin: ledger.waiting() - ledger.odd_cents(),
    purses: Map.of(ledger.roster.members.keys(), member => {
      (
        member,
        Purse {
          name: meeting.name_of(member),
          left: ledger.left(member),
          savings: ledger.savings_of(member),
          refunds: ledger.refunds_of(member),
        },
      )
    }),
    items: meeting.requests.map(as_item),
    receipts: ledger.purchases.map(purchase => Receipt {
      item: as_item(purchase.request),
      paid: Map.of(purchase.payments.keys(), member => (member, Int(purchase.paid_by(member)))),
      agreed: as_item(purchase.agreed()),
      had: Map.of(purchase.payments.keys(), member => (member, Int(purchase.payments[member].had))),
    }),
  }
}

fn expect_agreement(moves: [Move]) {
  var book = Book(), meeting = small_meeting()
  var model = as_model(meeting, Model {
    surplus: 0,
    purses: Map(),
    items: [],
    receipts: [],
    last_item: 3,
    last_member: 2,
  })

  for move in moves {
    var changed = copy model, is_allowed = true, is_accepted = true
    changed.play(move, book, meeting) catch _ { is_allowed = false }
    if is_allowed { model = changed }
    play(edit book, edit meeting, move) catch _ { is_accepted = false }

    expect (move, is_accepted) == (move, is_allowed)
    expect book.is_followed_by(meeting.ledger)
    expect as_model(meeting, model) == model
    expect meeting.on_the_floor()?.id == model.items.first_where(item => item.stage == :queued)?.id
  }
}

test "a meeting agrees with a plain model, in what it refuses too" (moves: List<Move>) {
  expect_agreement(moves)
}

test "a long meeting agrees with the model" (seed: u32) {
  expect_agreement(likely_moves(seed, 180, :with_refunds))
}
