import ./book { Book }
import ./fixtures {
  ash, balances, bo, canoe, cy, january, kiln, object, sauna, small_meeting, support,
}
import ./moves { Mix, Move, id_at, likely_moves, play }

fn titles(meeting: Meeting, stage: Stage) -> List<Text> {
  meeting.at_stage(stage).map(request => request.title())
}

test "a funded request leaves the queue, and can't be funded twice" {
  var meeting = small_meeting()
  support(edit meeting, canoe, [ash, bo])
  meeting.fund(canoe)
  expect meeting.fund(canoe) fails :gone
  expect balances(meeting) == [2499, 2500, 10_000]
  expect meeting.on_the_floor()?.id == kiln
}

test "a held request spends nothing, and rejoins the queue after its last objection" {
  var meeting = small_meeting()
  support(edit meeting, canoe, [ash])
  object(edit meeting, canoe, bo, "No rack")
  object(edit meeting, canoe, cy, "No river")
  expect meeting.fund(canoe) fails :objection_stands
  meeting.put_off(canoe)
  expect meeting.put_off(canoe) fails :gone

  meeting.resolve(canoe, bo, "We'll build one", true)
  expect titles(meeting, :held) == ["Canoe"]
  meeting.resolve(canoe, cy, "", false)
  expect titles(meeting, :queued) == ["Kiln", "Sauna", "Canoe"]
  expect balances(meeting) == [10_000, 10_000, 10_000]
}

test "bringing a held request back to the floor doesn't lift the objection" {
  var meeting = small_meeting()
  object(edit meeting, kiln, cy, "Fire")
  meeting.put_off(kiln)
  meeting.bring_to_floor(kiln)
  meeting.support_from_rest(kiln)
  expect meeting.on_the_floor()?.id == kiln
  expect meeting.fund(kiln) fails :objection_stands
}

test "a withdrawn purchase is set aside, and needs new support" {
  var meeting = small_meeting()
  support(edit meeting, canoe, [ash, bo])
  meeting.fund(canoe)
  meeting.withdraw(canoe)
  expect balances(meeting) == [10_000, 10_000, 10_000]
  expect titles(meeting, :set_aside) == ["Canoe"]
  expect meeting.fund(canoe) fails :falls_short
}

test "someone who stood aside and has since left has no say in a withdrawn purchase" {
  var meeting = small_meeting()
  support(edit meeting, kiln, [ash])
  for member in [bo, cy] {
    meeting.mark(kiln, member, Position { stance: :stands_aside })
  }

  meeting.fund(kiln)
  meeting.remove_member(bo)
  meeting.withdraw(kiln)
  expect meeting.requests.last()?.positions.keys() == [cy]
  expect json.try_decode<Meeting>(json.encode(meeting)) == meeting
}

test "the queue can be put in any order" {
  var meeting = small_meeting()
  meeting.queue_before(sauna, kiln)
  expect titles(meeting, :queued) == ["Canoe", "Sauna", "Kiln"]
  meeting.queue_before(canoe, none)
  expect titles(meeting, :queued) == ["Sauna", "Kiln", "Canoe"]
}

test "a dropped request is in the record only if someone objected to it" {
  var meeting = small_meeting()
  object(edit meeting, kiln, cy, "Fire")
  meeting.drop(canoe)
  meeting.drop(kiln)
  expect meeting.events is [:dropped(request)] and request.id == kiln
}

test "a member can't be removed while they object, and takes their support with them" {
  var meeting = small_meeting()
  object(edit meeting, kiln, cy, "Fire")
  support(edit meeting, canoe, [ash, bo])
  expect meeting.remove_member(cy) fails :has_objection
  meeting.remove_member(bo)
  expect meeting.requests[0].positions.keys() == [ash]
  expect balances(meeting) == [15_001, 15_001]
  expect meeting.mark(canoe, bo, none) fails :gone
}

test "the next meeting adds fresh shares, and keeps what wasn't funded and every objection" {
  var meeting = small_meeting()
  meeting.propose(Wish { full: Version { title: "Banjo", cost: 500 } })
  support(edit meeting, 4, [ash])
  meeting.fund(4)
  meeting.put_off(canoe)
  object(edit meeting, kiln, cy, "Fire")
  meeting.put_off(kiln)
  support(edit meeting, sauna, [ash, bo])
  meeting.choose(sauna, Version { title: "Steam tent", cost: 12_000 })

  meeting.begin_next(january(29), 60_000)
  expect balances(meeting) == [29_500, 30_000, 30_000] and meeting.events.is_empty()
  expect titles(meeting, :queued) == ["Sauna", "Canoe"] and titles(meeting, :held) == ["Kiln"]
  expect meeting.requests.map(request => request.positions.keys()) == [[cy], [], []]
}

test "a saved meeting isn't read if a newcomer would inherit support from it" {
  var meeting = small_meeting()
  support(edit meeting, canoe, [bo])
  saved = json.encode(meeting)
  expect json.try_decode<Meeting>(saved.replace(`[1,{"stance"`, `[2,{"stance"`)) is not none
  expect json.try_decode<Meeting>(saved.replace(`[1,{"stance"`, `[3,{"stance"`)) is none
}

// What a treasurer would get by going through the minutes.
fn paid_in_minutes(meeting: Meeting, member: MemberId) -> Int {
  meeting.events.sum(event => match event {
    :funded(purchase) => purchase.paid_by(member)
    :corrected(it) => Int(it.after.paid_by(member)) - it.before.paid_by(member)
    :withdrawn(purchase) => -purchase.paid_by(member)
    :refunded(refund) => -refund.purchase.paid_by(member)
    else => 0
  })
}

fn objections(meeting: Meeting) -> List<(RequestId, MemberId, Text)> {
  meeting.requests.flat_map(request => {
    request.positions.filter_map((member, position) => {
      if position.stance == :objects { some((request.id, member, position.reason)) } else { none }
    })
  })
}

fn expect_nothing_lost(moves: [Move]) {
  var book = Book(), meeting = small_meeting()
  var ids: List<RequestId> = [canoe, kiln, sauna], proposed = 3
  var surpluses = 0, spent_earlier = 0  // These add up the meetings that have ended.
  meeting.support_from_rest(canoe)
  meeting.support_from_rest(kiln)
  for move in moves {
    before = copy meeting
    play(edit book, edit meeting, move) catch _ {
      expect meeting == before
      continue
    }

    var standing = objections(before)
    match move {
      :propose(_) | :withdraw_earlier(..) => {
        proposed += 1
        ids.push(proposed)
      }
      :drop(at) => {
        ids.retain(id => id != id_at(before, at))
        standing.retain(((id, _, _)) => id != id_at(before, at))
      }
      :begin_next(_) => {
        ids.retain(id => not before.is_funded(id))
        surpluses += before.ledger.surplus
        spent_earlier += before.ledger.total_spent() - before.ledger.total_refunded()
      }
      :resolve(at, member, _) | :mark(at, member, _) => {
        standing.retain(((id, objector, _)) => (id, objector) != (id_at(before, at), member))
      }
      else => {}
    }

    ledger = meeting.ledger
    expect balances(meeting).sum() + ledger.waiting() + ledger.total_spent() + spent_earlier
      == surpluses + ledger.surplus + ledger.total_refunded()
    expect ledger.unspent() == balances(meeting).sum() + ledger.waiting()
    for member, _ in ledger.roster.members {
      savings = if move is :begin_next(_) {
        before.ledger.left(member)
      } else {
        before.ledger.savings_of(member)
      }

      expect ledger.left(member) == savings + ledger.share() - paid_in_minutes(meeting, member)
    }

    requests = meeting.requests + ledger.purchases.map(purchase => purchase.request)
    expect requests.map(request => request.id).sorted() == ids
    expect meeting.at_stage(:held).all(request => request.has_objection())
    expect standing.all(raised => objections(meeting).has(raised))

    // An objector may reword their objection, but that never lifts it.
    expect move is not :mark(..) or objections(before).all(((id, member, _)) => {
      objections(meeting).any(later => (later.0, later.1) == (id, member))
    })
  }

  expect json.try_decode<Meeting>(json.encode(meeting)) == meeting
}

test "however a meeting goes, the books balance and no request or objection is lost" (
  moves: List<Move>,
) {
  expect_nothing_lost(moves)
}

test "the same holds of a long meeting" (seed: u32) {
  for mix in Mix.all { expect_nothing_lost(likely_moves(seed, 150, mix)) }
}

test "long meetings carry out every kind of move" {
  var carried_out = Map<Text, Int>()
  for seed in 0..10 {
    var book = Book(), meeting = small_meeting()
    for move in likely_moves(seed, 150, :no_refunds) {
      before = copy meeting
      play(edit book, edit meeting, move) catch _ { continue }
      if meeting != before { carried_out.get_or_insert(move.name, 0) += 1 }
    }
  }

  // The twentieth kind is a refund, which book.tests counts.
  expect carried_out.size == 19 and carried_out.all((_, times) => times >= 5)
}

test "long meetings have corrections that are refused for each reason" {
  var refusals = Set<Refusal>()
  for seed in 0..40 {
    var book = Book(), meeting = small_meeting()
    for move in likely_moves(seed, 150, :no_refunds) {
      play(edit book, edit meeting, move) catch refusal {
        if move is :correct(..) { _ = refusals.add(refusal) }
      }
    }
  }

  expect refusals == Set.of([Refusal.gone, :above_funded, :payer_falls_short, :payer_has_left])
}

test "a saved meeting isn't read if its minutes name other payers than its purchase does" {
  var meeting = small_meeting()
  support(edit meeting, canoe, [ash, bo])
  meeting.fund(canoe)
  (ledger, some(record)) = json.encode(meeting).cut_text(`"events"`) else panic("there's a record")
  expect json.try_decode<Meeting>("{ledger}\"events\"{record}") == meeting
  expect json.try_decode<Meeting>("{ledger}\"events\"{record.replace("[1,", "[2,")}") is none
}

test "a saved meeting isn't read if a supporter was left out of a split" {
  var meeting = small_meeting()
  support(edit meeting, canoe, [ash, bo])
  meeting.mark(canoe, cy, Position { stance: :stands_aside })
  meeting.fund(canoe)
  expect json.try_decode<Meeting>(json.encode(meeting).replace("stands_aside", "supports")) is none
}

data Record { events: List<Event> }
Record is Json

// The part of a saved meeting that holds these events.
fn as_saved(events: List<Event>) -> Text {
  saved = json.encode(Record { events })
  saved[1..saved.size - 1]
}

fn is_read_after(meeting: Meeting, honest: Str, forged: Str) -> Bool {
  json.try_decode<Meeting>(json.encode(meeting).replace(honest, forged)) is not none
}

test "no saved meeting is read once its record or a split's supporters disagree with its money" (
  seed: u32,
) {
  var book = Book(), meeting = small_meeting()
  for move in likely_moves(seed, 50, :no_refunds) {
    play(edit book, edit meeting, move) catch _ { continue }
  }

  record = as_saved(meeting.events)
  for at, event in meeting.events {
    moves_money = event is :funded(_) | :corrected(_) | :withdrawn(_)
    for events in [meeting.events[..at] + meeting.events[at + 1..], meeting.events + [event]] {
      expect is_read_after(meeting, record, as_saved(events)) == not moves_money
    }
  }

  for purchase in meeting.ledger.purchases {
    var request = copy purchase.request
    request.support_from_rest(meeting.ledger.roster.members.keys())
    expect is_read_after(meeting, json.encode(purchase.request), json.encode(request))
      == (request == purchase.request)
  }
}
