import ./money { Price }
import ./request { Position, Version, Wish }

// Ash, Bo and Cy have $100 each, and two cents won't divide.
fn three_shares() -> Ledger { Ledger(30_002, Roster(["Ash", "Bo", "Cy"])) }

fn backed(id: RequestId, cost: Price, supporters: [MemberId]) -> Request {
  var request = Request(id, Wish { full: Version { title: "Something", cost } })
  request.support_from_rest(supporters)
  request
}

fn balances(ledger: Ledger) -> List<Int> { ledger.roster.members.map((id, _) => ledger.left(id)) }

test "everyone starts with exactly the same share" {
  expect balances(three_shares()) == [10_000, 10_000, 10_000]
  expect three_shares().odd_cents() == 2
  expect Ledger(100, Roster([])) fails :no_members
}

test "a majority can spend its own shares, and nobody else's" {
  var ledger = three_shares()
  expect ledger.verdict(backed(1, 20_001, [0, 1])) is :short(20_000)
  expect ledger.fund(backed(1, 20_001, [0, 1])) fails :falls_short
  _ = ledger.fund(backed(1, 20_000, [0, 1]))
  expect balances(ledger) == [0, 0, 10_000]
}

test "one objection holds a request that everyone else supports" {
  var ledger = three_shares(), request = backed(1, 100, [0, 1])
  request.mark(2, Position { stance: :objects })
  expect ledger.verdict(request) is :held
  expect ledger.fund(request) fails :objection_stands
  expect ledger.total_spent() == 0
}

test "withdrawing returns what each put in, and leaves later purchases alone" {
  var ledger = three_shares()
  _ = ledger.fund(backed(1, 18_001, [0, 1]))
  _ = ledger.fund(backed(2, 6000, [0, 1, 2]))
  expect balances(ledger) == [0, 0, 5999]

  _ = ledger.withdraw(1)
  expect balances(ledger) == [9001, 9000, 5999]
  expect ledger.withdraw(1) fails :gone
}

test "shares can be recut, but never below what someone has paid" {
  var ledger = three_shares()
  _ = ledger.fund(backed(1, 7500, [0]))
  ledger.add_member("Di")
  expect balances(ledger) == [0, 7500, 7500, 7500]
  expect ledger.add_member("Ed") fails :share_too_small
  expect ledger.set_surplus(29_999) fails :share_too_small
  expect ledger.remove_member(0) fails :has_paid

  ledger.remove_member(1)
  ledger.set_surplus(24_000)
  expect balances(ledger) == [500, 8000, 8000]
}

test "a saved ledger that breaks a rule isn't read" {
  var ledger = three_shares()
  _ = ledger.fund(backed(1, 7500, [0]))
  saved = json.encode(ledger)
  expect json.try_decode<Ledger>(saved) == ledger
  for (honest, forged) in [
    ("30002", "300"),
    (`"amount":7500`, `"amount":1`),
    ("supports", "objects"),
  ] {
    expect json.try_decode<Ledger>(saved.replace(honest, forged)) is none
  }
}
