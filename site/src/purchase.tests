import json
import ./fixtures { wish }
import ./request { Version, Wish }

const tent = Version { title: "Steam tent", cost: 120_00 }

// Three supporters, who have $24.99, $250 and $250, buy a version of the sauna.
fn sauna_as(cheaper: Version?) -> Purchase {
  var request = Request(1, Wish { ..wish("Sauna", 400_00), fallback: tent })
  request.choose(cheaper)
  request.support_from_rest([0, 1, 2])
  Purchase(request, Map.of([0, 1, 2], member => (member, Cents([24_99, 250_00, 250_00][member]))))
}

fn amounts(purchase: Purchase) -> List<Int> { purchase.payments.map((_, it) => it.amount) }

test "a corrected purchase is split by what its supporters had when it was funded" {
  expect amounts(sauna_as(none).at_price(300_00)) == [24_99, 137_51, 137_50]
  expect amounts(sauna_as(none).at_price(60_01)) == [20_00, 20_01, 20_00]
  expect amounts(sauna_as(none).at_price(1)) == [0, 1, 0]
}

test "a price can go back up as far as its supporters agreed to, and no further" {
  purchase = sauna_as(tent)
  expect purchase.at_price(12_00).at_price(120_00).request == purchase.request
  expect purchase.at_price(120_01) fails :above_funded
  expect purchase.at_price(12_00).at_price(120_01) fails :above_funded
}

test "a cheaper version goes when it's no longer cheaper, and is back if that was a slip" {
  purchase = sauna_as(none)
  expect purchase.at_price(120_00).request.wish == wish("Sauna", 120_00)
  expect purchase.at_price(120_01).request.wish.fallback == tent
  expect purchase.at_price(39_00).at_price(390_00).request.wish.fallback == tent
}

test "if a cheaper version was bought, it's that one whose price is corrected" {
  full = wish("Sauna", 400_00)
  request = sauna_as(tent).at_price(110_00).request
  expect request.cheaper == Version { ..tent, cost: 110_00 }
  expect request.wish == Wish { ..full, fallback: request.cheaper }

  scaled = sauna_as(Version { title: "Hut", cost: 150_00 }).at_price(110_00).request
  expect scaled.cheaper == Version { title: "Hut", cost: 110_00 }
  expect scaled.wish == Wish { ..full, fallback: tent }
}

fn funded_at(cost: Price, balances: Map<MemberId, Cents>) -> Purchase {
  var request = Request(1, wish("Canoe", cost))
  request.support_from_rest(balances.keys())
  Purchase(request, balances)
}

test "it's split as if it had been funded at that price, and nobody pays more than they agreed to" (
  funds: List<u8>,
  steps: (u8, u8, u8),
) {
  var balances = Map<MemberId, Cents>()
  for member, had in funds + [1] { balances[member] = had }
  cost = Price(balances.values().sum() * steps.0 / 256 + 1)
  (slip, price) = (Price(cost * steps.1 / 256 + 1), Price(cost * steps.2 / 256 + 1))

  purchase = funded_at(cost, balances)
  corrected = purchase.at_price(slip).at_price(price)
  direct = funded_at(price, balances)
  expect (corrected.request, corrected.payments) == (direct.request, direct.payments)
  expect balances.all((member, _) => corrected.paid_by(member) <= purchase.paid_by(member))
}

test "a saved purchase isn't read if it costs more than was agreed, or is for something else" {
  purchase = sauna_as(none).at_price(300_00)
  saved = json.encode(purchase)
  expect json.try_decode<Purchase>(saved) == purchase
  for forged in [`"Sauna","cost":29999`, `"Sauna","cost":52500`, `"Yacht","cost":40000`] {
    expect json.try_decode<Purchase>(saved.replace(`"Sauna","cost":40000`, forged)) is none
  }
}
