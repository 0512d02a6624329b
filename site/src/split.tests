fn by_position(balances: [Cents]) -> Map<MemberId, Cents> {
  var numbered = Map<MemberId, Cents>()
  for id, balance in balances { numbered[id] = balance }
  numbered
}

fn amounts(cost: Price, balances: [Cents]) -> List<Int> {
  numbered = by_position(balances)
  if cost > numbered.values().sum() { return [] }
  split(cost, numbered).map((_, payment) => payment.amount)
}

expect amounts(900, [500, 500, 500]) == [300, 300, 300]
expect amounts(1500, [500, 500, 500]) == [500, 500, 500]

test "those who run out pay what they have, and the rest make it up evenly" {
  expect amounts(900, [100, 500, 0, 700]) == [100, 400, 0, 400]
  expect amounts(1200, [100, 500, 0, 700]) == [100, 500, 0, 600]
}

test "odd cents come from those with the most left, and then from the first listed" {
  expect amounts(1001, [400, 600, 500]) == [333, 334, 334]
  expect amounts(100, [500, 500, 500]) == [34, 33, 33]
  expect amounts(1, [5, 5, 9]) == [0, 0, 1]
}

test "the largest cost is split among a large commune at once" {
  paid = amounts(max_cents - 1, List.filled(500, max_cents))
  expect paid.count(amount => amount == 200_000_000) == 499
  expect paid.last() == 199_999_999
}

test "a split is the same as passing a hat, a cent at a time" (purses: List<u8>, asked: u16) {
  total = purses.sum(purse => Int(purse))
  if total == 0 { return }
  cost = Int(asked) % total + 1

  var richest_first = List.filled_by(purses.size, at => at)
  richest_first.sort_by(at => -Int(purses[at]))
  var paid = List.filled(purses.size, 0), in_hat = 0
  while in_hat < cost {
    for at in richest_first {
      if in_hat == cost or paid[at] == purses[at] { continue }
      paid[at] += 1
      in_hat += 1
    }
  }

  expect amounts(cost, purses.map(purse => Cents(purse))) == paid
}
