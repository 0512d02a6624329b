import ./fixtures { wish }
import ./ledger { Ledger }
import ./money { Price }

expect listed([]) == "" and listed(["Ash"]) == "Ash"
expect listed(["Ash", "Bo", "Cy"]) == "Ash, Bo and Cy"

// Four members start with $100 each, spend some of it alone, and then all support one request.
fn described(spent: [Int], cost: Price) -> Text {
  var ledger = Ledger(40_000, Roster(["Ash", "Bo", "Cy", "Di"]))
  for member, amount in spent {
    var own = Request(member, wish("Treat", Price(amount)))
    own.support_from_rest([member])
    _ = ledger.fund(own)
  }

  var request = Request(9, wish("Canoe", cost))
  request.support_from_rest([0, 1, 2, 3])
  describe_split(ledger.fund(request), ledger.roster)
}

test "a split is put into words" {
  expect described([], 8000) == "4 supporters pay $20 each."
  expect described([], 8001) == "4 supporters pay $20 or $20.01 each."
  expect described([], 40_000) == "4 supporters pay $100 each."
  expect described([9000], 10_000)
    == "3 supporters pay $30 each. Ash ($10) pays all they have left."
  expect described([10_000, 9000, 8000], 13_000)
    == "Di pays $100. Bo ($10) and Cy ($20) pay all they have left. Ash has nothing left to pay with."
}
