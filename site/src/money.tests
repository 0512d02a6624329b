test "amounts are written with commas, and with cents where they're needed" {
  expect [0, 5, 750, 120_000].map(dollars) == ["$0", "$0.05", "$7.50", "$1,200"]
  expect [0, 123_456_789].map(exact_dollars) == ["$0.00", "$1,234,567.89"]
}

test "amounts are read as people type them" {
  expect read_dollars("1200") == 120_000
  expect read_dollars(" $ 1,200.5 ") == 120_050
  expect read_dollars(".75") == 75
  expect read_dollars("19.") == 1900
  expect read_dollars("0") == 0
  expect read_dollars("1,000") == 100_000
  expect read_dollars("0.10") == 10
  expect read_dollars("0100") == 10_000
}

test "an amount that would need a guess is refused" {
  for typed in ["", "$", ".", "12,50", ",100", "1.005", "1.2.3", "-5", "1e3", "ten", "1 000"] {
    expect read_dollars(typed) is none
  }

  expect read_dollars("1,000,000,000.01") is none
  expect read_dollars("9".repeat(40)) is none
}

test "every amount reads back as it's written" (cents: Cents) {
  expect read_dollars(dollars(cents)) == cents
  expect read_dollars(exact_dollars(cents)) == cents
}

test "a comma is accepted just where the page itself would write one" (groups: List<u8>) {
  digits = ["", "0", "00", "000", "1", "01", "12", "012", "100", "1000"]
  whole = groups[..min(groups.size, 3)].map(at => Text(digits[at % digits.size])).join(",")
  if not whole.has(',') { return }
  number = whole.replace(",", "").to_int() else 0
  for (typed, cents) in [(whole, 0), ("${whole}", 0), (" $ {whole}.5", 50)] {
    wanted = if number.with_commas() == whole { some(number * 100 + cents) } else { none }
    expect (typed, read_dollars(typed)) == (typed, wanted)
  }
}
