// Money is counted in whole cents, so nothing is ever rounded.

// A billion dollars. The limit only exists so that no total can overflow.
pub const max_cents = 100_000_000_000

pub type Cents = Int where 0 <= it <= max_cents
pub type Price = Int where 1 <= it <= max_cents

// An amount for a column of figures, such as "$1,200.00".
pub fn exact_dollars(cents: Int) -> Text {
  require cents >= 0

  "${(cents / 100).with_commas()}.{(cents % 100).zero_pad(2)}"
}

// An amount for a sentence, which has cents only if it needs them, such as "$1,200" or "$7.50".
pub fn dollars(cents: Int) -> Text {
  require cents >= 0

  if cents % 100 == 0 { "${(cents / 100).with_commas()}" } else { exact_dollars(cents) }
}

// Reads an amount as people type it, such as "1200", "$1,200.5" or ".75". It refuses "12,50",
// "0,100" and "1.005", since a guess at any of those could spend the wrong amount.
pub fn read_dollars(typed: Str) -> Cents? {
  (whole, point) = (typed.trim().strip_prefix("$") else typed).trim().cut('.')
  fraction = point else ""
  if fraction.size > 2 or (whole.is_empty() and fraction.is_empty()) { return none }
  if not has_commas_in_place(whole) { return none }

  Cents.of(try "{whole.replace(",", "")}{fraction.pad_end(2, fill: '0')}".parse_digits(10))
}

fn has_commas_in_place(whole: Str) -> Bool {
  (first, some(rest)) = whole.cut(',') else return true
  1 <= first.size <= 3
    and not first.starts_with("0")
    and rest.split(',').all(group => group.size == 3)
}
