// Turns what's typed in a form into values, or says what's wrong with it.
import time { Date }
import unicode
import ./meeting { Meeting }
import ./money { Cents, Price, dollars, max_cents, read_dollars }
import ./request { Request, Version, Wish }
import ./roster { looks_blank, without_invisibles }

pub data Mistake { message: Text }

// `what` names the field in a mistake, as in "the cost".
fn read_amount(typed: Str, what: Str) -> Cents {
  read_dollars(typed) else fail Mistake {
    message: "Write {what} in dollars, such as 250 or 1,199.99, up to {dollars(max_cents)}.",
  }
}

pub fn read_cost(typed: Str, what: Str) -> Price {
  Price.of(read_amount(typed, "the cost of {what}"))
    else fail Mistake { message: "The cost of {what} has to be more than nothing." }
}

pub fn as_typed(amount: Cents) -> Text { dollars(amount).replace("$", "") }

pub data VersionEntry { title: Text = "", cost: Text = "" }

pub fn VersionEntry.showing(version: Version) -> VersionEntry {
  VersionEntry { title: version.title, cost: as_typed(version.cost) }
}

pub fn VersionEntry.read(self, what: Str) -> Version {
  if @title.is_blank() { fail Mistake { message: "Say what {what} is." } }
  Version { title: @title.trim(), cost: read_cost(@cost, what) }
}

fn VersionEntry.read_if_given(self, what: Str) -> Version? {
  if @title.is_blank() and @cost.is_blank() { none } else { some(@read(what)) }
}

// Which of a request's versions the meeting has taken up.
pub type TakenUp = full | fallback | scaled_down

pub data WishEntry {
  full: VersionEntry = VersionEntry {},
  fallback: VersionEntry = VersionEntry {},
  scaled_down: VersionEntry = VersionEntry {},
  taken_up: TakenUp = :full,
  proposer: Text = "",
  note: Text = "",
}

pub fn WishEntry.showing(request: Request) -> WishEntry {
  wish = request.wish
  entry = WishEntry {
    full: VersionEntry.showing(wish.full),
    fallback: wish.fallback.map(VersionEntry.showing) else VersionEntry {},
    proposer: wish.proposer,
    note: wish.note,
  }

  match request.cheaper {
    none => entry
    some(version) if version == wish.fallback => WishEntry { ..entry, taken_up: :fallback }
    some(version) => {
      WishEntry { ..entry, taken_up: :scaled_down, scaled_down: VersionEntry.showing(version) }
    }
  }
}

// Gives the wish, and the cheaper version that's taken up. If that one has been blanked out, the
// request goes back to its full version.
pub fn WishEntry.read(self) -> (Wish, Version?) {
  wish = Wish {
    full: @full.read("the request"),
    fallback: @fallback.read_if_given("the cheaper version"),
    proposer: @proposer.trim(),
    note: @note.trim(),
  }

  cheaper = match @taken_up {
    :full => none
    :fallback => wish.fallback
    :scaled_down => @scaled_down.read_if_given("the scaled-down version")
  }

  (wish, cheaper)
}

pub data DetailsEntry { commune: Text = "", date: Date?, surplus: Text = "" }

pub fn DetailsEntry.showing(meeting: Meeting) -> DetailsEntry {
  DetailsEntry {
    commune: meeting.commune,
    date: meeting.date,
    surplus: as_typed(meeting.ledger.surplus),
  }
}

pub fn DetailsEntry.read(self) -> (Text, Date, Cents) {
  if @commune.is_blank() { fail Mistake { message: "Give the commune's name." } }
  date = @date else fail Mistake { message: "Give the meeting's date." }
  (@commune.trim(), date, read_amount(@surplus, "the surplus"))
}

// Reads a list as it's typed, or pasted from a spreadsheet. A name that's repeated is kept, since
// it may be two people, and the roster then asks for them to be told apart.
pub fn read_names(typed: Str) -> List<Text> {
  lines = typed.replace(",", "\n").replace(";", "\n").replace("\t", "\n")
  break_at_and(lines)
    .lines()
    .map(line => Text(unicode.trim(line)))
    .filter(name => not looks_blank(name))
}

// Puts a line break in place of each "and" that stands alone, and leaves all else as it's typed.
fn break_at_and(typed: Str) -> Text {
  var broken = "", rest = typed
  while not rest.is_empty() {
    (gap, from_word) = unicode.split_prefix_where(rest, letter => letter.is_space())
    (word, after) = unicode.split_prefix_where(from_word, letter => not letter.is_space())
    broken.add("{gap}{if without_invisibles(word) == "and" { "\n" } else { word }}")
    rest = after
  }

  broken
}
