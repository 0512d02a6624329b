// Turns what's typed in a form into values, or says what's wrong with it.
import time { Date }
import ./meeting { Meeting }
import ./money { Cents, Price, dollars, max_cents, read_dollars }
import ./request { Request, Version, Wish }

pub data Mistake { message: Text }

// `what` names the field in a mistake, as in "the cost".
fn read_amount(typed: Str, what: Str) -> Cents {
  read_dollars(typed) else fail Mistake {
    message: "Write {what} in dollars, such as 250 or 1,199.99, up to {dollars(max_cents)}.",
  }
}

fn as_typed(amount: Cents) -> Text { dollars(amount).replace("$", "") }

pub data VersionEntry { title: Text = "", cost: Text = "" }

pub fn VersionEntry.showing(version: Version) -> VersionEntry {
  VersionEntry { title: version.title, cost: as_typed(version.cost) }
}

pub fn VersionEntry.read(self, what: Str) -> Version {
  if @title.is_blank() { fail Mistake { message: "Say what {what} is." } }
  cost = Price.of(read_amount(@cost, "the cost of {what}"))
    else fail Mistake { message: "The cost of {what} has to be more than nothing." }
  Version { title: @title.trim(), cost }
}

pub data WishEntry {
  full: VersionEntry = VersionEntry {},
  fallback: VersionEntry = VersionEntry {},
  proposer: Text = "",
  note: Text = "",
}

// The cheaper version that's shown is the one that has been taken up, if any has.
pub fn WishEntry.showing(request: Request) -> WishEntry {
  wish = request.wish
  cheaper = if request.cheaper is none { wish.fallback } else { request.cheaper }
  WishEntry {
    full: VersionEntry.showing(wish.full),
    fallback: cheaper.map(VersionEntry.showing) else VersionEntry {},
    proposer: wish.proposer,
    note: wish.note,
  }
}

pub fn WishEntry.read(self) -> Wish {
  has_fallback = not (@fallback.title.is_blank() and @fallback.cost.is_blank())
  Wish {
    full: @full.read("the request"),
    fallback: if has_fallback { some(@fallback.read("the cheaper version")) } else { none },
    proposer: @proposer.trim(),
    note: @note.trim(),
  }
}

pub data DetailsEntry { commune: Text = "", date: Date?, surplus: Text = "" }

pub fn DetailsEntry.showing(meeting: Meeting) -> DetailsEntry {
  DetailsEntry {
    commune: meeting.commune,
    date: meeting.date,
    surplus: as_typed(meeting.ledger.surplus),
  }
}

pub fn DetailsEntry.read(self) -> (Text, Date, Cents) {
  if @commune.is_blank() { fail Mistake { message: "Give the commune's name." } }
  date = @date else fail Mistake { message: "Give the meeting's date." }
  (@commune.trim(), date, read_amount(@surplus, "the surplus"))
}
