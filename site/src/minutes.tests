import ./book { Book }
import ./fixtures {
  ash, bo, canoe, cy, february_meeting, first_canoe, in_february, kiln, object, sauna,
  small_meeting, support, wish,
}
import ./money { read_dollars }
import ./moves { likely_moves, play }
import ./request { Position, Version, Wish }

test "the minutes give every kind of decision, and then how things stand" {
  var meeting = small_meeting()
  meeting.propose(Wish { ..wish("Banjo", 5000), proposer: "Cy" })
  meeting.propose(wish("Goat", 8000))
  (banjo, goat) = (4, 5)

  support(edit meeting, canoe, [bo, ash])
  meeting.fund(canoe)
  object(edit meeting, kiln, cy, "Smoke")
  meeting.put_off(kiln)
  support(edit meeting, sauna, [ash, cy])
  meeting.mark(sauna, bo, Position { stance: :stands_aside, reason: "Too hot!" })
  meeting.choose(sauna, Version { title: "Steam tent", cost: 12_000 })
  meeting.fund(sauna)
  meeting.put_off(banjo)
  meeting.resolve(kiln, cy, "A taller chimney", false)
  object(edit meeting, goat, ash, "")
  meeting.drop(goat)
  object(edit meeting, banjo, bo, "Noise")
  meeting.withdraw(canoe)

  expect write_minutes(meeting, _ => "January 8, 2027").as_text() == """
    Elm Farm: minutes of the surplus meeting
    January 8, 2027

    $300.02 makes 3 equal shares of $100, with $0.02 that won't divide. Of the surplus, $120 is spent and $180.02 is left. Waiting for the next meeting: the odd $0.02.

    What was decided
    1. Funded: Canoe, $150.01
       Supported by Ash and Bo.
       Paid: Ash $75.01 and Bo $75.
    2. Held: Kiln, $90
       Cy objects: Smoke.
    3. Funded: Steam tent, $120
       In place of “Sauna” at $400.
       Supported by Ash and Cy.
       Bo stands aside: Too hot!
       Paid: Ash $24.99 and Cy $95.01.
    4. Set aside: Banjo, $50
       Asked for by Cy.
    5. Objection resolved: Kiln
       Cy lifted their objection, and stood aside. The concern: Smoke. What settled it: A taller chimney.
    6. Dropped: Goat, $80
       Ash objects.
    7. Withdrawn: Canoe, $150.01
       Returned: Ash $75.01 and Bo $75.

    Funded requests
    - Steam tent, $120

    Concerns to discuss
    - Banjo, $50
      Bo objects: Noise.
    - Steam tent, $120
      Bo stands aside: Too hot!

    Still in the queue
    - Kiln, $90

    What each member has left
    - Ash: $75.01
      Savings $0, share $100, paid $24.99.
    - Bo: $100
      Savings $0, share $100, paid $0.
    - Cy: $4.99
      Savings $0, share $100, paid $95.01.

    """
}

test "the minutes count what was carried over" {
  var meeting = february_meeting()
  meeting.support_from_rest(sauna)
  meeting.fund(sauna)
  minutes = write_minutes(meeting, _ => "")
  expect minutes.opening
    == "$300.01 and $0.02 from the last meeting make 3 equal shares of $100.01. Of $450.02, counting all that was carried over, $400 is spent and $50.02 is left."
  expect lines_under(minutes.as_text(), "What each member has left") == [
    "- Ash: $0",
    "Savings $24.99, share $100.01, paid $125.",
    "- Bo: $0",
    "Savings $25, share $100.01, paid $125.01.",
    "- Cy: $50.02",
    "Savings $100, share $100.01, paid $149.99.",
  ]
}

test "a change to the shares is in the minutes once anything has been decided" {
  var meeting = small_meeting()
  meeting.add_member("Di")
  meeting.put_off(canoe)
  meeting.add_member("Ed")
  expect write_minutes(meeting, _ => "").sections[0].entries.map(entry => entry.headline)
    == ["Set aside: Canoe, $150.01", "Each share changed from $75 to $60"]
}

test "the minutes name whoever is removed, with their savings, even before the first decision" {
  var meeting = february_meeting()
  meeting.remove_member(cy)
  meeting.add_member("Di")
  meeting.put_off(kiln)
  before = copy meeting
  meeting.remove_member(3)
  expect lines_under(write_minutes(meeting, _ => "").as_text(), "What was decided") == [
    "1. Removed: Cy",
    "Their savings of $100 can't be spent in this meeting, and will be added to the next surplus.",
    "2. Set aside: Kiln, $90",
    "3. Removed: Di",
    "They have no savings.",
    "4. Each share changed from $100.01 to $150.01",
  ]
  expect describe_change(before, meeting) == "“Removed: Di”"
  expect describe_change(meeting, before) == "the last change"
}

fn lines_under(text: Str, heading: Str) -> List<Text> {
  section = text.cut_text("\n{heading}\n").1 else return []
  section.cut_text("\n\n").0.lines().map(line => Text(line.trim()))
}

fn amount_in(phrase: Str) -> Int {
  read_dollars(phrase.cut_last(' ').1 else phrase) else panic("that doesn't end with an amount")
}

// Reads a line such as "Ash $75.01 and Bo $75."
fn parts_in(line: Str) -> List<(Text, Int)> {
  line[..line.size - 1].replace(" and ", ", ")
    .split_text(", ")
    .list()
    .map(part => { (Text(part.cut(' ').0), amount_in(part)) })
}

// The payments that a correction replaces, which an earlier line has to give. Two purchases can
// have the same title and price, so the record says which it is.
fn superseded(meeting: Meeting, earlier: [Text], headline: Str) -> List<(Text, Int)> {
  number = headline.cut('.').0.to_int() else panic("decisions are numbered")
  :corrected(correction) = meeting.events[number - 1] else panic("that's a correction")
  payers = "{Payers.of(correction.before, meeting.ledger.roster).amounts()}."
  expect earlier.has("Paid: {payers}") or earlier.has("Now paid: {payers}")
  parts = parts_in(payers)
  expect parts.sum(part => part.1) == amount_in(headline.cut_text(" to ").0)
  parts
}

// A treasurer who has only the written minutes can arrive at every balance.
fn expect_minutes_add_up(meeting: Meeting) {
  text = write_minutes(meeting, _ => "").as_text()
  var paid = Map<Text, Int>(), cost = 0
  var refunds = Map<Text, Int>(), unreturned = 0, has_refunds = false
  lines = lines_under(text, "What was decided")
  for at, line in lines {
    if line.contains(". Funded: ") or line.contains(". Withdrawn: ") { cost = amount_in(line) }
    if line.contains(". Corrected: ") {
      cost = amount_in(line)
      for (name, amount) in superseded(meeting, lines[..at], line) { paid[name] -= amount }
    }

    if line.starts_with("It was funded at") {
      (unreturned, has_refunds) = (unreturned + cost, true)
    }

    // Someone who stays may have taken the leaver's name, so only the refund that's given goes.
    if line.cut_text(". Removed: ").1 is some(name)
        and lines[at + 1].cut_text("refund of ").1 is some(rest) {
      refunds[name] -= amount_in(rest.cut(' ').0)
    }

    if line.cut_text(" been removed, so their ").1 is some(rest) {
      unreturned -= amount_in(rest.cut(' ').0)
    }

    if unreturned > 0 and line.strip_prefix("Returned: ") is some(returned) {
      for (name, amount) in parts_in(returned) {
        refunds.get_or_insert(name, 0) += amount
        unreturned -= amount
      }

      continue
    }

    for (label, sign) in [("Paid: ", 1), ("Now paid: ", 1), ("Returned: ", -1)] {
      parts = parts_in(line.strip_prefix(label) else continue)
      expect parts.sum(part => part.1) == cost
      for (name, amount) in parts { paid.get_or_insert(name, 0) += sign * amount }
    }
  }

  expect unreturned == 0
  expect refunds.all((name, back) => back == 0 or meeting.ledger.roster.members.values().has(name))
  share = (meeting.ledger.surplus + meeting.ledger.leftover) / meeting.ledger.roster.members.size
  expect lines_under(text, "What each member has left")
    == meeting.ledger.roster.members.keys().flat_map(member => {
      name = meeting.name_of(member)
      (savings, spent) = (meeting.ledger.savings_of(member), paid.get(name) else 0)
      back = refunds.get(name) else 0
      [
        "- {name}: {dollars(savings + back + share - spent)}",
        "Savings {dollars(savings)}{if has_refunds { ", refunds {dollars(back)}" } else { "" }}, share {dollars(share)}, paid {dollars(spent)}.",
      ]
    })

  // Whatever is neither spent nor left to a member is said to be waiting.
  left = lines_under(text, "What each member has left").filter(line => line.starts_with("- "))
  waiting = text.lines()[3].cut_text("Waiting for the next meeting: ").1 else "$0."
  expect amount_in(waiting[..waiting.size - 1].replace(" in all", ""))
    == meeting.ledger.total() - left.sum(amount_in) - paid.values().sum()

  expect lines_under(text, "Funded requests").sum(amount_in) == paid.values().sum()
}

test "the minutes add up when a member has taken the name of a leaver, and both had a refund" {
  var (book, meeting) = in_february()
  book.withdraw(edit meeting, first_canoe)
  meeting.remove_member(bo)
  meeting.rename_member(ash, "Bo")
  expect_minutes_add_up(meeting)
}

fn expect_minutes_list_objections(meeting: Meeting) {
  listed = lines_under(write_minutes(meeting, _ => "").as_text(), "Concerns to discuss")
  expect listed.filter(line => line.contains(" objects")) == meeting.requests.flat_map(request => {
    request.positions.filter((_, said) => said.stance == :objects).map((member, said) => {
      "{meeting.name_of(member)} objects{if said.reason == "" { "" } else { ": {said.reason}" }}."
    })
  })
}

test "the minutes of any meeting add up, and list every objection and leaver" (seed: u32) {
  var book = Book(), meeting = small_meeting(), leavers = List<Text>()
  for at, move in likely_moves(seed, 120, :with_refunds) {
    names = copy meeting.ledger.roster.members
    play(edit book, edit meeting, move) catch _ { continue }
    if move is :remove_member(member) { leavers.push(names[member]) }
    if move is :begin_next(_) { leavers.clear() }
    if at % 10 == 0 or move is :withdraw_earlier(..) {
      decided = lines_under(write_minutes(meeting, _ => "").as_text(), "What was decided")
      expect decided.filter_map(line => line.cut_text(". Removed: ").1.map(name => Text(name)))
        == leavers
      expect_minutes_add_up(meeting)
      expect_minutes_list_objections(meeting)
    }
  }
}

test "the minutes give every objector to a held request, and a payment of one cent" {
  var meeting = small_meeting()
  meeting.revise(canoe, wish("Canoe", 2), none)
  meeting.support_from_rest(canoe)
  meeting.fund(canoe)
  object(edit meeting, kiln, cy, "Smoke")
  object(edit meeting, kiln, ash, "")
  meeting.put_off(kiln)

  text = write_minutes(meeting, _ => "").as_text()
  expect lines_under(text, "What was decided").has("Paid: Ash $0.01 and Bo $0.01.")
  expect lines_under(text, "Concerns to discuss")
    == ["- Kiln, $90", "Cy objects: Smoke.", "Ash objects."]
}
