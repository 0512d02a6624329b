import test_tabs { BrowserTab, css, open_tab }
import ./fixtures {
  ash, bo, canoe, cy, february_meeting, kiln, round_meeting, small_meeting, support, wish,
}
import ./pages {
  add_member, begin_next, click_each, go_to, keep, kept, open_after_round_meeting, open_meeting,
  problem, remove_member, rename_member, withdraw_january_canoe,
}
import ./request { Wish }

with test_tabs

fn open_shares() -> BrowserTab {
  var meeting = small_meeting()
  meeting.revise(canoe, wish("Canoe", 6001), none)
  support(edit meeting, canoe, [ash, bo])
  meeting.fund(canoe)
  meeting.revise(kiln, wish("Kiln", 4000), none)
  support(edit meeting, kiln, [bo])
  meeting.fund(kiln)
  tab = open_meeting(meeting)
  go_to(tab, "Shares")
  tab
}

fn column(tab: BrowserTab, selector: Str) -> List<Text> { tab.texts(css("tbody {selector}")) }

test "the table shows what each member paid for and has left, and sorts by amount" {
  tab = open_shares()
  expect tab.is_visible("$300.02 makes 3 equal shares of $100, with $0.02 that won't divide.")
  expect column(tab, ":is(.bought, .muted)")
    == ["Canoe ($30.01)", "Canoe ($30) and Kiln ($40)", "Nothing yet"]
  expect column(tab, "td:nth-child(5)") == ["$30.01", "$70.00", "$0.00"]
  expect column(tab, "strong") == ["$69.99", "$30.00", "$100.00"]
  expect tab.attribute(css("[aria-rowindex='3'] .keeping"), "style") == "height: 30%;"
  tab.click(css("th button", text: "Left"))
  expect column(tab, ".member") == ["Bo", "Ash", "Cy"]
}

test "a new member gets an equal share, unless someone has spent more than that" {
  tab = open_shares()
  tab.click("Add a member")
  expect tab.is_visible("Every share would go from $100 to $75.")
  tab.click("Cancel")
  add_member(tab, "Di")
  expect column(tab, "strong") == ["$44.99", "$5.00", "$75.00", "$75.00"]
  add_member(tab, "Ed")
  expect problem(tab) == [
    "Someone would then have paid more than their savings and share together. Withdraw a purchase first.",
  ]
}

test "a member can be renamed, and removed if they've paid nothing" {
  tab = open_shares()
  rename_member(tab, "Bo", "Bodhi")
  click_each(tab, ["Options for Bodhi", "Remove"])
  expect tab.is_visible(
    "They've helped pay for a purchase, so they keep their share until the next meeting."
  )
  remove_member(tab, "Cy")
  expect column(tab, ":is(.member, strong)") == ["Ash", "$120.00", "Bodhi", "$80.01"]
}

test "a row's menu acts on its own member, after someone has left and the table is sorted" {
  var meeting = small_meeting()
  meeting.add_member("Abe")
  meeting.remove_member(ash)
  tab = open_meeting(meeting)
  go_to(tab, "Shares")
  tab.click(css("th button", text: "Member"))
  rename_member(tab, "Abe", "Al")
  remove_member(tab, "Cy")
  expect column(tab, ":is(.member, strong)") == ["Al", "$150.01", "Bo", "$150.01"]
}

test "a new member shares in the last meeting's odd cents, but not in anyone's savings" {
  var meeting = february_meeting()
  meeting.set_details("Elm Farm", meeting.date, 299_98)
  tab = open_meeting(meeting)
  go_to(tab, "Shares")
  tab.click("Add a member")
  expect tab.is_visible(
    "Every share would go from $100 to $75. The others keep their savings, and a new member has none."
  )
  tab.type("Name", "Di")
  tab.click("Save")
  expect column(tab, "strong") == ["$99.99", "$100.00", "$175.00", "$75.00"]
}

test "the table gives each member's savings, share, payments and what's left, and what's waiting" {
  var meeting = february_meeting()
  meeting.remove_member(cy)
  support(edit meeting, kiln, [bo])
  meeting.fund(kiln)
  tab = open_meeting(meeting)
  go_to(tab, "Shares")
  expect tab.texts(css("th:nth-child(n+3):nth-child(-n+6)")) == ["Savings", "Share", "Paid", "Left"]
  for (place, amounts) in [
    (3, ["$24.99", "$25.00"]),
    (4, ["$150.01", "$150.01"]),
    (5, ["$0.00", "$90.00"]),
    (6, ["$175.00", "$85.01"]),
  ] {
    expect column(tab, "td:nth-child({place})").join(" ") == amounts.join(" ")
  }

  expect tab.texts(css(".screen-heading p")) == [
    "$300.01 and $0.02 from the last meeting make 2 equal shares of $150.01, with $0.01 that won't divide.",
    "Waiting for the next meeting: Cy's savings of $100 and the odd $0.01, or $100.01 in all.",
  ]
}

test "removing a member asks first, and says what happens to their money" {
  tab = open_meeting(february_meeting())
  go_to(tab, "Shares")
  click_each(tab, ["Options for Cy", "Remove"])
  expect tab.is_visible("Remove Cy?")
    and tab.is_visible(
      "Their share is divided among the others, so each share goes from $100.01 to $150.01. Their savings of $100 can't be spent in this meeting, and will be added to the next surplus. The minutes will name them."
    )
  tab.click("Cancel")
  expect kept(tab) == february_meeting() and tab.is_disabled("Undo")

  remove_member(tab, "Cy")
  expect column(tab, ":is(.member, strong)") == ["Ash", "$175.00", "Bo", "$175.01"]
  go_to(tab, "Minutes")
  expect tab.texts(css(".numbered p")) == [
    "Removed: Cy",
    "Their savings of $100 can't be spent in this meeting, and will be added to the next surplus.",
  ]
  expect tab.has_text(
    css("article"),
    "Waiting for the next meeting: Cy's savings of $100 and the odd $0.01, or $100.01 in all.",
  )
  tab.click("Undo")
  expect kept(tab) == february_meeting() and tab.is_visible("Undid “Removed: Cy”.")
}

test "a tablet shows each row's menu, and a laptop the whole of the largest amounts" {
  set_time_limit(120s)
  var meeting = february_meeting()
  meeting.begin_next(meeting.date, 4800_00)
  tab = open_meeting(meeting)
  go_to(tab, "Shares")
  tab.resize(800, 1024)
  menu = tab.bounding_box("Options for Cy")
  expect menu.x + menu.width <= 800.0

  meeting.begin_next(meeting.date, 1_000_000_000_00 - meeting.ledger.unspent())
  for member in [ash, bo] { meeting.remove_member(member) }
  keep(tab, meeting)
  tab.resize(1280, 800)
  expect column(tab, "strong") == ["$999,996,549.99"]
  expect not tab.overflows_horizontally(css("tbody td:nth-child(6)"))
}

fn optional_columns(tab: BrowserTab) -> List<Text> {
  tab.texts(css("th")).filter(heading => heading is "Helped to buy" | "Refunds")
}

test "on a tablet, the refunds take the place of what was bought, for as long as there are any" {
  set_time_limit(120s)
  tab = open_after_round_meeting(["Ash", "Bo"])
  withdraw_january_canoe(tab)
  go_to(tab, "Shares")
  both: List<Text> = ["Helped to buy", "Refunds"]
  for (width, expected) in [(1280, both), (800, ["Refunds"]), (1280, both), (800, ["Refunds"])] {
    tab.resize(width, 1024)
    expect optional_columns(tab) == expected
  }

  tab.click("Undo")
  expect optional_columns(tab) == ["Helped to buy"]
}

fn asked_for(tab: BrowserTab) -> List<Text> {
  tab.texts(css(".numbered p, .receipt small")).filter(line => line.starts_with("Asked for by"))
}

fn floor_is_from(tab: BrowserTab, name: Str) -> Bool {
  tab.texts(css(".floor .eyebrow")) == ["On the floor · from {name}"]
}

// Ash asked for the canoe, which is funded, and a kiln. Ash's crew asked for a sauna.
fn open_ashs_requests() -> BrowserTab {
  var meeting = round_meeting(proposer: "Ash")
  meeting.propose(Wish { ..wish("Kiln", 90_00), proposer: "Ash" })
  meeting.propose(Wish { ..wish("Sauna", 90_00), proposer: "Ash's crew" })
  support(edit meeting, canoe, [ash, bo])
  meeting.fund(canoe)
  open_meeting(meeting)
}

test "a renamed member's requests have their new name, but other text and closed minutes don't" {
  tab = open_ashs_requests()
  rename_member(tab, "Ash", "Rowan")
  for has_newcomer in [false, true] {
    if has_newcomer { add_member(tab, "Ash") }
    for screen in ["Minutes", "Funded"] {
      go_to(tab, screen)
      expect asked_for(tab) is [line] and line.starts_with("Asked for by Rowan")
    }

    go_to(tab, "Meeting")
    expect floor_is_from(tab, "Rowan")
    click_each(tab, ["Options for Sauna", "Take it up now"])
    expect floor_is_from(tab, "Ash's crew")
    tab.click("Undo")
  }

  begin_next(tab, "2027-02-05", "30")
  rename_member(tab, "Rowan", "Wren")
  go_to(tab, "Meeting")
  expect floor_is_from(tab, "Wren")
  go_to(tab, "Minutes")
  click_each(tab, ["The book", "January 8, 2027"])
  expect asked_for(tab) == ["Asked for by Rowan."]
}

test "an edit that was left open doesn't put a member's old name back" {
  laptop = open_ashs_requests()
  click_each(laptop, ["Options for Kiln", "Edit the request"])
  rename_member(open_tab("/"), "Ash", "Rowan")
  laptop.click("Save")
  expect problem(laptop) == ["That has changed since it was shown, so nothing was done."]
  laptop.click("Cancel")
  expect floor_is_from(laptop, "Rowan")
}

test "an earlier purchase comes back under the name that its member has now" {
  tab = open_ashs_requests()
  begin_next(tab, "2027-02-05", "30")
  rename_member(tab, "Ash", "Rowan")
  add_member(tab, "Ash")
  withdraw_january_canoe(tab)
  expect kept(tab)?.requests.map(request => request.wish.proposer)
    == ["Rowan", "Ash's crew", "Rowan"]
}

test "a request that has a leaver's name follows whoever has that name now" {
  tab = open_meeting(round_meeting(proposer: "Cy"))
  remove_member(tab, "Cy")
  go_to(tab, "Meeting")
  expect floor_is_from(tab, "Cy")

  add_member(tab, "Cy")
  rename_member(tab, "Cy", "Wren")
  go_to(tab, "Meeting")
  expect floor_is_from(tab, "Wren")
}
