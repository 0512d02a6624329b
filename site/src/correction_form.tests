import test_tabs { BrowserTab, css, open_tab, wait }
import ./fixtures { barn_meeting, canoe, canoe_meeting, kiln, wish }
import ./pages {
  begin_next, correct, go_to, is_in_view, keep, kept, listed_under, open_copy, open_funded, problem,
  save_copy, seats, withdraw_january_canoe,
}

with test_tabs

const price_field = "Price on the receipt"

fn previewed(tab: BrowserTab) -> List<Text> { tab.texts(css(".preview")) }

fn expect_canoe_at_140(tab: BrowserTab) {
  go_to(tab, "Funded")
  expect tab.texts(css(".receipt header, .receipt li"))
    == ["Canoe $140.00", "Ash $70.00", "Bo $70.00"]
  go_to(tab, "Meeting")
  expect seats(tab) == ["Ash $30 left", "Bo $30 left", "Cy $100 left"]
  expect tab.texts(css(".surplus strong")) == ["$160.02"]
  go_to(tab, "Minutes")
  expect tab.texts(css(".numbered p"))[3..] == [
    "Paid: Ash $75.01 and Bo $75.",
    "Corrected: Canoe, from $150.01 to $140",
    "Now paid: Ash $70 and Bo $70.",
  ]
}

test "the dialog shows who would pay what before it's saved, and Undo takes a correction back" {
  tab = open_funded(canoe_meeting())
  tab.click("Correct the price of Canoe")
  expect tab.is_focused(price_field) and tab.value(price_field) == "150.01"
  tab.type(price_field, "140")
  expect previewed(tab) == ["Ash would pay $70 and Bo $70."] and kept(tab) == canoe_meeting()
  tab.click("Save")
  expect_canoe_at_140(tab)

  tab.click("Undo")
  expect tab.is_visible("Undid “Corrected: Canoe, from $150.01 to $140”.")
  go_to(tab, "Meeting")
  expect seats(tab) == ["Ash $24.99 left", "Bo $25 left", "Cy $100 left"]
}

test "a correction outlasts a reload, and is in a file that's saved and opened" {
  tab = open_funded(canoe_meeting())
  correct(tab, "Canoe", "140")
  tab.reload()
  expect_canoe_at_140(tab)

  phone = open_tab("/", browser: "phone")
  open_copy(phone, "meeting.json", save_copy(tab))
  expect_canoe_at_140(phone)
}

test "a price that can't be is refused with its reason, and the one that it has changes nothing" {
  tab = open_funded(canoe_meeting())
  tab.click("Correct the price of Canoe")
  for (typed, reason) in [
    ("0", "The cost of the purchase has to be more than nothing."),
    (
      "soon",
      "Write the cost of the purchase in dollars, such as 250 or 1,199.99, up to $1,000,000,000.",
    ),
    ("150.02", Refusal.above_funded.message),
  ] {
    tab.type(price_field, typed)
    expect previewed(tab) == [reason] and problem(tab).is_empty()
    tab.click("Save")
    expect problem(tab) == [reason]
  }

  tab.type(price_field, "$150.01")
  tab.click("Save")
  expect tab.count(css("dialog[open], .toast")) == 0
  expect kept(tab) == canoe_meeting() and tab.is_disabled("Undo")
}

test "a correction is refused if another tab has just spent what it needs" {
  var meeting = canoe_meeting()
  meeting.correct(canoe, 14_00)
  tab = open_funded(meeting)
  tab.click("Correct the price of Canoe")
  tab.type(price_field, "140")
  meeting.revise(kiln, wish("Kiln", 120_00), none)
  meeting.support_from_rest(kiln)
  meeting.fund(kiln)
  keep(tab, meeting)
  expect previewed(tab) == [Refusal.payer_falls_short.message]
  tab.click("Save")
  expect problem(tab) == [Refusal.payer_falls_short.message] and kept(tab) == meeting
}

test "a corrected purchase is withdrawn at its corrected price" {
  tab = open_funded(canoe_meeting())
  correct(tab, "Canoe", "140")
  tab.click("Withdraw Canoe")
  expect tab.is_visible("Each gets back just what they put in: Ash $70 and Bo $70.")
  tab.click("Withdraw it")
  go_to(tab, "Meeting")
  expect seats(tab) == ["Ash $100 left", "Bo $100 left", "Cy $100 left"]
  expect listed_under(tab, "Set aside") == ["Canoe", "$140"]
}

test "at the next meeting, it has the corrected figures, and can't be corrected" {
  set_time_limit(120s)
  tab = open_funded(canoe_meeting())
  correct(tab, "Canoe", "140")
  begin_next(tab, "2027-02-05", "300.01")
  expect seats(tab) == ["Ash $130.01 left", "Bo $130.01 left", "Cy $200.01 left"]
  go_to(tab, "Funded")
  expect tab.texts(css(".earlier tbody tr"))
    == ["Canoe Jan 8, 2027 $140.00 Ash $70 and Bo $70 Withdraw"]
  expect not tab.screen().contains("Correct the price")
  withdraw_january_canoe(tab)
  go_to(tab, "Meeting")
  expect seats(tab) == ["Ash $200.01 left", "Bo $200.01 left", "Cy $200.01 left"]
}

test "the dialog names six payers, counts seven, and leaves out those who would pay nothing" {
  tab = open_funded(barn_meeting(7))
  tab.click("Correct the price of Barn")
  tab.type(price_field, "63.01")
  expect previewed(tab) == ["7 members would pay from $9 to $9.01 each."]
  tab.type(price_field, "0.06")
  expect previewed(tab) == [
    "Member 0 would pay $0.01, Member 1 $0.01, Member 2 $0.01, Member 3 $0.01, Member 4 $0.01 and Member 5 $0.01.",
  ]
}

test "with 70 payers, the dialog and then the question for withdrawing fit the screen" {
  set_time_limit(120s)
  (width, height) = each((1280, 720), (360, 640))
  tab = open_funded(barn_meeting(70))
  tab.resize(width, height)
  tab.click("Correct the price of Barn")
  tab.type(price_field, "630")
  expect previewed(tab) == ["70 members would pay $9 each."]
  expect is_in_view(tab, "dialog[open] footer", width, height)
  tab.click("Save")
  wait(10s)  // On a phone, the notice covers the tabs.
  tab.click("Withdraw Barn")
  expect tab.is_visible("Each gets back just what they put in: 70 members, $9 each.")
  expect is_in_view(tab, "dialog[open] button:last-child", width, height)
  tab.click("Cancel")
  go_to(tab, "Shares")
  expect tab.texts(css("tbody strong")) == List.filled(70, Text("$91.00"))
}
