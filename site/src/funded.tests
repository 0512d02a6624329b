import test_tabs { BrowserTab, css, wait }
import ./fixtures {
  ash, barn_meeting, bo, canoe, cy, february_meeting, kiln, sauna, small_meeting, support,
}
import ./pages {
  click_each, go_to, is_in_view, listed_under, open_after_round_meeting, open_funded, open_meeting,
  seats, withdraw_january_canoe,
}

with test_tabs

// The canoe leaves Ash and Bo unable to pay a full third of the kiln.
fn open_two_purchases() -> BrowserTab {
  var meeting = small_meeting()
  support(edit meeting, canoe, [ash, bo])
  meeting.fund(canoe)
  support(edit meeting, kiln, [ash, bo, cy])
  meeting.fund(kiln)
  open_funded(meeting)
}

fn receipts(tab: BrowserTab) -> List<Text> { tab.texts(css(".receipt header, .receipt li")) }

test "each purchase shows who paid what" {
  tab = open_two_purchases()
  expect tab.is_visible("2 purchases, for $240.01 in all. A full bar is a whole share.")
  expect receipts(tab) == [
    "Canoe $150.01", "Ash $75.01", "Bo $75.00", "Kiln $90.00", "Ash $24.99", "Bo $25.00",
    "Cy $40.01",
  ]
  expect tab.attribute(css(".receipt:last-child li:last-child .bar div"), "style") == "width: 40%;"
  expect tab.attribute(css(".receipt:last-child li:first-child .bar div"), "style")
    == "width: 24.9%;"
}

test "withdrawing asks first, and then returns exactly what each put in" {
  tab = open_two_purchases()
  tab.click("Withdraw Canoe")
  expect tab.is_visible("Each gets back just what they put in: Ash $75.01 and Bo $75.")
  tab.click("Cancel")
  expect tab.count(css(".receipt")) == 2

  click_each(tab, ["Withdraw Canoe", "Withdraw it"])
  expect receipts(tab) == ["Kiln $90.00", "Ash $24.99", "Bo $25.00", "Cy $40.01"]
  go_to(tab, "Meeting")
  expect seats(tab) == ["Ash $75.01 left", "Bo $75 left", "Cy $59.99 left"]
  expect listed_under(tab, "Set aside") == ["Canoe", "$150.01"]
}

test "a reason for standing aside outlasts a withdrawal" {
  tab = open_meeting(small_meeting())
  click_each(tab, ["Cy stands aside", "Edit Cy's concern about Canoe"])
  tab.type("Their concern", "No rack")
  click_each(tab, ["Record the reason", "The rest support", "Fund for $150.01"])
  go_to(tab, "Funded")
  click_each(tab, ["Withdraw Canoe", "Withdraw it"])

  go_to(tab, "Concerns")
  expect tab.texts(css("[aria-label=Reservations] :is(h4, .badge, p)"))
    == ["Canoe", "Set aside", "Cy stands aside: No rack"]
  go_to(tab, "Minutes")
  expect tab.texts(css("article section:nth-of-type(2) :is(h3, p)"))
    == ["Concerns to discuss", "Canoe, $150.01", "Cy stands aside: No rack."]
  go_to(tab, "Meeting")
  wait(10s)  // The notices cover the request's menu.
  click_each(tab, ["Options for Canoe", "Take it up now"])
  expect seats(tab) == ["Ash $100 left", "Bo $100 left", "Cy $100 left stands aside"]
}

test "with no purchases, the screen says so" {
  tab = open_funded(small_meeting())
  expect tab.is_visible("Nothing has been funded yet, so every share is whole.")
}

test "a payment of more than a share fits in its bar" {
  var meeting = february_meeting()
  meeting.support_from_rest(sauna)
  meeting.fund(sauna)
  tab = open_funded(meeting)
  expect receipts(tab) == ["Sauna $400.00", "Ash $125.00", "Bo $125.01", "Cy $149.99"]
  expect tab.is_visible(
    "1 purchase, for $400 in all. A full bar is $200.01, the most that anyone started with."
  )
  expect tab.attribute(css(".receipt li:last-child .bar div"), "style") == "width: 74.9%;"
}

test "with a book, the screen is about this meeting, counts refunds in its scale, and leads on" {
  tab = open_after_round_meeting(["Ash", "Bo"])
  go_to(tab, "Funded")
  expect tab.is_visible("Nothing has been funded in this meeting, so every share is whole.")

  withdraw_january_canoe(tab)
  go_to(tab, "Meeting")
  tab.click("Add a request")
  tab.type("What's wanted", "Kiln")
  tab.type("Cost", "90")
  click_each(tab, ["Add to the queue", "The rest support", "Fund for $90"])
  go_to(tab, "Funded")
  expect tab.is_visible(
    "1 purchase, for $90 in all. A full bar is $110, the most that anyone has had to spend."
  )
  tab.click("Go to earlier meetings' purchases")
  expect tab.is_focused(css(`[aria-label="From earlier meetings"]`))
}

test "the question names six payers, and counts seven" {
  (members, expected) = each(
    (6, "Member 0 $10, Member 1 $10, Member 2 $10, Member 3 $10, Member 4 $10 and Member 5 $10"),
    (7, "7 members, $10 each"),
  )
  tab = open_funded(barn_meeting(members))
  tab.click("Withdraw Barn")
  expect tab.is_visible("Each gets back just what they put in: {expected}.")
}

test "with 70 payers, the buttons are in view with the title, and the question fits the screen" {
  set_time_limit(120s)
  (width, height) = each((1280, 720), (360, 640))
  tab = open_meeting(barn_meeting(70))
  tab.resize(width, height)
  go_to(tab, "Funded")
  for part in [".receipt h3", ".receipt .buttons"] { expect is_in_view(tab, part, width, height) }

  tab.click("Withdraw Barn")
  for part in ["dialog[open]", "dialog[open] button:last-child"] {
    expect is_in_view(tab, part, width, height)
  }
}
