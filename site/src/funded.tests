import test_tabs { BrowserTab, css, wait }
import ./fixtures { ash, bo, canoe, cy, kiln, sauna, second_meeting, small_meeting, support }
import ./pages { click_each, go_to, listed_under, open_meeting, seats }

with test_tabs

// The canoe leaves Ash and Bo unable to pay a full third of the kiln.
fn open_two_purchases() -> BrowserTab {
  var meeting = small_meeting()
  support(edit meeting, canoe, [ash, bo])
  meeting.fund(canoe)
  support(edit meeting, kiln, [ash, bo, cy])
  meeting.fund(kiln)
  tab = open_meeting(meeting)
  go_to(tab, "Funded")
  tab
}

fn receipts(tab: BrowserTab) -> List<Text> { tab.texts(css(".receipt header, .receipt li")) }

test "each purchase shows who paid what" {
  tab = open_two_purchases()
  expect tab.is_visible("2 purchases, for $240.01 in all. A full bar is a whole share.")
  expect receipts(tab) == [
    "Canoe $150.01", "Ash $75.01", "Bo $75.00", "Kiln $90.00", "Ash $24.99", "Bo $25.00",
    "Cy $40.01",
  ]
  expect tab.attribute(css(".receipt:last-child li:last-child .bar div"), "style") == "width: 40%;"
  expect tab.attribute(css(".receipt:last-child li:first-child .bar div"), "style")
    == "width: 24.9%;"
}

test "withdrawing asks first, and then returns exactly what each put in" {
  tab = open_two_purchases()
  tab.click("Withdraw Canoe")
  expect tab.is_visible("Each gets back just what they put in: Ash $75.01 and Bo $75.")
  tab.click("Cancel")
  expect tab.count(css(".receipt")) == 2

  click_each(tab, ["Withdraw Canoe", "Withdraw it"])
  expect receipts(tab) == ["Kiln $90.00", "Ash $24.99", "Bo $25.00", "Cy $40.01"]
  go_to(tab, "Meeting")
  expect seats(tab) == ["Ash $75.01 left", "Bo $75 left", "Cy $59.99 left"]
  expect listed_under(tab, "Set aside") == ["Canoe", "$150.01"]
}

test "a reason for standing aside outlasts a withdrawal" {
  tab = open_meeting(small_meeting())
  click_each(tab, ["Cy stands aside", "Edit Cy's concern about Canoe"])
  tab.type("Their concern", "No rack")
  click_each(tab, ["Record the reason", "The rest support", "Fund for $150.01"])
  go_to(tab, "Funded")
  click_each(tab, ["Withdraw Canoe", "Withdraw it"])

  go_to(tab, "Concerns")
  expect tab.texts(css("[aria-label=Reservations] :is(h4, .badge, p)"))
    == ["Canoe", "Set aside", "Cy stands aside: No rack"]
  go_to(tab, "Minutes")
  expect tab.texts(css("article section:nth-of-type(2) :is(h3, p)"))
    == ["Concerns to discuss", "Canoe, $150.01", "Cy stands aside: No rack."]
  go_to(tab, "Meeting")
  wait(10s)  // The notices cover the request's menu.
  click_each(tab, ["Options for Canoe", "Take it up now"])
  expect seats(tab) == ["Ash $100 left", "Bo $100 left", "Cy $100 left stands aside"]
}

test "with no purchases, the screen says so" {
  tab = open_meeting(small_meeting())
  go_to(tab, "Funded")
  expect tab.is_visible("Nothing has been funded yet, so every share is whole.")
}

test "a payment of more than a share fits in its bar" {
  var meeting = second_meeting()
  meeting.support_from_rest(sauna)
  meeting.fund(sauna)
  tab = open_meeting(meeting)
  go_to(tab, "Funded")
  expect receipts(tab) == ["Sauna $400.00", "Ash $125.00", "Bo $125.01", "Cy $149.99"]
  expect tab.is_visible(
    "1 purchase, for $400 in all. A full bar is $200.01, the most that anyone started with."
  )
  expect tab.attribute(css(".receipt li:last-child .bar div"), "style") == "width: 74.9%;"
}
