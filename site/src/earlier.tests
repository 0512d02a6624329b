import json
import test_tabs { BrowserTab, css, open_tab, wait }
import ./fixtures { bo, february, first_canoe, in_february, kiln, large_book }
import ./pages { begin_next, click_each, go_to, kept, kept_book, listed_under, open_funded, seats }
import ./store { Saved }

with test_tabs

const withdraw_canoe = "Withdraw Canoe, of Jan 8, 2027"

fn purchases(tab: BrowserTab) -> List<Text> { tab.texts(css(".earlier tbody tr")) }

test "withdrawing an earlier purchase asks first, returns what each put in, and can be undone" {
  (book, meeting) = in_february()
  tab = open_funded(meeting, book: book)
  expect purchases(tab) == ["Canoe Jan 8, 2027 $150.01 Ash $75.01 and Bo $75 Withdraw"]
  tab.click(withdraw_canoe)
  expect tab.is_visible(
    "It was funded on January 8, 2027. Each gets back just what they put in: Ash $75.01 and Bo $75."
  )
  tab.click("Cancel")
  expect kept(tab) == meeting and tab.is_disabled("Undo")

  click_each(tab, [withdraw_canoe, "Withdraw it"])
  expect purchases(tab) == ["Canoe Jan 8, 2027 $150.01 Ash $75.01 and Bo $75 Withdrawn Feb 5, 2027"]
  go_to(tab, "Shares")
  expect tab.texts(css("th:nth-child(n+3):nth-child(-n+7)"))
    == ["Savings", "Refunds", "Share", "Paid", "Left"]
  expect tab.texts(css("tbody tr")) == [
    "Ash Nothing yet $24.99 $75.01 $100.01 $0.00 $200.01",
    "Bo Nothing yet $25.00 $75.00 $100.01 $0.00 $200.01",
    "Cy Nothing yet $100.00 $0.00 $100.01 $0.00 $200.01",
  ]
  go_to(tab, "Minutes")
  expect tab.texts(css(".numbered p")) == [
    "Withdrawn: Canoe, $150.01",
    "It was funded at the meeting of January 8, 2027.",
    "Returned: Ash $75.01 and Bo $75.",
  ]
  go_to(tab, "Meeting")
  expect tab.texts(css(".surplus p")) == [
    "$600.03 unspent of $600.03",
    "3 equal shares of $100.01, and $149.99 of savings, and $150.01 of refunds",
  ]
  expect listed_under(tab, "Set aside") == ["Canoe", "$150.01"] and kept_book(tab) == book

  tab.click("Undo")
  expect tab.is_visible("Undid “Withdrawn: Canoe, $150.01”.") and kept(tab) == meeting
  expect seats(tab) == ["Ash $125 left", "Bo $125.01 left", "Cy $200.01 left"]
}

test "the question says that a leaver's part waits, and so does Shares" {
  var (book, meeting) = in_february()
  meeting.remove_member(bo)
  meeting.add_member("Bo")
  tab = open_funded(meeting, book: book)
  expect tab.texts(css(".payers")) == ["Ash $75.01 and Bo (removed) $75"]
  tab.click(withdraw_canoe)
  expect tab.has_text(
    css("dialog[open]"),
    "put in: Ash $75.01. Bo has since been removed, so their $75 waits for the next surplus.",
  )
  tab.click("Withdraw it")
  go_to(tab, "Shares")
  expect tab.is_visible(
    "Waiting for the next meeting: Bo's savings of $25 and Bo's refund of $75, or $100 in all."
  )
}

test "a question that's left open in another tab doesn't withdraw it again" {
  (book, meeting) = in_february()
  (laptop, projector) = (open_funded(meeting, book: book), open_tab("/"))
  laptop.click(withdraw_canoe)
  go_to(projector, "Funded")
  click_each(projector, [withdraw_canoe, "Withdraw it"])
  is_later = each(false, true)
  if is_later { begin_next(projector, "2027-03-05", "0") }
  before = kept(projector)
  laptop.click("Withdraw it")
  expect kept(laptop) == before and laptop.has_text(css(".withdrawn"), "Withdrawn Feb 5, 2027")
  expect laptop.has_text(
    css(".toast"),
    if is_later { "That has changed since it was shown" } else { "has already been withdrawn" },
  )
}

test "a yes is refused if another tab has removed a payer, but not if it has only tapped" {
  (book, meeting) = in_february()
  tab = open_funded(meeting, book: book)
  tab.click(withdraw_canoe)
  var changed = copy meeting
  is_removed = each(true, false)
  if is_removed { changed.remove_member(bo) } else { changed.support_from_rest(kiln) }
  tab.store(:unsent, "common-surplus", json.encode(Saved { meeting: changed, shelved: ["past-0"] }))

  tab.click("Withdraw it")
  if not is_removed { book.withdraw(edit changed, first_canoe) }
  expect kept(tab) == changed
}

test "a withdrawal that would pass a billion dollars is refused, and changes nothing" {
  var (book, meeting) = in_february()
  meeting.set_details("Elm Farm", february(5), 999_999_699_99)
  tab = open_funded(meeting, book: book)
  click_each(tab, [withdraw_canoe, "Withdraw it"])
  expect tab.has_text(css(".toast"), "more than a billion dollars") and kept(tab) == meeting
}

test "an earlier purchase is found by its title alone, and its button acts on that one" {
  set_time_limit(120s)
  (book, meeting) = large_book(3)
  tab = open_funded(meeting, book: book)
  expect tab.texts(css(".earlier .title"))[..2] == ["Wish 31", "Wish 32"]
  tab.type("Find by title", "2027")
  wait(1s)
  expect tab.count(css(".earlier .title")) == 0
  tab.type("Find by title", "wish 17")
  wait(1s)
  expect purchases(tab) == ["Wish 17 Feb 5, 2027 $5,000.17 70 members Withdraw"]
  tab.click("70 members")
  expect tab.count(css("dialog li")) == 70
    and tab.texts(css("dialog li"))[0].starts_with("Wilhelmina Featherstone 0 $71.4")
  click_each(tab, ["Close", "Withdraw Wish 17, of Feb 5, 2027"])
  expect tab.has_text(css("dialog[open]"), "put in: 70 members, from $71.43 to $71.44 each.")
  tab.click("Withdraw it")
  expect kept(tab)?.ledger.refunds.map(refund => refund.id()) == some([(1, 17)])
}

test "the question names a few leavers, and counts many" {
  set_time_limit(120s)
  (leavers, expected) = each(
    (
      2,
      "Wilhelmina Featherstone 68 ($71.42) and Wilhelmina Featherstone 69 ($71.42) have since been removed, so their $142.84 waits",
    ),
    (7, "7 payers have since been removed, so their $499.94 waits"),
  )
  var (book, meeting) = large_book(1)
  for member in 70 - leavers..70 { meeting.remove_member(member) }
  tab = open_funded(meeting, book: book)
  tab.click("Withdraw Wish 1, of Jan 8, 2027")
  expect tab.has_text(css("dialog[open]"), expected)
}
