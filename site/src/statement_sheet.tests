import test_tabs { BrowserTab, css }
import ./fixtures { bo, close, february, february_meeting, first_canoe, in_february }
import ./pages { add_member, click_each, go_to, open_book, open_meeting }

with test_tabs

fn sheet(tab: BrowserTab) -> List<Text> { tab.texts(css("article :is(h3, dl > div)")) }

test "a member's statement opens from their row, and is copied as it's shown" {
  var (book, meeting) = in_february()
  book.withdraw(edit meeting, first_canoe)
  tab = open_book(book, meeting)
  go_to(tab, "Shares")
  click_each(tab, ["Options for Bo", "Statement"])
  expect tab.is_visible("Elm Farm: statement for Bo")
  tab.type("Statement for", "Ash")
  expect sheet(tab) == [
    "January 8, 2027",
    "Brought $0.00",
    "Share +$100.00",
    "Paid for Canoe −$75.01",
    "Left $24.99",
    "February 5, 2027 (this meeting)",
    "Brought $24.99",
    "Share +$100.01",
    "Refund for Canoe +$75.01",
    "Left $200.01",
  ]
  tab.click("Copy")
  expect (tab.copied() else "") == """
    Elm Farm: statement for Ash
    As of February 5, 2027

    Ash has $200.01 left.

    January 8, 2027
    - Brought: $0.00
    - Share: +$100.00
    - Paid for Canoe: −$75.01
    - Left: $24.99

    February 5, 2027 (this meeting)
    - Brought: $24.99
    - Share: +$100.01
    - Refund for Canoe: +$75.01
    - Left: $200.01

    """
}

test "a former member's statement is told from their namesake's, and ends at nothing" {
  var (book, meeting) = in_february()
  meeting.remove_member(bo)
  meeting.add_member("Bo")
  book.withdraw(edit meeting, first_canoe)
  close(edit book, edit meeting, february(26), 0)
  tab = open_book(book, meeting)
  go_to(tab, "Shares")
  tab.click("Statements")
  tab.type("Statement for", "Bo (removed Feb 5, 2027)")
  expect tab.is_visible("Bo is no longer a member, and has $0 left.")
  expect sheet(tab)[5..] == [
    "February 5, 2027: removed, so no share",
    "Brought $25.00",
    "Refund for Canoe +$75.00",
    "Savings, back to the commune −$25.00",
    "Refund for Canoe, back to the commune −$75.00",
    "Left $0.00",
  ]
  tab.type("Statement for", "Bo")
  expect tab.is_visible("Bo has $133.34 left.") and sheet(tab)[1] == "Brought $0.00"
}

test "with an empty book, a statement begins from savings, and Undo can take its member away" {
  tab = open_meeting(february_meeting())
  add_member(tab, "Di")
  click_each(tab, ["Options for Di", "Statement"])
  expect tab.is_visible("Di has $75 left.")
  tab.click("Undo")
  expect tab.is_visible("Ash has $125 left.") and sheet(tab)[1] == "Brought $24.99"
}
