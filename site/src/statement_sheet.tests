import test_tabs { BrowserTab, css }
import ./fixtures { bo, close, february, february_meeting, first_canoe, in_february }
import ./pages {
  add_member, amounts_left, begin_next, click_each, go_to, open_after_round_meeting, open_book,
  open_meeting, remove_member, withdraw_january_canoe,
}

with test_tabs

fn sheet(tab: BrowserTab) -> List<Text> { tab.texts(css("article :is(h3, dl > div)")) }

test "a member's statement opens from their row, and is copied as it's shown" {
  var (book, meeting) = in_february()
  book.withdraw(edit meeting, first_canoe)
  tab = open_book(book, meeting)
  go_to(tab, "Shares")
  click_each(tab, ["Options for Bo", "Statement"])
  expect tab.is_visible("Elm Farm: statement for Bo")
  tab.type("Statement for", "Ash")
  expect sheet(tab) == [
    "January 8, 2027",
    "Brought $0.00",
    "Share +$100.00",
    "Paid for Canoe −$75.01",
    "Left $24.99",
    "February 5, 2027 (this meeting)",
    "Brought $24.99",
    "Share +$100.01",
    "Refund for Canoe +$75.01",
    "Left $200.01",
  ]
  tab.click("Copy")
  expect (tab.copied() else "") == """
    Elm Farm: statement for Ash
    As of February 5, 2027

    Ash has $200.01 left.

    January 8, 2027
    - Brought: $0.00
    - Share: +$100.00
    - Paid for Canoe: −$75.01
    - Left: $24.99

    February 5, 2027 (this meeting)
    - Brought: $24.99
    - Share: +$100.01
    - Refund for Canoe: +$75.01
    - Left: $200.01

    """
}

test "a former member's statement is told from their namesake's, and ends at nothing" {
  var (book, meeting) = in_february()
  meeting.remove_member(bo)
  meeting.add_member("Bo")
  book.withdraw(edit meeting, first_canoe)
  close(edit book, edit meeting, february(26), 0)
  tab = open_book(book, meeting)
  go_to(tab, "Shares")
  tab.click("Statements")
  tab.type("Statement for", "Bo (removed Feb 5, 2027)")
  expect tab.is_visible("Bo is no longer a member, and has $0 left.")
  expect sheet(tab)[5..] == [
    "February 5, 2027: removed, so no share",
    "Brought $25.00",
    "Refund for Canoe +$75.00",
    "Savings, back to the commune −$25.00",
    "Refund for Canoe, back to the commune −$75.00",
    "Left $0.00",
  ]
  tab.type("Statement for", "Bo")
  expect tab.is_visible("Bo has $133.34 left.") and sheet(tab)[1] == "Brought $0.00"
}

test "a refund at a meeting after someone left is in the statement that they download" {
  tab = open_after_round_meeting(["Ash", "Bo"])
  remove_member(tab, "Bo")
  begin_next(tab, "2027-03-05", "0")
  withdraw_january_canoe(tab)
  expect amounts_left(tab) == ["$150.00", "$150.00"]

  tab.click("Statements")
  tab.type("Statement for", "Bo (removed Feb 5, 2027)")
  tab.click("Download")
  [file] = tab.downloads() else panic("one file is downloaded")
  expect file.name == "statement-Bo-2027-03-05.txt"
  expect file.text().split_text("\n\n").list().last() == """
    March 5, 2027 (this meeting): no longer a member
    - Brought: $0.00
    - Refund for Canoe: +$30.00
    - Refund for Canoe, back to the commune: −$30.00
    - Left: $0.00

    """
}

test "with an empty book, a statement begins from savings, and Undo can take its member away" {
  tab = open_meeting(february_meeting())
  add_member(tab, "Di")
  click_each(tab, ["Options for Di", "Statement"])
  expect tab.is_visible("Di has $75 left.")
  tab.click("Undo")
  expect tab.is_visible("Ash has $125 left.") and sheet(tab)[1] == "Brought $24.99"
}
