import test_tabs { BrowserTab, css, open_blank_tab, open_tab }
import ./fixtures { canoe_meeting, in_february }
import ./pages { begin_next, click_each, file_for, go_to, open_book, open_meeting, rename_member }

with test_tabs

fn contents(tab: BrowserTab) -> List<Text> {
  go_to(tab, "Minutes")
  tab.click("The book")
  tab.texts(css("tbody tr"))
}

fn downloaded(tab: BrowserTab) -> Text {
  tab.click("Download")
  (tab.downloads().last() else panic("nothing was downloaded")).text()
}

test "the book lists a closed meeting, whose minutes stay word for word as they were" {
  tab = open_meeting(canoe_meeting())
  go_to(tab, "Minutes")
  (at_closing, on_screen) = (downloaded(tab), tab.texts(css("article")))
  begin_next(tab, "2027-02-05", "300.01")
  rename_member(tab, "Ash", "Ashley")
  click_each(tab, ["Menu", "Meeting details"])
  tab.type("Commune", "Oak Farm")
  tab.click("Save")
  expect contents(tab) == ["January 8, 2027 $300.02 $150.01"]

  // This tab reads it all afresh, in another language.
  french = open_blank_tab()
  french.set_language("fr")
  french.visit("/")
  for reader in [tab, french] {
    _ = contents(reader)
    reader.click(css("tbody button"))
    expect reader.texts(css("article")) == on_screen and downloaded(reader) == at_closing
    expect reader.downloads().last()?.name == "minutes-2027-01-08.txt"
    reader.click("Copy")
    expect reader.copied() == at_closing
  }
}

test "past minutes say that they aren't today's, and the tab goes back to today's" {
  (book, meeting) = in_february()
  tab = open_book(book, meeting)
  _ = contents(tab)
  tab.click("January 8, 2027")
  expect tab.has_text(css(".closed"), "is closed, and these aren't today's minutes.")
  go_to(tab, "Meeting")
  go_to(tab, "Minutes")
  expect tab.texts(css("article .eyebrow")) == ["February 5, 2027"]
  expect tab.count(css(".closed")) == 0
}

test "the last meeting to close comes first, whatever its date, in every tab" {
  laptop = open_meeting(canoe_meeting())
  projector = open_tab("/")
  expect contents(projector).is_empty()
    and projector.is_visible(
      "The book is empty. Beginning the next meeting closes this one into it."
    )
  for (date, surplus) in [("2026-12-01", "1"), ("2027-01-08", "2"), ("2027-03-01", "3")] {
    begin_next(laptop, date, surplus)
  }

  for tab in [laptop, projector] {
    expect contents(tab) == [
      "January 8, 2027 $2.00 $0.00",
      "December 1, 2026 $1.00 $0.00",
      "January 8, 2027 $300.02 $150.01",
    ]
  }

  // The meeting that's being read leaves the book.
  projector.click(css("tbody [aria-rowindex='2'] button"))
  expect projector.has_text(css("article"), "$2 ")
  laptop.click("Undo")
  expect projector.count(css("article")) == 0 and projector.count(css("tbody button")) == 2
}

test "if the book can't be read, the page says so, and the meeting goes on" {
  (book, meeting) = in_february()
  tab = open_book(book, meeting)
  tab.store_file(file_for("past-0"), "nonsense".bytes)
  tab.reload()
  begin_next(tab, "2027-03-05", "0")
  expect contents(tab).is_empty() and tab.has_text(css(".alert"), "can't be read")
  expect tab.has_text(css("hgroup"), "Mar 5, 2027")
}
