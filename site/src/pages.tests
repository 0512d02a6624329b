// What the page tests share.
import json
import test_tabs { BrowserTab, css, open_tab }
import ./book { Book }
import ./fixtures { round_meeting }
import ./meeting { Meeting }
import ./past { PastMeeting }
import ./shelf { ShelfKey }
import ./store { Saved }

pub fn open_meeting(meeting: Meeting) -> BrowserTab {
  tab = open_tab("/")
  keep(tab, meeting)
  tab.reload()
  tab
}

// The page hears of this as it would of another tab's change.
pub fn keep(tab: BrowserTab, meeting: Meeting) {
  tab.store(:unsent, "common-surplus", json.encode(Saved { meeting }))
}

pub fn kept(tab: BrowserTab) -> Meeting? {
  json.try_decode<Saved>(try tab.stored(:unsent, "common-surplus"))?.meeting
}

pub fn file_for(shelf_key: Str) -> Text { "common-surplus-book/{shelf_key}" }

pub fn open_book(book: Book, meeting: Meeting) -> BrowserTab {
  tab = open_tab("/")
  shelved = List.filled_by(book.meetings.size, at => "past-{at}")
  for at, past in book.meetings {
    tab.store_file(file_for(shelved[at]), json.encode(past).bytes)
  }

  tab.store(:unsent, "common-surplus", json.encode(Saved { meeting, shelved }))
  tab.reload()
  tab
}

pub fn open_funded(meeting: Meeting, book: Book = Book()) -> BrowserTab {
  tab = open_book(book, meeting)
  go_to(tab, "Funded")
  tab
}

// The keys that the browser's book lists.
pub fn shelved_keys(tab: BrowserTab) -> List<ShelfKey> {
  json.try_decode<Saved>(tab.stored(:unsent, "common-surplus") else "")?.shelved else []
}

pub fn kept_book(tab: BrowserTab) -> Book? {
  var book = Book()
  for shelf_key in (try json.try_decode<Saved>(try tab.stored(:unsent, "common-surplus"))).shelved {
    past = try json.try_decode<PastMeeting>((try tab.stored_file(file_for(shelf_key))).text())
    book.add(Frozen.of(past)) catch _ { return none }
  }

  book
}

pub fn begin_next(tab: BrowserTab, date: Str, surplus: Str) {
  click_each(tab, ["Menu", "Begin the next meeting"])
  tab.type("Date", date)
  tab.type("Surplus", surplus)
  tab.click("Begin")
}

// These members fund the round meeting's canoe, and the next begins on February 5, with $30.
pub fn open_after_round_meeting(payers: [Text]) -> BrowserTab {
  tab = open_meeting(round_meeting())
  for name in payers { tab.click("{name} supports") }
  tab.click("Fund for $60")
  begin_next(tab, "2027-02-05", "30")
  tab
}

pub fn enter_members(tab: BrowserTab, names: Str) {
  tab.paste("Members", names)
  tab.focus("Commune")
}

pub fn start_from_scratch(tab: BrowserTab, members: Str, surplus: Str) {
  click_each(tab, ["Menu", "Start from scratch"])
  tab.type("Commune", "Acre")
  tab.type("Surplus", surplus)
  enter_members(tab, members)
  tab.click("Begin")
}

pub fn add_member(tab: BrowserTab, name: Str) {
  go_to(tab, "Shares")
  tab.click("Add a member")
  tab.type("Name", name)
  tab.click("Save")
}

pub fn rename_member(tab: BrowserTab, member: Str, name: Str) {
  go_to(tab, "Shares")
  click_each(tab, ["Options for {member}", "Rename"])
  tab.type("Name", name)
  tab.click("Save")
}

pub fn remove_member(tab: BrowserTab, member: Str) {
  go_to(tab, "Shares")
  click_each(tab, ["Options for {member}", "Remove", "Remove them"])
}

// Gives the text of the file that's downloaded.
pub fn save_copy(tab: BrowserTab) -> Text {
  click_each(tab, ["Menu", "Save or open a file", "Save this meeting"])
  (tab.downloads().last() else panic("nothing was downloaded")).text()
}

pub fn open_copy(tab: BrowserTab, name: Str, contents: Str) {
  click_each(tab, ["Menu", "Save or open a file"])
  tab.add_file(name, "application/json", contents.bytes)
  tab.drop_files(css(".drop-zone"), [name])
}

pub fn click_each(tab: BrowserTab, labels: [Str]) {
  for label in labels { tab.click(label) }
}

pub fn on_the_floor(tab: BrowserTab) -> List<Text> { tab.texts(css(".floor h2, .floor .price")) }
pub fn verdict(tab: BrowserTab) -> List<Text> { tab.texts(css(".verdict h3, .verdict p")) }
pub fn seats(tab: BrowserTab) -> List<Text> { tab.texts(css(".seat .who")) }

pub fn raise_objection(tab: BrowserTab, name: Str, reason: Str) {
  tab.click("{name} objects")
  tab.type("Their concern", reason)
  tab.click("Record the objection")
}

pub fn correct(tab: BrowserTab, title: Str, price: Str) {
  tab.click("Correct the price of {title}")
  tab.type("Price on the receipt", price)
  tab.click("Save")
}

pub fn withdraw_january_canoe(tab: BrowserTab) {
  go_to(tab, "Funded")
  click_each(tab, ["Withdraw Canoe, of Jan 8, 2027", "Withdraw it"])
}

pub fn amounts_left(tab: BrowserTab) -> List<Text> {
  go_to(tab, "Shares")
  tab.texts(css("tbody strong"))
}

pub fn listed_under(tab: BrowserTab, heading: Str) -> List<Text> {
  tab.texts(css(`[aria-label="` + heading + `"] .request > span`))
}

pub fn problem(tab: BrowserTab) -> List<Text> { tab.texts(css("dialog .alert.danger")) }

pub fn go_to(tab: BrowserTab, screen: Str) {
  place = tab.texts(css("[role=tab]")).find_where(label => label.starts_with(screen))
    else panic("there's no such tab")
  tab.click(css("[role=tab]:nth-of-type({place + 1})"))
}

// All of it is within a window of this size.
pub fn is_in_view(tab: BrowserTab, selector: Str, width: Int, height: Int) -> Bool {
  box = tab.bounding_box(css(selector))
  0.0 <= box.x
    and box.x + box.width <= F64(width)
    and 0.0 <= box.y
    and box.y + box.height <= F64(height)
}
