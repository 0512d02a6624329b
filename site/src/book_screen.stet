// The Minutes tab: today's minutes, or the book of past meetings and the minutes of one of those.
import fields
import icons { Icon }
import locale
import time { Date }
import extra/data_table
import ./book { Book }
import ./minutes_sheet { MinutesSheet, current_minutes }
import ./money { exact_dollars }
import ./past { PastMeeting }
import ./screens
import ./session
import ./shelf { ShelfKey }

pub view MinutesScreen() {
  var is_in_book = false

  // It's a key and not a place, so that another book's meeting is never put in its stead.
  var reading: ShelfKey? = none
  live place = @reading.map(shelf_key => session.shelved.find(shelf_key)) else none

  fn turn_to(shelf_key: ShelfKey?) {
    @reading = shelf_key
    screens.reveal_top("book")
  }

  <div class="minutes" id="book" tabindex="-1">
    <div class="segmented switch" role="group" aria-label="Which minutes">
      <button aria-pressed={not @is_in_book} on.click={@is_in_book = false}>"This meeting"</button>
      <button aria-pressed={@is_in_book} on.click={(@is_in_book, @reading) = (true, none)}>
        "The book"
      </button>
    </div>
    if not @is_in_book {
      <MinutesSheet minutes={current_minutes()} date={session.meeting.date}/>
    } else if session.book is some(book) {
      if @place is some(at) {
        <PastMinutes past={book.meetings[at]} on.back={turn_to(none)}/>
      } else {
        <Contents book={book} on.read={turn_to(session.shelved[value])}/>
      }
    } else {
      <NoBook/>
    }
  </div>
}

pub view NoBook() {
  if shelf.is_loading {
    <p class="empty" role="status">"Opening the book…"</p>
  } else {
    <p class="alert warning" role="alert">
      "The book that this browser kept can't be read. Today's meeting can go on. If you saved a file, open it from the menu."
    </p>
  }
}

data Listing { place: Size, date: Date, surplus: Int, spent: Int }
Listing is fields.Fields

fn listings(book: Book) -> List<Listing> {
  List
    .filled_by(book.meetings.size, place => {
      accounts = book.meetings[place].accounts
      ledger = accounts.ledger
      Listing { place, date: accounts.date, surplus: ledger.surplus, spent: ledger.total_spent() }
    })
    .reversed()
}

view Contents(book: Book, on.read: Size) {
  live columns = [
    data_table.column("date", "Meeting", sortable: false),
    data_table.column("surplus", "Surplus", sortable: false, numeric: true),
    data_table.column("spent", "Spent", sortable: false, numeric: true),
  ]
  live table = data_table.table(listings(book), row => "{row.place}", @columns, is_paged: false)

  <header class="screen-heading">
    <h2>"The book of past meetings"</h2>
    if not book.meetings.is_empty() {
      <p>"The last to close comes first. Choose one to read its minutes."</p>
    }
  </header>
  if book.meetings.is_empty() {
    <p class="empty">"The book is empty. Beginning the next meeting closes this one into it."</p>
  } else {
    <data_table.Table table={@table} label="Past meetings">
      view cell(row, field) {
        match field {
          "date" => <button class="link row-link date" on.click={on.read(row.place)}>
            {locale.date(row.date, :long)}
          </button>
          "surplus" => "{exact_dollars(row.surplus)}"
          else => "{exact_dollars(row.spent)}"
        }
      }
    </data_table.Table>
  }
}

view PastMinutes(past: Frozen<PastMeeting>, on.back) {
  <p class="alert warning closed">
    "From the book. The meeting of {past.minutes.date} is closed, and these aren't today's minutes."
  </p>
  <div class="past">
    <MinutesSheet minutes={past.minutes} date={past.accounts.date}>
      <button class="ghost" on.click={on.back()}>
        <Icon name={icons.arrow_left}/>"All past meetings"
      </button>
    </MinutesSheet>
  </div>
}
