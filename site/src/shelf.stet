// Where the browser keeps closed meetings. They'd soon outgrow the slot that has today's, and slow
// every tap, so each is stored once under a key of its own, and the slot lists those keys.
import page
import storage
import ./book { Book }
import ./past { PastMeeting }

pub type ShelfKey = Text

live records = storage.records<Frozen<PastMeeting>>("common-surplus-book", shows_notice: false)

pub live is_loading = @records.is_loading

// It's none if a meeting can't be read, or doesn't follow from those before it.
pub fn book_under(keys: [ShelfKey]) -> Book? {
  var book = Book()
  for shelf_key in keys {
    book.add(try @records.all.get(shelf_key)) catch _ { return none }
  }

  book
}

// Gives the meetings' keys once they're all on disk, or none if there's no room for them.
pub fn put(meetings: List<Frozen<PastMeeting>>) -> List<ShelfKey>? {
  if meetings.is_empty() { return [] }
  await until not @records.is_loading
  keys = meetings.map(_ => page.uuid())
  for at, meeting in meetings { @records.set(keys[at], meeting) }
  await until @records.is_saved or @records.has_failed
  if @records.is_saved { return keys }
  discard(keys)
  none
}

pub fn discard(keys: [ShelfKey]) {
  for shelf_key in keys { @records.remove(shelf_key) }
}

pub fn discard_all_but(wanted: Set<ShelfKey>) {
  discard(@records.all.keys().filter(shelf_key => not wanted.has(shelf_key)))
}
