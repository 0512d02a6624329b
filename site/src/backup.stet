// Saves the meeting and its book as a file, and opens one, to keep a copy or to move it to another
// device.
import browser
import format { Flat }
import json { Json }
import uploads
import widgets/dialog
import widgets/toasts
import ./book { Book }
import ./meeting { Meeting }
import ./paper { download }
import ./screens
import ./session
import ./shelf
import ./snapshot { Snapshot }

// The meeting's own fields are at the top, so a file from before the book is one with an empty
// book.
data Backup { meeting: Flat<Meeting>, book: Book = Book() }
Backup is Json { is_saved = true }

var open: Snapshot? = none

pub fn ask_for_backup() { @open = session.snapshot(:book) }

// A file that wouldn't open is worse than none. So if the book can't be read, the meeting is saved
// alone just if it can stand alone.
pub action save_file() {
  skip if running

  await until not shelf.is_loading
  (book, meeting) = (session.book else Book(), session.meeting)
  if not book.is_followed_by(meeting.ledger) {
    return toasts.show("This meeting can't be saved without its book.", kind: :error)
  }

  download(json.encode(Backup { meeting: Flat(meeting), book }), "surplus-{meeting.date}.json")
  if session.book is none {
    toasts.show("The book can't be read, so the file has only today's meeting.", kind: :warning)
  }
}

// Reading a meeting or a book tests its rules, so a file that's been edited to break one is turned
// down. The result says why.
fn open_file(file: File, shown: Snapshot) -> Text? {
  damaged = "That file isn't a saved meeting, or its figures don't add up. Nothing has changed."
  text = await Files.read_text(file) else return damaged
  backup = json.try_decode<Backup>(text) else return damaged
  meeting = backup.meeting.value
  if not backup.book.is_followed_by(meeting.ledger) { return damaged }
  await session.replace(shown, backup.book, meeting)
}

// `cause` is what would replace it.
pub view BookWarning(cause: Str) {
  if not session.shelved.is_empty() {
    <p class="alert warning">
      <span>
        "{cause} replaces the book too, so {session.shelved.size.with_noun("past meeting", "past meetings")} would go. "
        <button type="button" class="link" on.click={save_file()}>"Save a file first"</button>
      </span>
    </p>
  }
}

pub view BackupDialog() {
  if @open is some(shown) { <Choices shown={shown}/> }
}

view Choices(shown: Snapshot) {
  var problem: Text? = none

  action take_in(file: File) {
    restart if running

    @problem = await open_file(file, shown)
    if @problem is not none { return }
    screens.show(:meeting)
    toasts.show("Opened the meeting of {session.meeting.commune}.", kind: :success)
    @open = none
  }

  <dialog.Dialog aria-label="Save or open a file" on.close={@open = none}>
    <div class="stack">
      <h2>"Save or open a file"</h2>
      <p>
        "The meeting and its book are kept in this browser and nowhere else. A file keeps them safe, or carries them to another device."
      </p>
      <button class="primary" on.click={save_file()}>"Save this meeting"</button>
      <BookWarning cause="Opening a file"/>
      <uploads.DropZone class="empty" on.files={for file in value { take_in(file) }}>
        <uploads.FileButton
          accept=".json"
          multiple={false}
          on.files={for file in value { take_in(file) }}
        >
          "Open a saved meeting"
        </uploads.FileButton>
        <small>"Or drop it here. It replaces this one, and Undo brings this one back."</small>
      </uploads.DropZone>
      if take_in.running { <p class="muted" role="status">"Opening it…"</p> }
      if @problem is some(message) { <p class="alert danger" role="alert">{message}</p> }
      <button on.click={@open = none}>"Close"</button>
    </div>
  </dialog.Dialog>
}
