// Saves the meeting as a file, and opens one, to keep a copy or to move it to another device.
import browser
import json
import uploads
import widgets/dialog
import widgets/toasts
import ./book { Book }
import ./meeting { Meeting }
import ./screens
import ./session

var is_open = false
var problem: Text? = none

pub fn ask_for_backup() { (@is_open, @problem) = (true, none) }

fn save_file() {
  Files.download(File([json.encode(session.meeting)], "surplus-{session.meeting.date}.json"))
}

// Reading a meeting tests its rules, so a file that's been edited to break one is turned down.
action open_file(file: File) {
  restart if running

  text = await Files.read_text(file)
  if text is some(saved) and json.try_decode<Meeting>(saved) is some(meeting) {
    @problem = await session.replace(session.snapshot(:book), Book(), meeting)
    if @problem is not none { return }
    screens.show(:meeting)
    toasts.show("Opened the meeting of {meeting.commune}.", kind: :success)
    @is_open = false
  } else {
    @problem = "That file isn't a saved meeting, or its figures don't add up. Nothing has changed."
  }
}

pub view BackupDialog() {
  if @is_open {
    <dialog.Dialog aria-label="Save or open a file" on.close={@is_open = false}>
      <div class="stack">
        <h2>"Save or open a file"</h2>
        <p>
          "The meeting is kept in this browser and nowhere else. A file keeps it safe, or carries it to another device."
        </p>
        <button class="primary" on.click={save_file()}>"Save this meeting"</button>
        <uploads.DropZone class="empty" on.files={for file in value { open_file(file) }}>
          <uploads.FileButton
            accept=".json"
            multiple={false}
            on.files={for file in value { open_file(file) }}
          >
            "Open a saved meeting"
          </uploads.FileButton>
          <small>"Or drop it here. It replaces this one, and Undo brings this one back."</small>
        </uploads.DropZone>
        if @problem is some(message) { <p class="alert danger" role="alert">{message}</p> }
        <button on.click={@is_open = false}>"Close"</button>
      </div>
    </dialog.Dialog>
  }
}
