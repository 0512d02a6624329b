// The keyboard's shortcuts.
import widgets/shortcuts { Command }
import ./help { show_help }
import ./request_form { ask_for_request }
import ./screens
import ./seat { focus_seat }
import ./session

pub type Shortcut = go_round | add_request | undo | redo | help

pub const commands: List<Command<Shortcut>> = [
  Command { id: :go_round, label: "Go round the circle", keys: "g" },
  Command { id: :add_request, label: "Add a request", keys: "n" },
  Command { id: :undo, label: "Undo", keys: "mod+z" },
  Command { id: :redo, label: "Redo", keys: "mod+shift+z" },
  Command { id: :help, label: "How it works", keys: "?" },
]

pub fn run(shortcut: Shortcut) {
  match shortcut {
    :go_round => go_round()
    :add_request => ask_for_request()
    :undo => session.step_back()
    :redo => session.step_forward()
    :help => show_help()
  }
}

// Starts at the first member who hasn't spoken.
fn go_round() {
  request = session.meeting.on_the_floor() else return
  members = session.roster.members.keys()
  screens.show(:meeting)
  focus_seat(members.first_where(member => request.stance_of(member) is none) else members[0])
}
