// The dialogs that set a meeting up: a first one, the next one, or a change to this one.
import ./backup { BookWarning }
import ./book { Book }
import ./calendar { today }
import ./entries { DetailsEntry, read_names }
import ./form_dialog { FormDialog, MoneyField }
import ./ledger { Ledger }
import ./meeting { Meeting }
import ./minutes_sheet { current_minutes, download_minutes }
import ./money { dollars, read_dollars }
import ./screens
import ./session
import ./snapshot { Snapshot }
import ./wording { describe_division }

pub table Purpose | title: Str {
  first           | "Start from scratch"
  next            | "Begin the next meeting"
  details         | "Meeting details"
}

var open: Purpose? = none

pub fn ask_to_set_up(purpose: Purpose) { @open = purpose }

pub view SetupForms() {
  match @open {
    some(:first) => <FirstMeetingForm/>
    some(:next) => <NextMeetingForm/>
    some(:details) => <DetailsForm/>
    none => {}
  }
}

fn go_to_new_meeting() {
  screens.show(:meeting)
  @open = none
}

fn begin_first_meeting(entry: DetailsEntry, names: [Text], shown: Snapshot) -> Text? {
  (commune, date, surplus) = entry.read() catch mistake { return mistake.message }
  meeting = Meeting(commune, date, surplus, names) catch refusal { return refusal.message }
  await session.replace(shown, Book(), meeting)
}

view FirstMeetingForm() {
  var entry = DetailsEntry { date: today() }
  var members = ""
  var problem: Text? = none
  var shown = session.snapshot(:book)
  live names = read_names(@members)

  fn save() {
    @problem = await begin_first_meeting(@entry, @names, @shown)
    if @problem is none { go_to_new_meeting() }
  }

  <FormDialog
    title={Purpose.first.title}
    submit="Begin"
    problem={@problem}
    on.submit={await save()}
    on.close={@open = none}
  >
    <DetailsFields entry={edit @entry}/>
    <label>
      "Members"
      <textarea placeholder="Names, with commas or lines between" value={edit @members}></textarea>
    </label>
    <Division typed={@entry.surplus} leftover={0} members={@names.size}/>
    if session.has_own_work {
      <p class="muted">"No savings carry over."</p>
      <Farewell is_warning={true}>
        "This replaces the current meeting, with its purchases and minutes. "
      </Farewell>
    }
    <BookWarning cause="Starting from scratch"/>
  </FormDialog>
}

fn begin_next_meeting(entry: DetailsEntry, shown: Snapshot) -> Text? {
  (commune, date, surplus) = entry.read() catch mistake { return mistake.message }
  await session.close(shown, current_minutes(), it => {
    it.begin_next(date, surplus)

    // The dialog can rename the commune too, which is all that's left for this to change.
    it.set_details(commune, date, surplus)
  })
}

view NextMeetingForm() {
  var entry = DetailsEntry { commune: session.meeting.commune, date: today() }
  var problem: Text? = none
  var shown = session.snapshot(:everything)

  fn save() {
    @problem = await begin_next_meeting(@entry, @shown)
    if @problem is none { go_to_new_meeting() }
  }

  <FormDialog
    title={Purpose.next.title}
    submit="Begin"
    problem={@problem}
    on.submit={await save()}
    on.close={@open = none}
  >
    <DetailsFields entry={edit @entry}/>
    <Division
      typed={@entry.surplus}
      leftover={session.ledger.waiting()}
      members={session.roster.members.size}
      until_typed="Each member gets an equal share, on top of their savings."
    />
    <CarryOver ledger={session.ledger}/>
    if session.has_own_work {
      <Farewell is_warning={false}>
        "The current meeting closes into the book, under Minutes, and can't be changed there. "
      </Farewell>
    }
  </FormDialog>
}

fn change_details(entry: DetailsEntry, shown: Snapshot) -> Text? {
  (commune, date, surplus) = entry.read() catch mistake { return mistake.message }
  session.change_if_still_so(shown, it => it.set_details(commune, date, surplus))
}

view DetailsForm() {
  var entry = DetailsEntry.showing(session.meeting)
  var problem: Text? = none
  var shown = session.snapshot(:details)

  fn save() {
    @problem = change_details(@entry, @shown)
    if @problem is none { @open = none }
  }

  <FormDialog
    title={Purpose.details.title}
    submit="Save"
    problem={@problem}
    on.submit={save()}
    on.close={@open = none}
  >
    <DetailsFields entry={edit @entry}/>
    <Division
      typed={@entry.surplus}
      leftover={session.ledger.leftover}
      members={session.roster.members.size}
    />
    if session.ledger.carried_over() > 0 {
      <p class="muted">
        "The surplus is new money alone. Changing it recuts the shares, and not anyone's savings."
      </p>
    }
  </FormDialog>
}

view DetailsFields(edit entry: DetailsEntry) {
  <label>"Commune" <input autofocus autocomplete="off" value={edit @entry.commune}/></label>
  <div class="pair">
    <label>"Date" <input type="date" value={edit @entry.date}/></label>
    <MoneyField label="Surplus" typed={edit @entry.surplus}/>
  </div>
}

// Says how the surplus that's typed would be shared out.
view Division(
  typed: Str,
  leftover: Int,
  members: Int,
  until_typed: Str = "Each member starts with an equal share.",
) {
  <p class="division" role="status">
    if read_dollars(typed) is some(surplus) and members > 0 {
      {describe_division(surplus, leftover, members)}
    } else {
      {until_typed}
    }
  </p>
}

view CarryOver(ledger: Ledger) {
  <p class="muted">
    "The surplus is new money alone, and may be $0. "
    "Members keep what they have left as their savings, {dollars(ledger.unspent() - ledger.waiting())} in all. "
    if ledger.waiting() > 0 {
      "The {dollars(ledger.waiting())} that's waiting is added to the surplus for you. "
    }
    "The unfunded requests and their objections carry over too."
  </p>
}

// The children say what becomes of the current meeting.
view Farewell(is_warning: Bool, children: view()) {
  <p class="alert" class.warning={is_warning}>
    <span>
      children()
      <button type="button" class="link" on.click={download_minutes()}>
        "Download its minutes first"
      </button>
    </span>
  </p>
}
