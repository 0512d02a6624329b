// The dialogs that set a meeting up: a first one, the next one, or a change to this one.
import ./backup { BookWarning }
import ./book { Book }
import ./calendar { today }
import ./entries { DetailsEntry, read_names }
import ./form_dialog { FormDialog, MoneyField }
import ./ledger { Ledger }
import ./meeting { Meeting }
import ./minutes_sheet { current_minutes, download_minutes }
import ./money { dollars, read_dollars }
import ./screens
import ./session
import ./snapshot { Snapshot, Subject }
import ./wording { describe_division }

pub table Purpose | title: Str               | submit: Str | subject: Subject {
  first           | "Start from scratch"     | "Begin"     | :book
  next            | "Begin the next meeting" | "Begin"     | :everything
  details         | "Meeting details"        | "Save"      | :details
}

var open: Purpose? = none

pub fn ask_to_set_up(purpose: Purpose) { @open = purpose }

pub view SetupForms() {
  if @open is some(purpose) { <SetupForm key={purpose} purpose={purpose}/> }
}

fn first_entry(purpose: Purpose) -> DetailsEntry {
  match purpose {
    :first => DetailsEntry { date: today() }
    :next => DetailsEntry { commune: session.meeting.commune, date: today() }
    :details => DetailsEntry.showing(session.meeting)
  }
}

fn carry_out(purpose: Purpose, entry: DetailsEntry, names: [Text], shown: Snapshot) -> Text? {
  (commune, date, surplus) = entry.read() catch mistake { return mistake.message }
  match purpose {
    :first => {
      meeting = Meeting(commune, date, surplus, names) catch refusal { return refusal.message }
      await session.replace(shown, Book(), meeting)
    }
    :next => await session.close(shown, current_minutes(), it => {
      it.begin_next(date, surplus)
      it.set_details(commune, date, surplus)
    })
    :details => session.change_if_still_so(shown, it => it.set_details(commune, date, surplus))
  }
}

view SetupForm(purpose: Purpose) {
  var entry = first_entry(purpose)
  var members = ""
  var problem: Text? = none
  var shown = session.snapshot(purpose.subject)
  live names = read_names(@members)
  live member_count = if purpose == :first { @names.size } else { session.roster.members.size }
  live leftover = match purpose {
    :first => 0
    :next => session.ledger.waiting()
    :details => session.ledger.leftover
  }

  fn save() {
    @problem = await carry_out(purpose, @entry, @names, @shown)
    if @problem is not none { return }
    if purpose != :details { screens.show(:meeting) }
    @open = none
  }

  <FormDialog
    title={purpose.title}
    submit={purpose.submit}
    problem={@problem}
    on.submit={await save()}
    on.close={@open = none}
  >
    <label>"Commune" <input autofocus autocomplete="off" value={edit @entry.commune}/></label>
    <div class="pair">
      <label>"Date" <input type="date" value={edit @entry.date}/></label>
      <MoneyField label="Surplus" typed={edit @entry.surplus}/>
    </div>
    if purpose == :first {
      <label>
        "Members"
        <textarea
          placeholder="Names, with commas or lines between"
          value={edit @members}
        ></textarea>
      </label>
    }
    <p class="division" role="status">
      if read_dollars(@entry.surplus) is some(surplus) and @member_count > 0 {
        {describe_division(surplus, @leftover, @member_count)}
      } else if purpose == :next {
        "Each member gets an equal share, on top of their savings."
      } else {
        "Each member starts with an equal share."
      }
    </p>
    match purpose {
      :next => <CarryOver ledger={session.ledger}/>
      :details if session.ledger.carried_over() > 0 => <p class="muted">
        "The surplus is new money alone. Changing it recuts the shares, and not anyone's savings."
      </p>
      :first if session.has_own_work => <p class="muted">"No savings carry over."</p>
      else => {}
    }
    if purpose != :details and session.has_own_work { <Farewell purpose={purpose}/> }
    if purpose == :first { <BookWarning cause="Starting from scratch"/> }
  </FormDialog>
}

view CarryOver(ledger: Ledger) {
  <p class="muted">
    "The surplus is new money alone, and may be $0. "
    "Members keep what they have left as their savings, {dollars(ledger.unspent() - ledger.waiting())} in all. "
    if ledger.waiting() > 0 {
      "The {dollars(ledger.waiting())} that's waiting is added to the surplus for you. "
    }
    "The unfunded requests and their objections carry over too."
  </p>
}

view Farewell(purpose: Purpose) {
  <p class="alert" class.warning={purpose == :first}>
    <span>
      if purpose == :first {
        "This replaces the current meeting, with its purchases and minutes. "
      } else {
        "The current meeting closes into the book, under Minutes, and can't be changed there. "
      }
      <button type="button" class="link" on.click={download_minutes()}>
        "Download its minutes first"
      </button>
    </span>
  </p>
}
