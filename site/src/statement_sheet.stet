// A member's statement as a sheet of paper, with a way to choose whose it is.
import locale
import ./book { Book }
import ./book_screen { NoBook }
import ./money { dollars, exact_dollars }
import ./paper { Paper }
import ./session
import ./split { MemberId }
import ./statement { Line, Period, statement_of }

pub view Statements(edit member: MemberId) {
  // Undo, or another tab, may have taken away whoever was chosen.
  live is_known = session.roster.members.has(@member) or session.roster.former.has(@member)
  live chosen = if @is_known { @member } else { session.roster.members.key_at(0) }

  <div class="statements">
    if session.book is some(book) {
      <Sheet book={book} member={@chosen}>
        <label class="whose">
          "Statement for"
          <select value={@chosen} on.change={@member = value}>
            <optgroup label="Members">
              for id, name in session.roster.members { <option value="{id}">{name}</option> }
            </optgroup>
            if not session.roster.former.is_empty() {
              <optgroup label="Former members">
                for id, name in session.roster.former {
                  <option value="{id}">"{name} ({departure(id, book)})"</option>
                }
              </optgroup>
            }
          </select>
        </label>
      </Sheet>
    } else {
      <NoBook/>
    }
  </div>
}

// Tells a leaver from anyone who has had the same name.
fn departure(member: MemberId, book: Book) -> Text {
  if book.meetings.first_where(past => past.accounts.removed.has(member)) is some(past) {
    return "removed {locale.date(past.accounts.date)}"
  }

  if session.meeting.events.has(:removed(member)) {
    "removed {locale.date(session.meeting.date)}"
  } else {
    "removed earlier"
  }
}

view Sheet(book: Book, member: MemberId, children: view()) {
  live periods = statement_of(member, book, session.meeting)
  live name = session.roster.name_of(member)
  live title = "{session.meeting.commune}: statement for {@name}"
  live as_of = "As of {locale.date(session.meeting.date, :long)}"
  live opening = if session.roster.members.has(member) {
    "{@name} has {dollars(session.ledger.left(member))} left."
  } else {
    "{@name} is no longer a member, and has $0 left."
  }

  <Paper
    noun="statement"
    text="{@title}\n{@as_of}\n\n{@opening}\n{@periods.map(as_text).join("")}"
    file_name="statement-{@name}-{session.meeting.date}.txt"
  >
    view lead() { children() }
    <header>
      <p class="eyebrow">{@as_of}</p>
      <h2>{@title}</h2>
    </header>
    <p>{@opening}</p>
    for at, period in @periods key at {
      <section>
        <h3>{heading(period)}</h3>
        <dl>
          for place, row in rows(period) key place { <div><dt>{row.0}</dt><dd>{row.1}</dd></div> }
        </dl>
      </section>
    }
  </Paper>
}

fn as_text(period: Period) -> Text {
  "\n{heading(period)}\n{rows(period).map(((label, amount)) => "- {label}: {amount}\n").join("")}"
}

fn heading(period: Period) -> Text {
  today = if period.is_today { " (this meeting)" } else { "" }
  standing = match period.standing {
    :member => ""
    :removed => ": removed, so no share"
    :former => ": no longer a member"
  }

  "{locale.date(period.date, :long)}{today}{standing}"
}

fn rows(period: Period) -> List<(Text, Text)> {
  var found: List<(Text, Text)> = [("Brought", exact_dollars(period.brought))]
  for line in period.lines {
    sign = if line.amount < 0 { "−" } else { "+" }
    found.push((label(line), "{sign}{exact_dollars(line.amount.abs())}"))
  }

  found.push(("Left", exact_dollars(period.left)))
  found
}

fn label(line: Line) -> Text {
  match line.kind {
    :share => "Share"
    :payment => "Paid for {line.title}"
    :refund => "Refund for {line.title}"
    :savings_given_up => "Savings, back to the commune"
    :refund_given_up => "Refund for {line.title}, back to the commune"
  }
}
