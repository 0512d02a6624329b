// A meeting's minutes as a sheet of paper.
import locale
import time { Date }
import ./minutes { Minutes, Section, write_minutes }
import ./paper { Paper, download }
import ./session

pub fn current_minutes() -> Minutes {
  write_minutes(session.meeting, date => locale.date(date, :long))
}

fn file_name(date: Date) -> Text { "minutes-{date}.txt" }

pub fn download_minutes() {
  download(current_minutes().as_text(), file_name(session.meeting.date))
}

// The children go beside its buttons.
pub view MinutesSheet(minutes: Minutes, date: Date, children: view()) {
  <Paper noun="minutes" text={minutes.as_text()} file_name={file_name(date)}>
    view lead() { children() }
    <header>
      <p class="eyebrow">{minutes.date}</p>
      <h2>{minutes.title}</h2>
    </header>
    <p>{minutes.opening}</p>
    for at, section in minutes.sections key at { <Part section={section}/> }
  </Paper>
}

view Part(section: Section) {
  live is_brief = section.entries.all(entry => entry.details.is_empty())

  <section>
    <h3>{section.heading}</h3>
    <ol class.numbered={section.is_numbered} class.brief={@is_brief and not section.is_numbered}>
      for at, entry in section.entries key at {
        <li>
          <p class="headline">{entry.headline}</p>
          for line, detail in entry.details key line { <p>{detail}</p> }
        </li>
      }
    </ol>
  </section>
}
