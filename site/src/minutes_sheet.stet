// The minutes as a sheet of paper, to print, copy or download.
import browser
import icons { Icon }
import locale
import widgets/toasts
import ./minutes { Minutes, Section, write_minutes }
import ./session

pub fn current_minutes() -> Minutes {
  write_minutes(session.meeting, locale.date(session.meeting.date, :long))
}

pub fn download_minutes() {
  Files.download(File([current_minutes().as_text()], "minutes-{session.meeting.date}.txt"))
}

action copy_minutes() {
  skip if running

  if await Clipboard.write(current_minutes().as_text()) {
    toasts.show("Copied the minutes.", kind: :success)
  } else {
    toasts.show("This browser wouldn't copy them. Download them instead.", kind: :error)
  }
}

pub view MinutesSheet() {
  live minutes = current_minutes()

  <div class="minutes">
    <div class="row tools">
      <button on.click={copy_minutes()}><Icon name={icons.clipboard}/>"Copy"</button>
      <button on.click={download_minutes()}><Icon name={icons.download}/>"Download"</button>
      <button on.click={Window.print()}><Icon name={icons.printer}/>"Print"</button>
    </div>
    <article>
      <header>
        <p class="eyebrow">{@minutes.date}</p>
        <h2>{@minutes.title}</h2>
      </header>
      <p>{@minutes.opening}</p>
      for section in @minutes.sections key section.heading { <Part section={section}/> }
    </article>
  </div>
}

view Part(section: Section) {
  live is_brief = section.entries.all(entry => entry.details.is_empty())

  <section>
    <h3>{section.heading}</h3>
    <ol class.numbered={section.is_numbered} class.brief={@is_brief and not section.is_numbered}>
      for at, entry in section.entries key at {
        <li>
          <p class="headline">{entry.headline}</p>
          for line, detail in entry.details key line { <p>{detail}</p> }
        </li>
      }
    </ol>
  </section>
}
