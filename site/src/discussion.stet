// The list of concerns to discuss.
import ./concern_row { ConcernRow }
import ./concerns { Topic, objections, reservations, resolutions }
import ./money { dollars }
import ./request { Request }
import ./session
import ./wording { describe_resolution }

pub view Discussion() {
  live resolved = resolutions(session.meeting)

  <div class="discussion" tabindex="-1">
    <header class="screen-heading">
      <h2>"Concerns to discuss"</h2>
      <p>
        "An objection holds a request until it's resolved. A reservation doesn't, but deserves a hearing."
      </p>
    </header>
    <Topics
      heading="Objections"
      topics={objections(session.meeting)}
      if_none="No objection is waiting to be resolved."
    />
    <Topics
      heading="Reservations"
      topics={reservations(session.meeting)}
      if_none="Nobody has given a reason for standing aside."
    />
    if not @resolved.is_empty() {
      <section aria-label="Resolved">
        <h3 class="eyebrow">"Resolved"</h3>
        for at, resolution in @resolved key at {
          <article>
            <h4>{resolution.title}</h4>
            <p>{describe_resolution(resolution, session.roster)}</p>
          </article>
        }
      </section>
    }
  </div>
}

view Topics(heading: Str, topics: List<Topic>, if_none: Str) {
  <section aria-label={heading}>
    <h3 class="eyebrow">{heading}</h3>
    if topics.is_empty() { <p class="muted">{if_none}</p> }
    for topic in topics key topic.request.id {
      <article>
        <header>
          <h4>{topic.request.title()}</h4>
          <span class="muted">{dollars(topic.request.cost())}</span>
          <span class="badge" class.danger={topic.request.stage == :held}>
            {standing(topic.request)}
          </span>
        </header>
        <ul>
          for concern in topic.concerns key concern.member {
            <ConcernRow concern={concern} is_funded={session.meeting.is_funded(concern.request)}/>
          }
        </ul>
      </article>
    }
  </section>
}

fn standing(request: Request) -> Text {
  if session.meeting.is_funded(request.id) { return "Funded" }
  match request.stage {
    :queued if session.meeting.on_the_floor()?.id == request.id => "On the floor"
    :queued => "In the queue"
    :held => "Held"
    :set_aside => "Set aside"
  }
}
