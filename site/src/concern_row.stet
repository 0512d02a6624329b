// One concern in a list, with the buttons that reword it or resolve it.
import ./concern_forms { Form, Question, open_form }
import ./concerns { Concern }
import ./seat { StanceIcon }
import ./session
import ./wording { stance_phrase }

// A funded request can't be changed, and so nor can its concerns.
pub view ConcernRow(concern: Concern, is_funded: Bool = false) {
  live name = session.roster.name_of(concern.member)
  live about = "{@name}'s concern about {concern.title}"

  fn ask(question: Question) { open_form(Form { concern, question }) }

  <li class="concern" data-stance={concern.stance}>
    <StanceIcon stance={concern.stance}/>
    <p>
      <strong>"{@name} {stance_phrase(concern.stance)}"</strong>
      if not concern.reason.is_empty() { ": {concern.reason}" }
    </p>
    if not is_funded {
      <button class="ghost small" aria-label="Edit {@about}" on.click={ask(:reason)}>
        if concern.reason.is_empty() { "Add a reason" } else { "Edit" }
      </button>
    }
    if concern.stance == :objects {
      <button
        class="small"
        aria-label="Resolve {@about}"
        on.click={ask(:resolution(now_supports: false))}
      >
        "Resolve"
      </button>
    }
  </li>
}
