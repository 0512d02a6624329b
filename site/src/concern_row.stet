// One concern in a list, with the buttons that reword it or resolve it.
import ./concern_forms { ask_for_reason, ask_to_resolve }
import ./concerns { Concern }
import ./seat { StanceIcon }
import ./session
import ./wording { stance_phrase }

// A funded request can't be changed, and so nor can its concerns.
pub view ConcernRow(concern: Concern, is_funded: Bool = false) {
  live name = session.roster.name_of(concern.member)
  live about = "{@name}'s concern about {concern.title}"

  <li class="concern" data-stance={concern.stance}>
    <StanceIcon stance={concern.stance}/>
    <p>
      <strong>"{@name} {stance_phrase(concern.stance)}"</strong>
      if not concern.reason.is_empty() { ": {concern.reason}" }
    </p>
    if not is_funded {
      <button class="ghost small" aria-label="Edit {@about}" on.click={ask_for_reason(concern)}>
        if concern.reason.is_empty() { "Add a reason" } else { "Edit" }
      </button>
    }
    if concern.stance == :objects {
      <button class="small" aria-label="Resolve {@about}" on.click={ask_to_resolve(concern)}>
        "Resolve"
      </button>
    }
  </li>
}
