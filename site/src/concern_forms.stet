// The dialogs that write a concern down, and that resolve an objection.
import widgets/toasts
import ./concerns { Concern }
import ./form_dialog { FormDialog }
import ./request { Position }
import ./seat { focus_seat_after }
import ./session

pub type Question = reason | resolution(now_supports: Bool)

// If the facilitator `is_going_round` by keyboard, saving it moves on to the next member.
pub data Form { concern: Concern, question: Question, is_going_round: Bool = false }

var open: Form? = none

pub fn open_form(form: Form) { @open = form }

fn finish() {
  form = @open.take() else return
  if form.is_going_round { focus_seat_after(form.concern.member) }
}

pub view ConcernForms() {
  if @open is some(form) {
    match form.question {
      :reason => <ReasonForm concern={form.concern}/>
      :resolution(now_supports) => <ResolutionForm
        concern={form.concern}
        starts_supporting={now_supports}
      />
    }
  }
}

view ReasonForm(concern: Concern) {
  var reason = concern.reason
  var problem: Text? = none
  var shown = session.snapshot(:position(concern.request, concern.member))
  live name = session.roster.name_of(concern.member)
  live is_objection = concern.stance == :objects

  fn save() {
    (id, member) = (concern.request, concern.member)
    position = Position { stance: concern.stance, reason: @reason.trim() }
    @problem = session.change_if_still_so(@shown, it => it.mark(id, member, position))
    if @problem is none { finish() }
  }

  <FormDialog
    title={if @is_objection { "{@name} objects" } else { "{@name} stands aside" }}
    submit={if @is_objection { "Record the objection" } else { "Record the reason" }}
    problem={@problem}
    on.submit={save()}
    on.close={@open = none}
  >
    <p class="muted">
      if @is_objection {
        "Nothing is spent on “{concern.title}” until this is resolved."
      } else {
        "{@name} pays nothing for “{concern.title}”, and doesn't stop it."
      }
    </p>
    <label>"Their concern" <input autofocus autocomplete="off" value={edit @reason}/></label>
  </FormDialog>
}

view ResolutionForm(concern: Concern, starts_supporting: Bool) {
  var outcome = ""
  var now_supports = starts_supporting
  var problem: Text? = none
  var shown = session.snapshot(:position(concern.request, concern.member))
  live name = session.roster.name_of(concern.member)

  fn save() {
    (id, member, how, supports) = (concern.request, concern.member, @outcome.trim(), @now_supports)
    was_held = session.meeting.is_held(id)
    @problem = session.change_if_still_so(@shown, it => it.resolve(id, member, how, supports))
    if @problem is not none { return }
    if was_held and not session.meeting.is_held(id) {
      toasts.show("“{concern.title}” is back in the queue.")
    }

    finish()
  }

  <FormDialog
    title="Resolve {@name}'s objection"
    submit="Lift the objection"
    problem={@problem}
    on.submit={save()}
    on.close={@open = none}
  >
    <p class="muted">
      "{@name} objected to “{concern.title}”"
      if concern.reason.is_empty() { "." } else { ": {concern.reason}" }
    </p>
    <label>"What settled it" <input autofocus autocomplete="off" value={edit @outcome}/></label>
    <fieldset>
      <legend>"{@name} now"</legend>
      <label>
        <input
          type="radio"
          name="now"
          checked={not @now_supports}
          on.change={@now_supports = false}
        />
        "Stands aside, and pays nothing"
      </label>
      <label>
        <input type="radio" name="now" checked={@now_supports} on.change={@now_supports = true}/>
        "Supports it, and helps pay"
      </label>
    </fieldset>
  </FormDialog>
}
