// One member's card on the floor: their jar, and the buttons that record where they stand.
import icons { Icon }
import ./concern_forms { Form, open_form }
import ./concerns { concern_of }
import ./jar { Jar }
import ./money { dollars }
import ./request { Position, Request, Stance }
import ./session
import ./split { MemberId }
import ./wording { stance_phrase }

table button_label(stance: Stance) -> Str {
  :supports     => "Support"
  :stands_aside => "Aside"
  :objects      => "Object"
}

table stance_for_key(pressed: Str) -> Stance? {
  "s" or "S" => :supports
  "a" or "A" => :stands_aside
  "o" or "O" => :objects
  else       => none
}

pub fn focus_seat(member: MemberId) { Window.focus("seat-{member}") }

// The last member keeps the focus.
pub fn focus_seat_after(member: MemberId) {
  if session.roster.members.keys().first_where(other => other > member) is some(next) {
    focus_seat(next)
  }
}

// `paying` is none unless they're a supporter and the request could be funded now.
pub view Seat(request: Request, member: MemberId, paying: Int?) {
  live name = session.roster.name_of(member)
  live left = session.ledger.left(member)
  live current = request.stance_of(member)

  // Raising or lifting an objection takes a dialog, so that a stray tap can't do either.
  fn form_for(stance: Stance) -> Form? {
    concern = concern_of(request, member, :objects)
    if @current == :objects {
      return Form { concern, question: :resolution(stance == :supports) }
    }

    if stance == :objects { return Form { concern, question: :reason } }
    none
  }

  fn mark(position: Position?) {
    (id, who) = (request.id, member)
    session.change_at_once(it => it.mark(id, who, position))
  }

  // Tapping the button that's already down lets it up.
  fn tap(stance: Stance) {
    if form_for(stance) is some(form) { return open_form(form) }
    mark(if @current == stance { none } else { some(Position { stance }) })
  }

  // A key never lets a button up, and moves on to the next member, once any dialog is saved.
  fn press(pressed: KeyEvent) {
    if pressed.ctrl or pressed.meta or pressed.alt or pressed.repeat { return }
    stance = stance_for_key(pressed.key) else return
    pressed.prevent_default()
    if @current != stance {
      if form_for(stance) is some(form) { return open_form(Form { ..form, is_going_round: true }) }
      mark(Position { stance })
    }

    focus_seat_after(member)
  }

  <li
    class="seat"
    id="seat-{member}"
    tabindex="-1"
    data-stance={@current}
    on.keydown={press(event)}
  >
    <Jar holds={session.full_jar} left={@left} paying={paying else 0}/>
    <div class="who">
      <h3>{@name}</h3>
      <p class="left">"{dollars(@left)} left"</p>
      <p class="part">
        if paying is some(amount) {
          "pays {dollars(amount)}"
        } else if @current is some(stance) {
          {stance_phrase(stance)}
        }
      </p>
    </div>
    <div class="stances">
      for stance in Stance.all {
        <button
          class="plain"
          aria-label="{@name} {stance_phrase(stance)}"
          aria-pressed={@current == stance}
          on.click={tap(stance)}
        >
          <StanceIcon stance={stance}/>
          {button_label(stance)}
        </button>
      }
    </div>
  </li>
}

pub view StanceIcon(stance: Stance) {
  match stance {
    :supports => <Icon name={icons.thumbs_up}/>
    :stands_aside => <Icon name={icons.circle_minus}/>
    :objects => <Icon name={icons.hand}/>
  }
}
