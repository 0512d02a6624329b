// One member's card on the floor: their jar, and the buttons that record where they stand.
import icons { Icon }
import ./concern_forms { ask_for_reason, ask_to_resolve }
import ./concerns { concern_of }
import ./jar { Jar }
import ./money { dollars }
import ./request { Position, Request, Stance }
import ./session
import ./split { MemberId }
import ./wording { stance_phrase }

table button_label(stance: Stance) -> Str {
  :supports     => "Support"
  :stands_aside => "Aside"
  :objects      => "Object"
}

// `paying` is none unless they're a supporter and the request could be funded now.
pub view Seat(request: Request, member: MemberId, paying: Int?) {
  live name = session.roster.name_of(member)
  live left = session.ledger.left(member)
  live current = request.stance_of(member)

  // Raising or lifting an objection takes a dialog, so that a stray tap can't do either. Otherwise,
  // tapping the button that's already down lets it up.
  fn tap(stance: Stance) {
    if @current == :objects {
      return ask_to_resolve(
        concern_of(request, member, :objects),
        now_supports: stance == :supports,
      )
    }

    if stance == :objects { return ask_for_reason(concern_of(request, member, :objects)) }
    (id, who) = (request.id, member)
    position = if @current == stance { none } else { some(Position { stance }) }
    session.change(it => it.mark(id, who, position))
  }

  <li class="seat" data-stance={@current}>
    <Jar share={session.ledger.share()} left={@left} paying={paying else 0}/>
    <div class="who">
      <h3>{@name}</h3>
      <p class="left">"{dollars(@left)} left"</p>
      <p class="part">
        if paying is some(amount) {
          "pays {dollars(amount)}"
        } else if @current is some(stance) {
          {stance_phrase(stance)}
        }
      </p>
    </div>
    <div class="stances">
      for stance in Stance.all {
        <button
          class="plain"
          aria-label="{@name} {stance_phrase(stance)}"
          aria-pressed={@current == stance}
          on.click={tap(stance)}
        >
          <StanceIcon stance={stance}/>
          {button_label(stance)}
        </button>
      }
    </div>
  </li>
}

pub view StanceIcon(stance: Stance) {
  match stance {
    :supports => <Icon name={icons.thumbs_up}/>
    :stands_aside => <Icon name={icons.circle_minus}/>
    :objects => <Icon name={icons.hand}/>
  }
}
