// The screen that the meeting is run from: the floor, with the surplus and the queue beside it.
import ./floor { Floor }
import ./jar { percent }
import ./money { dollars }
import ./queue { Queue }
import ./request_form { ask_for_request }
import ./screens
import ./session

pub view Agenda() {
  <div class="agenda">
    if session.meeting.on_the_floor() is some(request) {
      <Floor key={request.id} request={request}/>
    } else {
      <EmptyFloor/>
    }
    <aside>
      <Surplus/>
      <Queue/>
    </aside>
  </div>
}

view Surplus() {
  live total = session.ledger.total()
  live unspent = session.ledger.unspent()
  live savings = session.roster.members.keys().sum(member => session.ledger.savings_of(member))
  live refunds = session.roster.members.keys().sum(member => session.ledger.refunds_of(member))

  <section class="surplus" aria-label="The surplus">
    <p><strong>{dollars(@unspent)}</strong> " unspent of {dollars(@total)}"</p>
    <div class="meter" aria-hidden="true">
      <div style.width="{percent(@unspent, @total)}%"></div>
    </div>
    <p class="muted">
      "{session.roster.members.size.with_noun("share", "equal shares")} of {dollars(session.ledger.share())}"
      if @savings > 0 { ", and {dollars(@savings)} of savings" }
      if @refunds > 0 { ", and {dollars(@refunds)} of refunds" }
      if session.ledger.waiting() > session.ledger.odd_cents() {
        ", with {dollars(session.ledger.waiting())} for the next meeting"
      }
    </p>
  </section>
}

view EmptyFloor() {
  live has_begun = session.meeting.has_decided_anything()

  <section class="empty-floor" aria-label="On the floor">
    <h2>
      if @has_begun { "That's the whole queue" } else { "What do people wish for?" }
    </h2>
    <p class="muted">
      if @has_begun {
        "Anything that's held or set aside can still be taken up again."
      } else {
        "Add each request with its cost, and they'll come up one at a time."
      }
    </p>
    <div class="row">
      <button class="primary" on.click={ask_for_request()}>
        if @has_begun { "Add another request" } else { "Add the first request" }
      </button>
      if @has_begun {
        <button on.click={screens.show(:minutes)}>"Read the minutes"</button>
      }
    </div>
  </section>
}
