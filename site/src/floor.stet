// The request that the meeting is considering, with a card for each member.
import ./cheaper { choose }
import ./concern_row { ConcernRow }
import ./concerns { concerns_about }
import ./decision { Decision }
import ./money { dollars }
import ./queue { RequestMenu }
import ./request { Request }
import ./seat { Seat }
import ./session
import ./split { MemberId }
import ./wording { describe_replaced }

pub view Floor(request: Request) {
  live verdict = session.ledger.verdict(request)
  live concerns = concerns_about(request, :objects) + concerns_about(request, :stands_aside)

  fn paying(member: MemberId) -> Int? {
    if @verdict is :ready(purchase) { purchase.payments.get(member)?.amount } else { none }
  }

  <section class="floor" aria-label="On the floor">
    <Heading request={request}/>
    <Tally request={request}/>
    <ul class="seats">
      for member in session.roster.members.keys() {
        <Seat request={request} member={member} paying={paying(member)}/>
      }
    </ul>
    if not @concerns.is_empty() {
      <ul aria-label="Concerns about this request">
        for concern in @concerns key concern.member { <ConcernRow concern={concern}/> }
      </ul>
    }
    <Decision request={request} verdict={@verdict}/>
  </section>
}

view Heading(request: Request) {
  <header id="floor-heading">
    <div>
      <p class="eyebrow">
        "On the floor"
        if not request.wish.proposer.is_empty() { " · from {request.wish.proposer}" }
      </p>
      <h2>{request.title()}</h2>
      if describe_replaced(request) is some(replaced) {
        <p class="note instead">
          <span>"{replaced} "</span>
          <button class="link" on.click={choose(request.id, none)}>
            "Go back to that, and ask again"
          </button>
        </p>
      } else if not request.wish.note.is_empty() {
        <p class="note">{request.wish.note}</p>
      }
    </div>
    <div class="row">
      <p class="price">{dollars(request.cost())}</p>
      <RequestMenu request={request}/>
    </div>
  </header>
}

view Tally(request: Request) {
  live stances = session.roster.members.map((member, _) => request.stance_of(member))
  live silent = @stances.count(stance => stance is none)
  live aside = @stances.count(stance => stance == :stands_aside)
  live supporting = @stances.count(stance => stance == :supports)
  live objecting = @stances.count(stance => stance == :objects)

  fn mark_the_rest() {
    id = request.id
    session.change_at_once(it => it.support_from_rest(id))
  }

  fn clear() {
    id = request.id
    session.change_at_once(it => it.clear_all_but_objections(id))
  }

  <div class="tally">
    <ul aria-label="Tally">
      <li class="supports">"{@supporting} in support"</li>
      <li class="aside">"{@aside} standing aside"</li>
      <li class="objects">"{@objecting} objecting"</li>
      <li>"{@silent} yet to speak"</li>
    </ul>
    <div>
      <button class="ghost small" disabled={@silent == 0} on.click={mark_the_rest()}>
        "The rest support"
      </button>
      <button class="ghost small" disabled={@supporting + @aside == 0} on.click={clear()}>
        "Clear"
      </button>
    </div>
  </div>
}
