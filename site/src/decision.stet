// The bar under the floor, which says what deciding now would do, and has the buttons that do it.
import widgets/toasts
import ./cheaper { CheaperOffers }
import ./ledger { Verdict }
import ./money { dollars }
import ./offers { offers_for }
import ./request { Request }
import ./screens
import ./session
import ./wording { agreeing, describe_split, listed, names_with }

pub view Decision(request: Request, verdict: Verdict) {
  live supporters = names_with(:supports, request, session.roster)
  live objectors = names_with(:objects, request, session.roster)

  fn fund() {
    (id, news) = (request.id, "Funded “{request.title()}” for {dollars(request.cost())}.")
    if session.change_at_once(it => it.fund(id)) { toasts.show(news, kind: :success) }
    screens.reveal_floor()
  }

  fn put_off() {
    id = request.id
    session.change_at_once(it => it.put_off(id))
    screens.reveal_floor()
  }

  <div class="decision" class.ready={verdict is :ready(_)} class.held={verdict is :held}>
    <div class="verdict" role="status">
      match verdict {
        :ready(purchase) => {
          <h3>"The supporters can cover it"</h3>
          <p>{describe_split(purchase, session.roster)}</p>
        }
        :held => {
          <h3>"{listed(@objectors)} {agreeing(@objectors.size, "objects", "object")}"</h3>
          <p>"Nothing is spent on this until every objection is resolved."</p>
        }
        :short(_) if @supporters.is_empty() => {
          <h3>"Who supports this?"</h3>
          <p>"Tap where each member stands. Only supporters pay."</p>
        }
        :short(available) => <Shortfall request={request} available={available}/>
      }
    </div>
    <div class="buttons">
      <button on.click={put_off()}>
        if verdict is :held { "Hold for discussion" } else { "Set aside" }
      </button>
      <button class="primary" disabled={verdict is not :ready(_)} on.click={fund()}>
        "Fund for {dollars(request.cost())}"
      </button>
    </div>
    if verdict is :short(available) and offers_for(request, available) is some(offers) {
      <CheaperOffers request={request} offers={offers}/>
    }
  </div>
}

view Shortfall(request: Request, available: Int) {
  <h3>"{dollars(request.cost() - available)} short"</h3>
  <p>
    "Its supporters have {dollars(available)} left in all."
    if request.wish.fallback is some(fallback) and available < fallback.cost < request.cost() {
      " “{fallback.title}” would need {dollars(fallback.cost - available)} more."
    }
  </p>
}
