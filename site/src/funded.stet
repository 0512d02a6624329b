// The funded requests, with what each member put in.
import ./correction_form { ask_to_correct }
import ./earlier { EarlierPurchases, reveal_earlier }
import ./jar { percent }
import ./money { dollars, exact_dollars }
import ./purchase { Purchase }
import ./session
import ./withdrawal
import ./wording { describe_replaced }

pub view Funded() {
  live purchases = session.ledger.purchases
  live scale = if session.full_jar == session.ledger.share() {
    "a whole share"
  } else if not session.ledger.refunds.is_empty() {
    "{dollars(session.full_jar)}, the most that anyone has had to spend"
  } else {
    "{dollars(session.full_jar)}, the most that anyone started with"
  }

  <header class="screen-heading">
    <h2>"Funded requests"</h2>
    if not @purchases.is_empty() {
      <p>
        "{@purchases.size.with_noun("purchase", "purchases")}, for {dollars(session.ledger.total_spent())} in all. A full bar is {@scale}."
      </p>
      if not session.shelved.is_empty() {
        <button class="link" on.click={reveal_earlier()}>
          "Go to earlier meetings' purchases"
        </button>
      }
    }
  </header>
  if @purchases.is_empty() {
    <p class="empty">
      "Nothing has been funded {if session.shelved.is_empty() { "yet" } else { "in this meeting" }}, so every share is whole."
    </p>
  }
  <ul class="receipts" tabindex="-1">
    for purchase in @purchases key purchase.request.id { <Receipt purchase={purchase}/> }
  </ul>
  <EarlierPurchases/>
}

view Receipt(purchase: Purchase) {
  live request = purchase.request

  <li class="receipt">
    <header>
      <h3>{@request.title()}</h3>
      <strong>{exact_dollars(@request.cost())}</strong>
    </header>
    if describe_replaced(@request) is some(replaced) { <p class="muted">{replaced}</p> }
    if not @request.wish.proposer.is_empty() {
      <small class="muted">"Asked for by {@request.wish.proposer}"</small>
    }
    // These come before the payers, who can run on for many screens.
    <div class="row buttons">
      <button
        class="small"
        aria-label="Correct the price of {@request.title()}"
        on.click={ask_to_correct(purchase)}
      >
        "Correct the price"
      </button>
      <button
        class="small"
        aria-label="Withdraw {@request.title()}"
        on.click={withdrawal.ask_about_todays(purchase)}
      >
        "Withdraw"
      </button>
    </div>
    <ul aria-label="Who paid">
      for member, payment in purchase.payments {
        <li>
          <span>{session.roster.name_of(member)}</span>
          <div class="bar" aria-hidden="true">
            <div style.width="{percent(payment.amount, session.full_jar)}%"></div>
          </div>
          <span>{exact_dollars(payment.amount)}</span>
        </li>
      }
    </ul>
  </li>
}
