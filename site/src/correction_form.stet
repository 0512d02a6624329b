// The dialog that corrects a purchase to the price on its receipt.
import widgets/toasts
import ./entries { Mistake, as_typed, read_cost }
import ./form_dialog { FormDialog, MoneyField }
import ./ledger { Ledger }
import ./money { dollars }
import ./payers { Payers }
import ./purchase { Purchase }
import ./refusal { Refusal }
import ./request { RequestId }
import ./session

var open: Purchase? = none

pub fn ask_to_correct(purchase: Purchase) { @open = purchase }

pub view CorrectionForms() {
  if @open is some(purchase) {
    <CorrectionForm key={purchase.request.id} purchase={purchase}/>
  }
}

// Says who would pay what at the price that's typed, or why it can't be that.
fn preview(ledger: Ledger, id: RequestId, typed: Str) -> Text {
  correction = ledger.correction(id, read_cost(typed, "the purchase")) catch problem {
    return match problem {
      Mistake(mistake) => mistake.message
      Refusal(refusal) => refusal.message
    }
  }

  Payers.of(correction.after, ledger.roster).briefly().would_pay()
}

view CorrectionForm(purchase: Purchase) {
  var typed = as_typed(purchase.request.cost())
  var problem: Text? = none
  var shown = session.snapshot(:purchase(purchase.request.id))

  fn save() {
    price = read_cost(@typed, "the purchase") catch mistake {
      @problem = mistake.message
      return
    }

    id = purchase.request.id
    @problem = session.change_if_still_so(@shown, it => it.correct(id, price))
    if @problem is not none { return }
    if price != purchase.request.cost() {
      toasts.show("Corrected “{purchase.request.title()}” to {dollars(price)}.")
    }

    @open = none
  }

  <FormDialog
    title="Correct the price of “{purchase.request.title()}”"
    submit="Save"
    problem={@problem}
    on.submit={save()}
    on.close={@open = none}
  >
    <p class="muted">
      "It was funded at {dollars(purchase.agreed().cost())}. "
      "The same supporters split the new price, by what they had then."
    </p>
    <div on.input={@problem = none}>
      <MoneyField label="Price on the receipt" typed={edit @typed}/>
    </div>
    if @problem is none {
      <p class="preview" role="status">{preview(session.ledger, purchase.request.id, @typed)}</p>
    }
  </FormDialog>
}
