// The question that comes before a purchase is withdrawn, whether it's today's or an earlier one.
import locale
import widgets/dialog
import widgets/toasts
import ./book { Book }
import ./meeting { Meeting }
import ./money { dollars }
import ./payers { Payers, describe_refund }
import ./purchase { Purchase }
import ./refund { PurchaseId }
import ./refusal { Refusal }
import ./session
import ./snapshot { Snapshot }

pub action ask_about_todays(purchase: Purchase) {
  skip if running

  id = purchase.request.id
  await withdraw_if_sure(purchase, session.snapshot(:purchase(id)), [], it => it.withdraw(id))
}

pub action ask_about_earlier(book: Book, id: PurchaseId) {
  skip if running

  refund = book.refund_for(id) else return
  await withdraw_if_sure(
    refund.purchase,
    session.snapshot(:payers(refund.purchase)),
    ["It was funded on {locale.date(refund.funded_on, :long)}."],
    it => book.withdraw(edit it, id),
  )
}

// `opening` goes before the sentences that say who gets what back.
fn withdraw_if_sure(
  purchase: Purchase,
  shown: Snapshot,
  opening: List<Text>,
  withdraw: pure fn(edit Meeting) fails Refusal,
) {
  (title, roster) = (purchase.request.title(), shown.meeting.ledger.roster)
  (members, leavers) = Payers.of(purchase, roster).parted_by(member => roster.members.has(member))
  refund =
    describe_refund("Each gets back just what they put in", members.briefly(), leavers.briefly())
  is_sure = await dialog.confirm(
    "Withdraw “{title}”?",
    detail: (opening + refund).join(" "),
    accept: "Withdraw it",
  )
  if not is_sure { return }
  if session.change_if_still_so(shown, withdraw) is some(problem) {
    toasts.show(problem, kind: :error)
  } else {
    toasts.show("Returned {dollars(purchase.request.cost())}, and set “{title}” aside.")
  }
}
