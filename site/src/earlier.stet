// The purchases of earlier meetings, to find by title and to withdraw.
import fields
import locale
import time { Date }
import extra/data_table
import widgets/dialog
import ./book { Book }
import ./book_screen { NoBook }
import ./money { exact_dollars }
import ./payers { Payers }
import ./purchase { Purchase }
import ./refund { PurchaseId }
import ./request { RequestId }
import ./session
import ./withdrawal

// `meeting` is the place in the book of the one that funded it.
data Row {
  meeting: Size,
  id: RequestId,
  title: Text,
  funded_on: Date,
  cost: Int,
  withdrawn_on: Date?,
}

Row is fields.Fields

// The last meeting to close comes first.
fn rows(book: Book, withdrawals: Map<PurchaseId, Date>) -> List<Row> {
  var found = List<Row>()
  for meeting, past in reverse book.meetings {
    for purchase in past.accounts.ledger.purchases {
      request = purchase.request
      found.push(Row {
        meeting,
        id: request.id,
        title: request.title(),
        funded_on: past.accounts.date,
        cost: request.cost(),
        withdrawn_on: withdrawals.get((meeting, request.id)),
      })
    }
  }

  found
}

// In a large commune, today's receipts run on for many screens.
pub fn reveal_earlier() {
  Window.focus("earlier")
  Window.scroll_to("earlier")
}

pub view EarlierPurchases() {
  if not session.shelved.is_empty() {
    <section class="earlier" id="earlier" tabindex="-1" aria-label="From earlier meetings">
      <header class="screen-heading"><h2>"From earlier meetings"</h2></header>
      if session.book is some(book) { <Listing book={book}/> } else { <NoBook/> }
    </section>
  }
}

view Listing(book: Book) {
  live columns = [
    data_table.column("title", "Purchase", cell_class: "wrap"),
    data_table.column("funded_on", "Funded", width: 130, searchable: false),
    data_table.column("cost", "Cost", numeric: true, searchable: false),
    data_table.column("payers", "Who paid", cell_class: "wrap", has_data: false),
    data_table.actions_column("Withdrawal", width: 130),
  ]
  live table = data_table.table(
    rows(book, book.withdrawals(session.meeting)),
    row => "{row.meeting} {row.id}",
    @columns,
  )

  <div class="stack">
    <data_table.Search table={@table} label="Find by title"/>
    <data_table.Table
      table={@table}
      label="Earlier purchases"
      empty="No earlier meeting funded anything."
    >
      view cell(row, field) { <Cell book={book} row={row} field={field}/> }
    </data_table.Table>
    <data_table.Footer table={@table}/>
  </div>
}

view Cell(book: Book, row: Row, field: Str) {
  match field {
    "title" => <strong class="title">{row.title}</strong>
    "funded_on" => "{locale.date(row.funded_on)}"
    "cost" => "{exact_dollars(row.cost)}"
    "payers" => if book.refund_for((row.meeting, row.id)) is some(refund) {
      <WhoPaid purchase={refund.purchase}/>
    }
    else => if row.withdrawn_on is some(date) {
      <span class="withdrawn">"Withdrawn " <time>{locale.date(date)}</time></span>
    } else {
      <button
        class="small"
        aria-label="Withdraw {row.title}, of {locale.date(row.funded_on)}"
        on.click={withdrawal.ask_about_earlier(book, (row.meeting, row.id))}
      >
        "Withdraw"
      </button>
    }
  }
}

// A long list opens in a dialog.
view WhoPaid(purchase: Purchase) {
  var is_open = false
  live payers = Payers.of(purchase, session.roster).with_leavers_marked(session.roster).briefly()
  live heading = "Who paid for “{purchase.request.title()}”"

  <div class="payers">
    if @payers.is_counted {
      <button class="link" aria-haspopup="dialog" on.click={@is_open = true}>
        "{@payers.all.size} members"
      </button>
    } else {
      {@payers.amounts()}
    }
  </div>
  if @is_open {
    <dialog.Dialog aria-label={@heading} on.close={@is_open = false}>
      <div class="stack">
        <h2 tabindex="-1" autofocus>{@heading}</h2>
        <ul>
          for payer in @payers.all {
            <li><span>{payer.name}</span> " " <span>{exact_dollars(payer.amount)}</span></li>
          }
        </ul>
        <button on.click={@is_open = false}>"Close"</button>
      </div>
    </dialog.Dialog>
  }
}
