// Each member's account: their savings, refunds and share, what they've paid for, and what they
// have left.
import fields
import icons { Icon }
import extra/data_table
import widgets/dialog
import widgets/menus
import widgets/toasts
import ./jar { Jar }
import ./ledger { Ledger }
import ./meeting { Meeting }
import ./member_form { ask_for_member, ask_to_rename }
import ./money { dollars, exact_dollars }
import ./screens
import ./session
import ./snapshot { Snapshot }
import ./split { MemberId }
import ./statement_sheet { Statements }
import ./wording { describe_leavers_money, describe_shares, describe_waiting, listed }

data Account {
  member: MemberId,
  name: Text,
  bought: Text,
  savings: Int,
  refunds: Int,
  share: Int,
  paid: Int,
  left: Int,
}

Account is fields.Fields

fn accounts(ledger: Ledger) -> List<Account> {
  ledger.roster.members.map((member, name) => Account {
    member,
    name,
    bought: listed(
      ledger.purchases
        .filter(purchase => purchase.paid_by(member) > 0)
        .map(purchase => "{purchase.request.title()} ({dollars(purchase.paid_by(member))})")
    ),
    savings: ledger.savings_of(member),
    refunds: ledger.refunds_of(member),
    share: ledger.share(),
    paid: ledger.paid_by(member),
    left: ledger.left(member),
  })
}

// The Shares tab: today's accounts, or one member's statement.
pub view SharesScreen() {
  var is_on_statements = false
  var member = session.roster.members.key_at(0)

  fn show_statement(whose: MemberId) {
    (@is_on_statements, @member) = (true, whose)
    screens.reveal_top("shares")
  }

  <div class="shares" id="shares" tabindex="-1">
    <div class="segmented switch" role="group" aria-label="Which accounts">
      <button aria-pressed={not @is_on_statements} on.click={@is_on_statements = false}>
        "This meeting"
      </button>
      <button aria-pressed={@is_on_statements} on.click={@is_on_statements = true}>
        "Statements"
      </button>
    </div>
    if @is_on_statements {
      <Statements member={edit @member}/>
    } else {
      <Shares on.statement={show_statement(value)}/>
    }
  </div>
}

// It's too wide for the table to turn into cards, and too narrow for all its columns.
fn is_tablet() -> Bool {
  Window.matches_media("(min-width: 769px) and (max-width: 60rem)")
}

view Shares(on.statement: MemberId) {
  var is_cramped = is_tablet()
  task follow_width {
    loop {
      await Window.wait_for(["resize"])
      @is_cramped = is_tablet()
    }
  }

  // The refunds have a column only when there are some. On a tablet, it takes another's room.
  live left_out: Text = if session.ledger.refunds.is_empty() {
    "refunds"
  } else if @is_cramped {
    "bought"
  } else {
    ""
  }

  // Just wide enough for the largest amount, so that a tablet has room for each row's menu.
  live amount_width = data_table.Width(max(92, 24 + 8 * exact_dollars(session.full_jar).size))
  live columns = [
    data_table.column("name", "Member", width: 150),
    data_table.column("bought", "Helped to buy", sortable: false),
    data_table.column("savings", "Savings", width: @amount_width, numeric: true),
    data_table.column("refunds", "Refunds", width: @amount_width, numeric: true),
    data_table.column("share", "Share", sortable: false, width: @amount_width, numeric: true),
    data_table.column("paid", "Paid", width: @amount_width, numeric: true),
    data_table.column("left", "Left", width: @amount_width, numeric: true),
    data_table.actions_column("Options"),
  ].filter(column => column.field != @left_out)
  live table = data_table.table(
    accounts(session.ledger),
    account => "{account.member}",
    @columns,
    is_paged: false,
  )

  <header class="screen-heading">
    <div>
      <h2>"Members and their shares"</h2>
      <p>{describe_shares(session.ledger)}</p>
      if describe_waiting(session.ledger) is some(waiting) { <p>{waiting}</p> }
    </div>
    <button on.click={ask_for_member()}><Icon name={icons.user_plus}/>"Add a member"</button>
  </header>
  <data_table.Table table={@table} label="Shares">
    view cell(account, field) {
      <Cell account={account} field={field} on.statement={on.statement(account.member)}/>
    }
  </data_table.Table>
}

view Cell(account: Account, field: Str, on.statement) {
  match field {
    "name" => <span class="member">
      <Jar holds={session.full_jar} left={account.left}/>{account.name}
    </span>
    "bought" if account.bought.is_empty() => <span class="muted">"Nothing yet"</span>
    "bought" => <span class="bought">{account.bought}</span>
    "savings" => "{exact_dollars(account.savings)}"
    "refunds" => "{exact_dollars(account.refunds)}"
    "share" => "{exact_dollars(account.share)}"
    "paid" => "{exact_dollars(account.paid)}"
    "left" => <strong>{exact_dollars(account.left)}</strong>
    else => <MemberMenu member={account.member} name={account.name} on.statement={on.statement()}/>
  }
}

action remove(member: MemberId) {
  skip if running

  shown = session.snapshot(:leaver(member))
  after = rehearse_removal(shown.meeting, member) catch refusal {
    toasts.show(refusal.message, kind: :error)
    return
  }

  ledger = shown.meeting.ledger
  is_sure = await dialog.confirm(
    "Remove {after.name_of(member)}?",
    detail: "Their share is divided among the others, so each share goes from {dollars(ledger.share())} to {dollars(after.ledger.share())}. {describe_leavers_money(ledger.savings_of(member), ledger.refunds_of(member))} The minutes will name them.",
    accept: "Remove them",
  )
  if is_sure { carry_out_removal(member, shown) }
}

// It's tried on a copy first, so that nobody is asked about a removal that the rules refuse.
fn rehearse_removal(meeting: Meeting, member: MemberId) -> Meeting {
  var after = copy meeting
  after.remove_member(member)
  after
}

fn carry_out_removal(member: MemberId, shown: Snapshot) {
  if session.change_if_still_so(shown, it => it.remove_member(member)) is some(problem) {
    toasts.show(problem, kind: :error)
  }
}

view MemberMenu(member: MemberId, name: Str, on.statement) {
  <menus.Menu class="ghost icon small" aria-label="Options for {name}">
    view label() { <Icon name={icons.ellipsis}/> }
    <menus.MenuItem on.click={on.statement()}>"Statement"</menus.MenuItem>
    <menus.MenuItem on.click={ask_to_rename(member)}>"Rename"</menus.MenuItem>
    <menus.MenuItem on.click={remove(member)}>"Remove"</menus.MenuItem>
  </menus.Menu>
}
