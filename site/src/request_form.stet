// The dialog that adds a request to the queue, or changes one.
import text_search
import widgets/combobox
import widgets/toasts
import ./entries { WishEntry }
import ./form_dialog { FormDialog, MoneyField }
import ./request { Request }
import ./session

type Form = adding | changing(Request)

var open: Form? = none

pub fn ask_for_request() { @open = :adding }
pub fn ask_to_revise(request: Request) { @open = :changing(request) }

pub view RequestForms() {
  match @open {
    some(:adding) => <RequestForm key="new" existing={none}/>
    some(:changing(request)) => <RequestForm key={request.id} existing={request}/>
    none => {}
  }
}

view RequestForm(existing: Request?) {
  var entry = existing.map(WishEntry.showing) else WishEntry {}
  var problem: Text? = none
  var shown =
    session.snapshot(if existing is some(request) { :terms(request.id) } else { :nothing })

  fn save() {
    (wish, cheaper) = @entry.read() catch mistake {
      @problem = mistake.message
      return
    }

    if existing?.id is some(id) {
      @problem = session.change_if_still_so(@shown, it => it.revise(id, wish, cheaper))
    } else {
      @problem = session.change_if_still_so(@shown, it => it.propose(wish))
      if @problem is none { toasts.show("“{wish.full.title}” has joined the queue.") }
    }

    if @problem is none { @open = none }
  }

  <FormDialog
    title={if existing is none { "New request" } else { "Edit the request" }}
    submit={if existing is none { "Add to the queue" } else { "Save" }}
    problem={@problem}
    on.submit={save()}
    on.close={@open = none}
  >
    <div class="name-and-price">
      <label>
        "What's wanted" <input autofocus autocomplete="off" value={edit @entry.full.title}/>
      </label>
      <MoneyField label="Cost" typed={edit @entry.full.cost}/>
    </div>
    if existing is not none {
      <p class="muted">
        "If the title changes, even to mend a typo, or the price goes up, its supporters have to be asked again."
        if existing?.cheaper is not none {
          " That goes by the cheaper version, since it's been taken up."
        }
      </p>
    }
    <div class="name-and-price">
      <label>
        "A cheaper version (optional)"
        <input autocomplete="off" value={edit @entry.fallback.title}/>
      </label>
      <MoneyField label="Its cost" typed={edit @entry.fallback.cost}/>
    </div>
    if @entry.taken_up == :scaled_down {
      <div class="name-and-price">
        <label>
          "Scaled down to" <input autocomplete="off" value={edit @entry.scaled_down.title}/>
        </label>
        <MoneyField label="Cost now" typed={edit @entry.scaled_down.cost}/>
      </div>
    }
    <ProposerField name={edit @entry.proposer}/>
    <label>"Details (optional)" <textarea value={edit @entry.note}></textarea></label>
  </FormDialog>
}

view ProposerField(edit name: Text) {
  live matches =
    session.roster.members.values().filter(member => text_search.contains(member, @name))

  <div class="field">
    <label for="proposer">"Who's asking (optional)"</label>
    <combobox.Combobox
      id="proposer"
      text={@name}
      options={@matches}
      on.input={@name = value}
      on.pick={@name = value}
    >
      view row(member) { {member} }
    </combobox.Combobox>
  </div>
}
