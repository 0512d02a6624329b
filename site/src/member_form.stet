// The dialog that adds a member, or renames one.
import ./form_dialog { FormDialog }
import ./money { dollars }
import ./session
import ./split { MemberId }

type Form = adding | renaming(MemberId)

var open: Form? = none

pub fn ask_for_member() { @open = :adding }
pub fn ask_to_rename(member: MemberId) { @open = :renaming(member) }

pub view MemberForms() {
  match @open {
    some(:adding) => <MemberForm key="new" existing={none}/>
    some(:renaming(member)) => <MemberForm key={member} existing={member}/>
    none => {}
  }
}

view MemberForm(existing: MemberId?) {
  var name = existing.map(member => session.roster.name_of(member)) else ""
  var problem: Text? = none
  var shown = session.snapshot(if existing is some(member) { :name(member) } else { :nothing })
  live smaller_share = session.ledger.share_among(session.roster.members.size + 1)

  fn save() {
    (typed, renamed) = (@name, existing)
    @problem = session.change_if_still_so(@shown, it => {
      if renamed is some(member) { it.rename_member(member, typed) } else { it.add_member(typed) }
    })

    if @problem is none { @open = none }
  }

  <FormDialog
    title={if existing is none { "New member" } else { "Rename a member" }}
    submit="Save"
    problem={@problem}
    on.submit={save()}
    on.close={@open = none}
  >
    <label>"Name" <input autofocus autocomplete="off" value={edit @name}/></label>
    if existing is none {
      <p class="muted">
        "Every share would go from {dollars(session.ledger.share())} to {dollars(@smaller_share)}."
        if session.ledger.carried_over() > 0 {
          " The others keep their savings, and a new member has none."
        }
      </p>
    }
  </FormDialog>
}
