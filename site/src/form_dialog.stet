// A dialog that holds a form. A click outside doesn't close it, since that would lose the typing.
import widgets/dialog

pub view FormDialog(
  title: Str,
  submit: Str,
  problem: Text?,
  children: view(),
  on.submit,
  on.close,
) {
  <dialog.AlertDialog role="dialog" aria-label={title} on.close={on.close()}>
    <form class="stack" on.submit={on.submit()}>
      <h2>{title}</h2>
      children()
      if problem is some(message) { <p class="alert danger" role="alert">{message}</p> }
      <footer>
        <button type="button" on.click={on.close()}>"Cancel"</button>
        <button class="primary">{submit}</button>
      </footer>
    </form>
  </dialog.AlertDialog>
}

pub view MoneyField(label: Str, edit typed: Text) {
  <label>
    {label}
    <span class="input">
      <span aria-hidden="true">"$"</span>
      <input aria-label={label} inputmode="decimal" autocomplete="off" value={edit @typed}/>
    </span>
  </label>
}
