// A document on a sheet of paper, to print, copy or download.
import browser
import icons { Icon }
import widgets/toasts

pub fn download(text: Str, file_name: Str) { Files.download(File([text], file_name)) }

action copy_text(text: Text, noun: Text) {
  skip if running

  if await Clipboard.write(text) {
    toasts.show("Copied the {noun}.", kind: :success)
  } else {
    toasts.show("This browser wouldn't copy the {noun}. Use Download instead.", kind: :error)
  }
}

// `text` is what the children show, as it's copied. `lead` goes beside the buttons.
pub view Paper(noun: Str, text: Str, file_name: Str, lead: view(), children: view()) {
  <div class="paper">
    <div class="row tools">
      lead()
      <div class="row end">
        <button on.click={copy_text(text, noun)}><Icon name={icons.clipboard}/>"Copy"</button>
        <button on.click={download(text, file_name)}>
          <Icon name={icons.download}/>"Download"
        </button>
        <button on.click={Window.print()}><Icon name={icons.printer}/>"Print"</button>
      </div>
    </div>
    <article>children()</article>
  </div>
}
