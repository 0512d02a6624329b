// The dialog that explains the rules and the keys.
import widgets/dialog
import widgets/shortcuts
import ./commands { commands }
import ./jar { Jar }

var is_open = false

pub fn show_help() { @is_open = true }

pub view HelpDialog() {
  if @is_open {
    <dialog.Dialog class="help" aria-label="How it works" on.close={@is_open = false}>
      <div class="stack">
        <h2 tabindex="-1" autofocus>"How it works"</h2>
        <figure>
          <div class="jars">
            <Sample left={100} paying={40} caption="pays $40"/>
            <Sample left={70} paying={40} caption="pays $40"/>
            <Sample left={20} paying={20} caption="pays $20"/>
            <Sample left={100} paying={0} caption="stands aside"/>
          </div>
          <figcaption>
            "Three people want a $100 hammock. One has only $20 left, so the other two make up the rest evenly. The fourth keeps a whole share."
          </figcaption>
        </figure>
        <ul>
          <li>
            <strong>"Only supporters pay, "</strong>
            "and never more than they have left. An odd cent comes from whoever has most."
          </li>
          <li><strong>"If they fall short, "</strong>"the page offers a cheaper version."</li>
          <li>
            <strong>"One objection holds a request, "</strong>
            "and nothing is spent on it until that's resolved."
          </li>
          <li>
            <strong>"Withdrawing a purchase "</strong>
            "returns exactly what each member put in, even at a later meeting."
          </li>
          <li>
            <strong>"What you don't spend stays yours, "</strong>
            "on top of your share at the next meeting. A full jar is the most that anyone started with."
          </li>
          <li>
            <strong>"Past meetings are kept "</strong>
            "in the book, under Minutes, and each member's statement is under Shares."
          </li>
        </ul>
        <h3>"Keys"</h3>
        <p>
          "Going round the circle, "
          <kbd>"S"</kbd>
          " supports, "
          <kbd>"A"</kbd>
          " stands aside and "
          <kbd>"O"</kbd> " objects."
        </p>
        <shortcuts.Sheet commands={commands}/>
        <button on.click={@is_open = false}>"Close"</button>
      </div>
    </dialog.Dialog>
  }
}

view Sample(left: Int, paying: Int, caption: Str) {
  <div class="sample"><Jar holds={100} left={left} paying={paying}/>{caption}</div>
}
