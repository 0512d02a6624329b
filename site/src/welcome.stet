// The strip that introduces the page while the example is showing.
import ./setup { ask_to_set_up }

pub view Welcome() {
  <section aria-label="Welcome">
    <p>
      <strong>"Every member has an equal jar of the surplus, and only supporters pay, "</strong>
      "so a majority can't spend everyone's portion. This meeting is an example, so tap away."
    </p>
    <button class="small" on.click={ask_to_set_up(:first)}>"Start your own"</button>
  </section>
}
