// The strip that introduces the page while the example is showing.
import ./help { show_help }
import ./setup { ask_to_set_up }

pub view Welcome() {
  <section aria-label="Welcome">
    <p>
      <strong>"Every member has an equal jar of the surplus, and only supporters pay, "</strong>
      "so a majority can't spend everyone's portion. Try it on this example."
    </p>
    <div class="row">
      <button class="ghost small" on.click={show_help()}>"See how"</button>
      <button class="small start" on.click={ask_to_set_up(:first)}>"Start your own"</button>
    </div>
  </section>
}
