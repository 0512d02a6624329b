// The bar along the top, with the meeting's name and a tab for each screen.
import locale
import widgets/tabs
import ./concerns { count_concerns }
import ./jar { Jar }
import ./screens { Screen }
import ./session

pub view TopBar() {
  <header>
    <div class="name">
      <Jar share={3} left={2}/>
      <hgroup>
        <h1>{session.meeting.commune}</h1>
        <p>"The common surplus · {locale.date(session.meeting.date)}"</p>
      </hgroup>
    </div>
    <tabs.Tabs
      id="screens"
      class="screens"
      aria-label="Screens"
      items={Screen.all}
      selected={screens.showing}
      on.select={screens.show(value)}
    >
      view label(screen) {
        {screen.label}
        if count_on(screen) > 0 { <span class="count">"{count_on(screen)}"</span> }
      }
    </tabs.Tabs>
  </header>
}

fn count_on(screen: Screen) -> Int {
  match screen {
    :funded => session.ledger.purchases.size
    :concerns => count_concerns(session.meeting)
    :meeting | :shares | :minutes => 0
  }
}
