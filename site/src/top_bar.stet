// The bar along the top, with the meeting's name and a tab for each screen.
import icons { Icon }
import locale
import widgets/menus
import widgets/tabs
import ./backup { ask_for_backup }
import ./concerns { count_concerns }
import ./help { show_help }
import ./jar { Jar }
import ./screens { Screen }
import ./session
import ./setup { Purpose, ask_to_set_up }

pub view TopBar() {
  <header id="top-bar">
    <div class="name">
      <Jar holds={3} left={2}/>
      <hgroup>
        <h1>{session.meeting.commune}</h1>
        <p>"The common surplus · {locale.date(session.meeting.date)}"</p>
      </hgroup>
    </div>
    <tabs.Tabs
      id="screens"
      class="screens"
      aria-label="Screens"
      items={Screen.all}
      selected={screens.showing}
      on.select={screens.show(value)}
    >
      view label(screen) {
        {screen.label}
        if count_on(screen) > 0 { <span class="count">"{count_on(screen)}"</span> }
      }
    </tabs.Tabs>
    <div class="tools">
      <button
        class="ghost icon"
        aria-label="Undo"
        data-tip="Undo"
        disabled={not session.can_undo}
        on.click={session.step_back()}
      >
        <Icon name={icons.undo_2}/>
      </button>
      <button
        class="ghost icon"
        aria-label="Redo"
        data-tip="Redo"
        disabled={not session.can_redo}
        on.click={session.step_forward()}
      >
        <Icon name={icons.redo_2}/>
      </button>
      <MainMenu/>
    </div>
  </header>
}

view MainMenu() {
  <menus.Menu class="ghost icon" aria-label="Menu">
    view label() { <Icon name={icons.menu}/> }
    for purpose in [Purpose.details, :next, :first] {
      <menus.MenuItem on.click={ask_to_set_up(purpose)}>{purpose.title}</menus.MenuItem>
    }
    <menus.MenuItem on.click={ask_for_backup()}>"Save or open a file"</menus.MenuItem>
    <menus.MenuItem on.click={show_help()}>"How it works"</menus.MenuItem>
  </menus.Menu>
}

fn count_on(screen: Screen) -> Int {
  match screen {
    :funded => session.ledger.purchases.size
    :concerns => count_concerns(session.meeting)
    :meeting | :shares | :minutes => 0
  }
}
