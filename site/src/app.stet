// Spending the Common Surplus: a meeting queue in which supporters pay from equal shares.
import site
import widgets/dialog
import widgets/shortcuts
import widgets/tabs
import widgets/toasts
import widgets/tooltips
import ./agenda { Agenda }
import ./backup { BackupDialog }
import ./cheaper { ScalingForms }
import ./commands { commands, run }
import ./concern_forms { ConcernForms }
import ./discussion { Discussion }
import ./funded { Funded }
import ./help { HelpDialog }
import ./member_form { MemberForms }
import ./minutes_sheet { MinutesSheet }
import ./request_form { RequestForms }
import ./screens
import ./session
import ./setup { SetupForms }
import ./shares { Shares }
import ./top_bar { TopBar }
import ./welcome { Welcome }

const config = site.Config { base: "./" }

view Page() {
  var keys = shortcuts.Listener()

  <div on.keydown={if @keys.press(event, commands) is some(shortcut) { run(shortcut) }}>
    <TopBar/>
    if session.is_example and screens.showing == :meeting { <Welcome/> }
    <main>
      if session.is_unreadable {
        <p class="alert warning unreadable" role="alert">
          "The meeting that this browser kept can't be read, so this is the example. If you saved a file, open it from the menu."
        </p>
      }
      <tabs.Panel id="screens" class="screen">
        match screens.showing {
          :meeting => <Agenda/>
          :funded => <Funded/>
          :concerns => <Discussion/>
          :shares => <Shares/>
          :minutes => <MinutesSheet/>
        }
      </tabs.Panel>
    </main>
    <RequestForms/>
    <ScalingForms/>
    <ConcernForms/>
    <MemberForms/>
    <SetupForms/>
    <BackupDialog/>
    <HelpDialog/>
    <dialog.ConfirmDialog/>
    <toasts.ToastList/>
    <tooltips.Tooltips/>
  </div>
}
