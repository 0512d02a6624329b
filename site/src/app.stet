// Spending the Common Surplus: a meeting queue in which supporters pay from equal shares.
import site
import widgets/dialog
import widgets/shortcuts
import widgets/tabs
import widgets/toasts
import widgets/tooltips
import ./agenda { Agenda }
import ./backup { BackupDialog }
import ./book { Book }
import ./book_screen { MinutesScreen }
import ./cheaper { ScalingForms }
import ./commands { commands, run }
import ./concern_forms { ConcernForms }
import ./correction_form { CorrectionForms }
import ./decision
import ./discussion { Discussion }
import ./example { example_meeting }
import ./floor
import ./funded { Funded }
import ./help { HelpDialog }
import ./meeting { Meeting }
import ./member_form { MemberForms }
import ./queue
import ./request_form { RequestForms }
import ./screens
import ./seat
import ./session
import ./setup { SetupForms }
import ./shares { SharesScreen }
import ./shelf
import ./store
import ./top_bar { TopBar }
import ./welcome { Welcome }

const config = site.Config { base: "./" }

// A meeting's own claims say what each change does. These say which parts of the page can make one,
// so that no other can record support, end an objection or move money on the side.
claim never uses Meeting.mark except [seat.Seat, concern_forms.ReasonForm, example_meeting]
claim never uses Meeting.support_from_rest except [floor.Tally]
claim never uses Meeting.resolve except [concern_forms.ResolutionForm]
claim never uses Meeting.drop except [queue.remove]
claim never uses Meeting.fund except [decision.Decision, example_meeting]
claim never uses Meeting.correct except [correction_form.CorrectionForm]
claim before Meeting.withdraw(_, _) { dialog.confirm returned true }
claim before Book.withdraw(_, _, _) { dialog.confirm returned true }
claim never uses Meeting.refund except [Book.withdraw]
claim never uses Meeting.remove_member except [shares.rehearse_removal, shares.carry_out_removal]
claim before shares.carry_out_removal(_, _) { dialog.confirm returned true }
claim never uses Meeting.new except [setup.begin_first_meeting, example_meeting]
claim never uses Meeting.begin_next except [setup.begin_next_meeting]
claim never uses session.replace except [backup.open_file, setup.begin_first_meeting]
claim never uses session.close except [setup.begin_next_meeting]

// Nothing else can write to the store, store a closed meeting, or throw one away.
claim never uses store.write except [session.change_if_still_so, store.shelve_and_write]
claim never uses store.shelve_and_write except [session.close, session.replace]
claim never uses shelf.put except [store.shelve_and_write]
claim never uses shelf.discard except [store.shelve_and_write, store.clear_shelf]

// Only these controls act at once. A dialog has to say what it showed, to `change_if_still_so`.
claim never uses session.change_at_once except [
  seat.Seat,
  floor.Tally,
  decision.Decision,
  cheaper.choose,
  queue.reorder,
  queue.remove,
  queue.take_up,
]

view Page() {
  var keys = shortcuts.Listener()

  <div on.keydown={if @keys.press(event, commands) is some(shortcut) { run(shortcut) }}>
    <TopBar/>
    if session.is_example and screens.showing == :meeting { <Welcome/> }
    <main>
      if session.is_unreadable {
        <p class="alert warning unreadable" role="alert">
          "The meeting that this browser kept can't be read, so this is an earlier one, or the example. If you saved a file, open it from the menu."
        </p>
      }
      <tabs.Panel id="screens" class="screen">
        match screens.showing {
          :meeting => <Agenda/>
          :funded => <Funded/>
          :concerns => <Discussion/>
          :shares => <SharesScreen/>
          :minutes => <MinutesScreen/>
        }
      </tabs.Panel>
    </main>
    <RequestForms/>
    <ScalingForms/>
    <ConcernForms/>
    <CorrectionForms/>
    <MemberForms/>
    <SetupForms/>
    <BackupDialog/>
    <HelpDialog/>
    <dialog.ConfirmDialog/>
    <toasts.ToastList/>
    <tooltips.Tooltips/>
  </div>
}
