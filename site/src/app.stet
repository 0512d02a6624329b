// Spending the Common Surplus: a meeting queue in which supporters pay from equal shares.
import site
import widgets/toasts
import ./agenda { Agenda }
import ./cheaper { ScalingForms }
import ./concern_forms { ConcernForms }
import ./request_form { RequestForms }
import ./session

const config = site.Config { base: "./" }

view Page() {
  <div class="app">
    <header class="top">
      <h1>{session.meeting.commune}</h1>
    </header>
    <main><Agenda/></main>
    <RequestForms/>
    <ScalingForms/>
    <ConcernForms/>
    <toasts.ToastList/>
  </div>
}
