// Spending the Common Surplus: a meeting queue in which supporters pay from equal shares.
import site
import widgets/toasts
import ./concern_forms { ConcernForms }
import ./floor { Floor }
import ./session

const config = site.Config { base: "./" }

view Page() {
  <div class="app">
    <header class="top">
      <h1>{session.meeting.commune}</h1>
    </header>
    <main>
      if session.meeting.on_the_floor() is some(request) {
        <Floor key={request.id} request={request}/>
      }
    </main>
    <ConcernForms/>
    <toasts.ToastList/>
  </div>
}
