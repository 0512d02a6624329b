// The lists beside the floor: what's still to come, what's held and what's been set aside.
import icons { Icon }
import extra/sortable { Sortable }
import widgets/menus
import ./money { dollars }
import ./request { Request, RequestId }
import ./request_form { ask_for_request, ask_to_revise }
import ./screens
import ./session

pub view Queue() {
  live floor = session.meeting.on_the_floor()?.id
  live waiting = session.meeting.at_stage(:queued).filter(request => request.id != @floor)

  <section aria-label="Up next">
    <header>
      <h2 class="eyebrow">"Up next"</h2>
      <button class="small" on.click={ask_for_request()}>
        <Icon name={icons.plus}/>"Add a request"
      </button>
    </header>
    if @waiting.is_empty() {
      <p class="muted">"Nothing else is waiting."</p>
    } else {
      <Sortable
        class="waiting"
        items={@waiting}
        id={request => request.id}
        name={request => request.title()}
        label="Requests that are waiting"
        on.move={reorder(value.id, value.before)}
      >
        view row(request) { <Row request={request}/> }
      </Sortable>
    }
  </section>
  <StageList title="Held by an objection" requests={session.meeting.at_stage(:held)}/>
  <StageList title="Set aside" requests={session.meeting.at_stage(:set_aside)}/>
}

fn reorder(id: RequestId, next: RequestId?) {
  session.change_at_once(it => it.queue_before(id, next))
}

fn remove(id: RequestId) { session.change_at_once(it => it.drop(id)) }

fn take_up(id: RequestId) {
  session.change_at_once(it => it.bring_to_floor(id))
  screens.reveal_floor()
}

view StageList(title: Str, requests: List<Request>) {
  if not requests.is_empty() {
    <section aria-label={title}>
      <h2 class="eyebrow">{title}</h2>
      <ul>
        for request in requests { <li><Row request={request}/></li> }
      </ul>
    </section>
  }
}

view Row(request: Request) {
  <div class="request" data-stage={request.stage}>
    <span class="title">{request.title()}</span>
    <span class="cost">{dollars(request.cost())}</span>
    <RequestMenu request={request}/>
  </div>
}

pub view RequestMenu(request: Request) {
  live is_on_the_floor = session.meeting.on_the_floor()?.id == request.id

  <menus.Menu class="ghost icon small" aria-label="Options for {request.title()}">
    view label() { <Icon name={icons.ellipsis}/> }
    if not @is_on_the_floor {
      <menus.MenuItem on.click={take_up(request.id)}>"Take it up now"</menus.MenuItem>
    }
    <menus.MenuItem on.click={reorder(request.id, none)}>
      "Put at the end of the queue"
    </menus.MenuItem>
    <menus.MenuItem on.click={ask_to_revise(request)}>"Edit the request"</menus.MenuItem>
    <menus.MenuItem on.click={remove(request.id)}>"Drop the request"</menus.MenuItem>
  </menus.Menu>
}
