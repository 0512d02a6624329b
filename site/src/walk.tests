// Plays random meetings through the page's controls, beside the rules, and reads the page back. The
// proofs can't see whether a button acts on the right request and member, or what a figure shows.
import test_tabs { BrowserTab, css, wait }
import ./book { Book }
import ./fixtures { small_meeting }
import ./meeting { Meeting }
import ./money { dollars, exact_dollars }
import ./moves { Move, Place, likely_moves, play, position, version }
import ./pages {
  click_each, correct, go_to, keep, kept, listed_under, on_the_floor, open_meeting, seats,
}
import ./request { Request, Stance, Wish }
import ./split { MemberId }

with test_tabs

// A control is found by its request's title.
fn has_distinct_titles(meeting: Meeting) -> Bool {
  requests = meeting.requests + meeting.ledger.purchases.map(purchase => purchase.request)
  Set.of(requests.map(request => request.title())).size == requests.size
}

fn is_scaled_down(request: Request) -> Bool {
  request.cheaper is not none and request.cheaper != request.wish.fallback
}

fn fill_in(tab: BrowserTab, wish: Wish) {
  tab.type("Who's asking (optional)", wish.proposer)
  tab.type("What's wanted", wish.full.title)
  tab.type("Cost", dollars(wish.full.cost))
  tab.type("A cheaper version (optional)", wish.fallback?.title else "")
  tab.type("Its cost", wish.fallback.map(version => dollars(version.cost)) else "")
}

fn pick(tab: BrowserTab, request: Request, option: Str) {
  click_each(tab, ["Options for {request.title()}", option])
}

// Points a move at a request that has a button for it, which for most is the one on the floor.
fn aim(move: Move, meeting: Meeting) -> Move? {
  floor = meeting.requests.find_where(request => request.stage == :queued)
  match move {
    :mark(_, member, said) => :mark(try Place.of(try floor), member, said)
    :everyone(_) => :everyone(try Place.of(try floor))
    :clear(_) => :clear(try Place.of(try floor))
    :fund(_) => :fund(try Place.of(try floor))
    :put_off(_) => :put_off(try Place.of(try floor))
    // The form can correct the version that's been taken up, but can't take up another.
    :revise(at, terms, steps) => {
      request = try meeting.requests.get(at)
      if request.cheaper is none { return :revise(at, terms, none) }
      :revise(at, terms, if is_scaled_down(request) { steps } else { terms.fallback })
    }
    :resolve(_, member, supports) => {
      at = try meeting.requests.find_where(request => request.stance_of(member) == :objects)
      :resolve(try Place.of(at), member, supports)
    }
    else => move
  }
}

// Makes a move that the rules accept. It returns false if the page has no control for it just now.
fn click_through(tab: BrowserTab, meeting: Meeting, move: Move) -> Bool {
  requests = meeting.requests
  match move {
    :propose(terms) => {
      tab.click("Add a request")
      fill_in(tab, terms.wish())
      tab.click("Add to the queue")
    }
    :revise(at, terms, steps) => {
      pick(tab, requests[at], "Edit the request")
      fill_in(tab, terms.wish())
      if is_scaled_down(requests[at]) {
        tab.type("Scaled down to", steps.map(it => version(it).title) else "")
        tab.type("Cost now", steps.map(it => dollars(version(it).cost)) else "")
      }

      tab.click("Save")
    }
    :mark(at, member, said) => {
      name = meeting.name_of(member)
      match (requests[at].stance_of(member), said) {
        (some(:objects), some(words)) => {
          tab.click("Edit {name}'s concern about {requests[at].title()}")
          tab.type("Their concern", position(words).reason)
          tab.click("Record the objection")
        }
        (none | some(:supports), some((:objects, reason))) => {
          tab.click("{name} objects")
          tab.type("Their concern", position((:objects, reason)).reason)
          tab.click("Record the objection")
        }
        (none | some(:stands_aside), some((:supports, :unsaid))) | (some(:supports), none) => {
          tab.click("{name} supports")
        }
        (none | some(:supports), some((:stands_aside, :unsaid))) | (some(:stands_aside), none) => {
          tab.click("{name} stands aside")
        }
        else => return false
      }
    }
    :resolve(at, member, supports) => {
      go_to(tab, "Concerns")
      tab.click("Resolve {meeting.name_of(member)}'s concern about {requests[at].title()}")
      if supports { tab.click("Supports it, and helps pay") }
      tab.click("Lift the objection")
    }
    :correct(at, steps) => {
      go_to(tab, "Funded")
      correct(tab, meeting.ledger.purchases[at].request.title(), dollars(version(steps).cost))
    }
    :withdraw(at) => {
      purchase = meeting.ledger.purchases[at]
      go_to(tab, "Funded")
      click_each(tab, ["Withdraw {purchase.request.title()}", "Withdraw it"])
    }
    :everyone(at) => tab.click("The rest support")
    :clear(at) => tab.click("Clear")
    :fund(at) => tab.click("Fund for {dollars(requests[at].cost())}")
    :put_off(at) => {
      tab.click(if requests[at].has_objection() { "Hold for discussion" } else { "Set aside" })
    }
    :drop(at) => pick(tab, requests[at], "Drop the request")
    :take_up(at) if meeting.on_the_floor()?.id != requests[at].id =>
      pick(tab, requests[at], "Take it up now")
    :reorder(at, next) if next >= requests.size => {
      pick(tab, requests[at], "Put at the end of the queue")
    }
    else => return false
  }

  true
}

fn rows(requests: [Request]) -> List<Text> {
  requests.flat_map(request => [request.title(), dollars(request.cost())])
}

table phrase(stance: Stance?) -> Str {
  none                => ""
  some(:supports)     => " supports"
  some(:stands_aside) => " stands aside"
  some(:objects)      => " objects"
}

// What a seat says would be paid has to be what funding then takes.
fn seat(meeting: Meeting, request: Request, member: MemberId) -> Text {
  left = meeting.ledger.left(member)
  var funded = copy meeting, part: Text = phrase(request.stance_of(member))
  funded.fund(request.id) catch _ {
    return "{meeting.name_of(member)} {dollars(left)} left{part}"
  }

  if request.stance_of(member) == :supports {
    part = " pays {dollars(left - funded.ledger.left(member))}"
  }

  "{meeting.name_of(member)} {dollars(left)} left{part}"
}

fn expect_floor_shows(tab: BrowserTab, meeting: Meeting) {
  go_to(tab, "Meeting")
  (ledger, queue) = (meeting.ledger, meeting.at_stage(:queued))
  members = ledger.roster.members.keys()
  unspent = members.sum(member => ledger.left(member)) + ledger.waiting()
  expect tab.texts(css(".surplus strong")) == [dollars(unspent)]
  expect on_the_floor(tab) + listed_under(tab, "Up next") == rows(queue)
  expect listed_under(tab, "Held by an objection") == rows(meeting.at_stage(:held))
  expect listed_under(tab, "Set aside") == rows(meeting.at_stage(:set_aside))
  request = queue.first() else return
  expect seats(tab) == members.map(member => seat(meeting, request, member))
}

fn expect_lists_show(tab: BrowserTab, meeting: Meeting) {
  go_to(tab, "Funded")
  expect tab.texts(css(".receipt li")) == meeting.ledger.purchases.flat_map(purchase => {
    purchase.payments.map((member, payment) => {
      "{meeting.name_of(member)} {exact_dollars(payment.amount)}"
    })
  })

  go_to(tab, "Concerns")
  expect tab.texts(css("[aria-label=Objections] .concern p")) == meeting.requests.flat_map(it => {
    it.positions.filter((_, said) => said.stance == :objects).map((member, said) => {
      "{meeting.name_of(member)} objects{if said.reason == "" { "" } else { ": {said.reason}" }}"
    })
  })
}

test "each control makes just its own change, and the page shows the result" {
  set_time_limit(180s)
  var clicked = Set<Text>()

  // Bo has left, so a member's id isn't their place in the circle.
  var start = small_meeting()
  start.add_member("Flo")
  start.remove_member(1)
  tab = open_meeting(start)
  var meeting = start

  rare_moves: List<Move> = [:reorder(1, 4), :everyone(0), :clear(0)]
  for drawn in rare_moves + likely_moves(1, 130, :no_refunds) {
    move = aim(drawn, meeting) else continue
    var book = Book(), after = copy meeting  // The page isn't given the book.
    play(edit book, edit after, move) catch _ { continue }
    if after == meeting or not has_distinct_titles(after) { continue }

    if click_through(tab, meeting, move) {
      expect (move, kept(tab)) == (move, some(after))
      if clicked.add(move.name) {
        tab.click("Undo")
        expect kept(tab) == meeting
        tab.click("Redo")
      }
    } else {
      // Another tab makes it.
      keep(tab, after)
    }

    // A notice can cover a request's menu until it fades.
    if tab.count(css(".toasts > *")) > 0 { wait(10s) }
    if after.events != meeting.events { expect_lists_show(tab, after) }
    expect_floor_shows(tab, after)
    meeting = after
  }

  expect clicked.size == 13
}
