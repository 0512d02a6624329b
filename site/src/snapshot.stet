// What a dialog was opened on. Another tab can change the meeting while it's open, and an id alone
// may then stand for something that the facilitator never saw.
import ./meeting { Meeting }
import ./purchase { Purchase }
import ./request { Request, RequestId }
import ./shelf { ShelfKey }
import ./split { MemberId }

// `terms` is a request's versions and prices. `position` is those, and what one member has said.
// `leaver` is a member's name, savings and refunds, and what the shares are cut from.
// `payers` is an earlier purchase's book, and which of those who paid are still members.
pub type Subject =
  | nothing
  | terms(RequestId)
  | position(RequestId, MemberId)
  | purchase(RequestId)
  | payers(Purchase)
  | name(MemberId)
  | leaver(MemberId)
  | details
  | book
  | everything

pub data Snapshot { subject: Subject, meeting: Meeting, shelved: List<ShelfKey> }

// Other things may have changed, such as someone else's tap.
pub fn Snapshot.is_still_so(self, now: Meeting, shelved: [ShelfKey]) -> Bool {
  match @subject {
    :nothing => true
    :terms(id) => has_same_terms(request_in(@meeting, id), request_in(now, id))
    :position(id, member) => {
      (earlier, later) = (request_in(@meeting, id), request_in(now, id))
      has_same_terms(earlier, later)
        and earlier?.positions.get(member) == later?.positions.get(member)
    }
    :purchase(id) => purchase_in(@meeting, id) == purchase_in(now, id)
    :payers(purchase) => {
      @shelved == shelved and purchase.payments.all((member, _) => {
        @meeting.ledger.roster.members.has(member) == now.ledger.roster.members.has(member)
      })
    }
    :name(member) => @meeting.name_of(member) == now.name_of(member)
    :leaver(member) => leaving_terms(@meeting, member) == leaving_terms(now, member)
    :details => {
      (@meeting.commune, @meeting.date, @meeting.ledger.surplus)
        == (now.commune, now.date, now.ledger.surplus)
    }
    :book => @shelved == shelved
    :everything => @meeting == now and @shelved == shelved
  }
}

fn has_same_terms(earlier: Request?, later: Request?) -> Bool {
  earlier?.wish == later?.wish and earlier?.cheaper == later?.cheaper
}

fn leaving_terms(meeting: Meeting, member: MemberId) -> (Text, Int, Int, Int, Int) {
  ledger = meeting.ledger
  (
    meeting.name_of(member),
    ledger.savings_of(member),
    ledger.refunds_of(member),
    ledger.surplus + ledger.leftover,
    ledger.roster.members.size,
  )
}

fn request_in(meeting: Meeting, id: RequestId) -> Request? {
  meeting.requests.first_where(request => request.id == id)
}

fn purchase_in(meeting: Meeting, id: RequestId) -> Purchase? {
  meeting.ledger.purchases.first_where(purchase => purchase.request.id == id)
}
