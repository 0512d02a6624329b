// What members have said against requests.
import ./meeting { Meeting, Resolution }
import ./request { Request, RequestId, Stance }
import ./split { MemberId }

// An objection, or a member's standing aside.
pub data Concern { request: RequestId, title: Text, member: MemberId, stance: Stance, reason: Text }

pub fn concern_of(request: Request, member: MemberId, stance: Stance) -> Concern {
  Concern {
    request: request.id,
    title: request.title(),
    member,
    stance,
    reason: request.reason_of(member),
  }
}

// The concerns of those who take a stance on a request, in the order that they spoke.
pub fn concerns_about(request: Request, stance: Stance) -> List<Concern> {
  claim every member, position in request.positions {
    result.any(concern => concern.member == member) == (position.stance == stance)
  }

  request.positions.keys()
    .filter(member => request.stance_of(member) == stance)
    .map(member => concern_of(request, member, stance))
}

// A request, and the concerns about it that want discussing.
pub data Topic { request: Request, concerns: List<Concern> }

pub fn objections(meeting: Meeting) -> List<Topic> {
  topics(meeting.requests, request => concerns_about(request, :objects))
}

// Standing aside is only a concern if the member gave a reason. It's still one after a purchase.
pub fn reservations(meeting: Meeting) -> List<Topic> {
  requests = meeting.ledger.purchases.map(purchase => purchase.request) + meeting.requests
  topics(requests, request => {
    concerns_about(request, :stands_aside).filter(concern => not concern.reason.is_empty())
  })
}

fn topics(requests: [Request], concerns_of: fn(Request) -> List<Concern>) -> List<Topic> {
  requests
    .map(request => Topic { request, concerns: concerns_of(request) })
    .filter(topic => not topic.concerns.is_empty())
}

pub fn count_concerns(meeting: Meeting) -> Int {
  (objections(meeting) + reservations(meeting)).sum(topic => topic.concerns.size)
}

pub fn resolutions(meeting: Meeting) -> List<Resolution> {
  meeting.events.filter_map(event => if event is :resolved(resolution) {
    some(resolution)
  } else {
    none
  })
}
