// What members have said against requests.
import ./event { Resolution }
import ./meeting { Meeting }
import ./request { Position, Request, RequestId, Stance }
import ./split { MemberId }

// An objection, or a member's standing aside.
pub data Concern { request: RequestId, title: Text, member: MemberId, stance: Stance, reason: Text }

// The member did say this about this request, in these words.
spec fn is_voiced(concern: Concern, request: Request) -> Bool {
  concern.request == request.id
    and concern.title == request.title()
    and request.positions.get(concern.member)
      == Position { stance: concern.stance, reason: concern.reason }
}

pub fn concern_of(request: Request, member: MemberId, stance: Stance) -> Concern {
  Concern {
    request: request.id,
    title: request.title(),
    member,
    stance,
    reason: request.reason_of(member),
  }
}

// The concerns of those who take a stance on a request, in the order that they spoke.
pub fn concerns_about(request: Request, stance: Stance) -> List<Concern> {
  claim every member, position in request.positions {
    result.any(concern => concern.member == member) == (position.stance == stance)
  }

  claim every concern in result { concern.stance == stance and is_voiced(concern, request) }

  request.positions.keys()
    .filter(member => request.stance_of(member) == stance)
    .map(member => concern_of(request, member, stance))
}

// A request, and the concerns about it that want discussing.
pub data Topic { request: Request, concerns: List<Concern> }

spec fn lists(topics: [Topic], request: Request, member: MemberId) -> Bool {
  topics.any(topic => {
    identical(topic.request, request)
      and topic.concerns.any(concern => concern.member == member and is_voiced(concern, request))
  })
}

spec fn is_from_members(topics: [Topic], meeting: Meeting) -> Bool {
  every topic in topics {
    every concern in topic.concerns { meeting.ledger.roster.members.has(concern.member) }
  }
}

pub fn objections(meeting: Meeting) -> List<Topic> {
  // Every unresolved objection is listed in its own words, wherever its request stands.
  claim every request in meeting.requests {
    every member, position in request.positions {
      if position.stance == :objects { lists(result, request, member) }
    }
  }

  // Nothing else is.
  claim every topic in result {
    meeting.requests.any(request => identical(request, topic.request))
      and every concern in topic.concerns {
        concern.stance == :objects and is_voiced(concern, topic.request)
      }
  }

  claim is_from_members(result, meeting)

  topics(meeting.requests, request => concerns_about(request, :objects))
}

// Standing aside is only a concern if the member gave a reason. It's still one after a purchase,
// for as long as they're a member.
pub fn reservations(meeting: Meeting) -> List<Topic> {
  claim every request in meeting.requests { lists_reservations(result, request, meeting) }
  claim every purchase in meeting.ledger.purchases {
    lists_reservations(result, purchase.request, meeting)
  }

  // Nothing else is listed, and so nothing of a leaver's.
  claim is_from_members(result, meeting)
  claim every topic in result {
    (meeting.requests.any(request => identical(request, topic.request))
        or meeting.ledger.purchases.any(purchase => identical(purchase.request, topic.request)))
      and every concern in topic.concerns {
        concern.stance == :stands_aside
          and concern.reason != ""
          and is_voiced(concern, topic.request)
      }
  }

  requests = meeting.ledger.purchases.map(purchase => purchase.request) + meeting.requests
  topics(requests, request => {
    concerns_about(request, :stands_aside).filter(concern => {
      not concern.reason.is_empty() and meeting.ledger.roster.members.has(concern.member)
    })
  })
}

spec fn lists_reservations(topics: [Topic], request: Request, meeting: Meeting) -> Bool {
  every member, position in request.positions {
    if position.stance == :stands_aside
        and position.reason != ""
        and meeting.ledger.roster.members.has(member) {
      lists(topics, request, member)
    }
  }
}

fn topics(requests: [Request], concerns_of: fn(Request) -> List<Concern>) -> List<Topic> {
  requests
    .map(request => Topic { request, concerns: concerns_of(request) })
    .filter(topic => not topic.concerns.is_empty())
}

pub fn count_concerns(meeting: Meeting) -> Int {
  (objections(meeting) + reservations(meeting)).sum(topic => topic.concerns.size)
}

pub fn resolutions(meeting: Meeting) -> List<Resolution> {
  meeting.events.filter_map(event => if event is :resolved(resolution) {
    some(resolution)
  } else {
    none
  })
}
