// The words in which a meeting's claims compare its requests and purchases, and what's been said
// about them, before and after a change. None of this is ever run.
import ./purchase { Purchase }
import ./request { Position, Request, RequestId, Version, Wish, keeps_objections }
import ./split { MemberId }

pub spec fn find(requests: [Request], id: RequestId) -> Request? {
  requests.first_where(request => request.id == id)
}

// Where a member stands on a request, with their reason.
pub spec fn said(requests: [Request], id: RequestId, member: MemberId) -> Position? {
  (try find(requests, id)).positions.get(member)
}

pub spec fn is_cheaper(version: Version?, full: Version) -> Bool {
  if version is some(lesser) { lesser.cost < full.cost }
}

// Every request but one is just as it was.
pub spec fn leaves_the_others(before: [Request], after: [Request], id: RequestId) -> Bool {
  every other: RequestId {
    other == id or identical(find(after, other), find(before, other))
  }
}

// Every request is still there, with the same versions and prices.
pub spec fn keeps_terms(before: [Request], after: [Request]) -> Bool {
  every id: RequestId {
    if find(before, id) is some(earlier) {
      find(after, id) is some(later)
        and later.wish == earlier.wish
        and later.cheaper == earlier.cheaper
    }
  }
}

// Whoever objected to a request still does.
pub spec fn objections_stand(before: [Request], after: [Request]) -> Bool {
  every request in before {
    not request.has_objection()
      or after.any(later => later.id == request.id and keeps_objections(request, later))
  }
}

// Every objection is still there, word for word.
pub spec fn words_stand(before: [Request], after: [Request]) -> Bool {
  every earlier in before {
    every member, position in earlier.positions {
      if position.stance == :objects {
        after.any(later => later.id == earlier.id and later.positions.get(member) == position)
      }
    }
  }
}

// Whoever supports a request now did so before, at this price or a higher one.
pub spec fn adds_no_support(before: [Request], after: [Request]) -> Bool {
  every later in after {
    every member: MemberId {
      if later.stance_of(member) == :supports {
        before.any(earlier => {
          earlier.id == later.id
            and earlier.stance_of(member) == :supports
            and later.cost() <= earlier.cost()
        })
      }
    }
  }
}

// Whoever supports a request now did so before, under this very title.
pub spec fn supports_same_titles(before: [Request], after: [Request]) -> Bool {
  every later in after {
    every member: MemberId {
      if later.stance_of(member) == :supports {
        before.any(earlier => {
          earlier.id == later.id
            and earlier.stance_of(member) == :supports
            and later.title() == earlier.title()
        })
      }
    }
  }
}

// Its supporters have to be asked again just if `is_due`. All else that was said carries over.
pub spec fn asks_again_if(is_due: Bool, earlier: Request, later: Request) -> Bool {
  every member: MemberId {
    if is_due and earlier.stance_of(member) == :supports {
      not later.positions.has(member)
    } else {
      later.positions.get(member) == earlier.positions.get(member)
    }
  }
}

pub spec fn keeps_what_is_said(before: [Request], after: [Request]) -> Bool {
  every id: RequestId {
    every member: MemberId { said(after, id, member) == said(before, id, member) }
  }
}

// Nothing that anyone has said changes, apart from one member's position on one request.
pub spec fn changes_one_position(
  before: [Request],
  after: [Request],
  id: RequestId,
  member: MemberId,
) -> Bool {
  every other_id: RequestId {
    every other: MemberId {
      (other_id == id and other == member)
        or said(after, other_id, other) == said(before, other_id, other)
    }
  }
}

// If it was asked for by the name that `was` a member's, it has the one that they have `now`. Any
// other proposer stays, and so does all else about it.
pub spec fn follows_name(earlier: Request, later: Request, was: Str, now: Str) -> Bool {
  later.wish.proposer == (if earlier.wish.proposer == was { now } else { earlier.wish.proposer })
    and Wish { ..later.wish, proposer: earlier.wish.proposer } == earlier.wish
    and later.id == earlier.id
    and later.cheaper == earlier.cheaper
    and later.stage == earlier.stage
    and identical(later.positions, earlier.positions)
}

pub spec fn purchase_follows_name(earlier: Purchase, later: Purchase, was: Str, now: Str) -> Bool {
  follows_name(earlier.request, later.request, was, now)
    and follows_name(earlier.agreed(), later.agreed(), was, now)
    and identical(later.payments, earlier.payments)
}

// A request whose id is new to a list can go anywhere in it, and the others are found as before.
pub proof fn inserting_hides_nothing(requests: [Request], place: Size, request: Request) {
  require place <= requests.size and find(requests, request.id) is none
  claim every id: RequestId {
    identical(
      find(requests[..place] + [request] + requests[place..], id),
      if id == request.id { some(request) } else { find(requests, id) },
    )
  }
}
