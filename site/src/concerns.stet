// What members have said against requests.
import ./request { Request, RequestId, Stance }
import ./split { MemberId }

// An objection, or a member's standing aside.
pub data Concern { request: RequestId, title: Text, member: MemberId, stance: Stance, reason: Text }

pub fn concern_of(request: Request, member: MemberId, stance: Stance) -> Concern {
  Concern {
    request: request.id,
    title: request.title(),
    member,
    stance,
    reason: request.reason_of(member),
  }
}

// The concerns of those who take a stance on a request, in the order that they spoke.
pub fn concerns_about(request: Request, stance: Stance) -> List<Concern> {
  request.positions.keys()
    .filter(member => request.stance_of(member) == stance)
    .map(member => concern_of(request, member, stance))
}
