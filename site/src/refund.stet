// An earlier meeting's purchase, which a later one has withdrawn.
import json { Json }
import time { Date }
import ./purchase { Purchase }
import ./request { RequestId }

// `meeting` is the place in the book of the one that funded it, and `funded_on` is that one's date.
pub data Refund { meeting: Size, funded_on: Date, purchase: Purchase }
pub Refund is Json

// Names one purchase, among those of every meeting.
pub type PurchaseId = (Size, RequestId)

pub fn Refund.id(self) -> PurchaseId { (@meeting, @purchase.request.id) }
