// A meeting that has closed, as the book keeps it.
import json { Json }
import time { Date }
import ./ledger { Ledger }
import ./meeting { Meeting }
import ./minutes { Minutes }
import ./purchase { Purchase }
import ./split { MemberId }

// What became of a meeting's money. `withdrawn` has the purchases that it both funded and withdrew,
// and `removed` has the members who left during it.
pub data Accounts { date: Date, ledger: Ledger, withdrawn: List<Purchase>, removed: List<MemberId> }

pub fn Accounts.of(meeting: Meeting) -> Accounts {
  claim result.date == meeting.date and identical(result.ledger, meeting.ledger)

  Accounts {
    date: meeting.date,
    ledger: meeting.ledger,
    withdrawn: meeting.events.filter_map(event => if event is :withdrawn(purchase) {
      some(purchase)
    } else {
      none
    }),
    removed: meeting.events.filter_map(event => if event is :removed(member) {
      some(member)
    } else {
      none
    }),
  }
}

// The minutes are kept as they were written, so that no new name, language or release can reword
// them. Nothing can change a past meeting.
pub type PastMeeting { pub readonly accounts: Accounts, pub readonly minutes: Minutes }

pub PastMeeting is Json

pub fn PastMeeting.new(meeting: Meeting, minutes: Minutes) -> PastMeeting {
  claim identical(result.minutes, minutes) and identical(result.accounts.ledger, meeting.ledger)

  PastMeeting { accounts: Accounts.of(meeting), minutes }
}
