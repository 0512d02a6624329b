// Writes up a meeting. The screen, the printout and the text file all show this one document.
import json { Json }
import time { Date }
import ./concerns { objections, reservations }
import ./ledger { Ledger }
import ./meeting { Meeting }
import ./money { dollars }
import ./payers { Payers, describe_refund }
import ./record { refunds_in }
import ./request { Request }
import ./roster { Roster }
import ./wording {
  describe_leavers_money, describe_replaced, describe_resolution, describe_shares, describe_waiting,
  listed, names_with, sentence, stance_phrase,
}

pub data Entry { headline: Text, details: List<Text> = [] }
pub data Section { heading: Text, entries: List<Entry>, is_numbered: Bool = false }
pub data Minutes { title: Text, date: Text, opening: Text, sections: List<Section> }
pub Minutes is Json

// `write_date` gives a date as the reader would write it.
pub fn write_minutes(meeting: Meeting, write_date: fn(Date) -> Text) -> Minutes {
  ledger = meeting.ledger
  sections: List<Section> = [
    Section {
      heading: "What was decided",
      entries: List.filled_by(meeting.events.size, at => describe_event(meeting, at, write_date)),
      is_numbered: true,
    },
    Section { heading: "Funded requests", entries: funded_entries(ledger) },
    Section { heading: "Concerns to discuss", entries: concern_entries(meeting) },
    Section {
      heading: "Still in the queue",
      entries: meeting.at_stage(:queued).map(request => Entry { headline: priced(request) }),
    },
    Section { heading: "What each member has left", entries: balance_entries(ledger) },
  ]

  Minutes {
    title: "{meeting.commune}: minutes of the surplus meeting",
    date: write_date(meeting.date),
    opening: describe_money(ledger),
    sections: sections.filter(section => not section.entries.is_empty()),
  }
}

fn describe_money(ledger: Ledger) -> Text {
  whole = if not ledger.refunds.is_empty() {
    "{dollars(ledger.total())}, counting all that was carried over and {dollars(ledger.total_refunded())} of refunds"
  } else if ledger.carried_over() == 0 {
    "the surplus"
  } else {
    "{dollars(ledger.total())}, counting all that was carried over"
  }

  var text = "{describe_shares(ledger)} Of {whole}, {dollars(ledger.total_spent())} is spent and {dollars(ledger.unspent())} is left."
  if describe_waiting(ledger) is some(waiting) { text.add(" {waiting}") }
  text
}

pub fn Minutes.as_text(self) -> Text {
  var text = "{@title}\n{@date}\n\n{@opening}\n"
  for section in @sections {
    text.add("\n{section.heading}\n")
    for at, entry in section.entries {
      bullet = if section.is_numbered { "{at + 1}. " } else { "- " }
      text.add("{bullet}{entry.headline}\n")
      for detail in entry.details { text.add("{" ".repeat(bullet.size)}{detail}\n") }
    }
  }

  text
}

// Names the step from one meeting to the other, by the line that it added to the minutes.
pub fn describe_change(before: Meeting, after: Meeting) -> Text {
  added = after.events[min(before.events.size, after.events.size)..]
  is_one_step = added is [_] | [:removed(_), :shares_changed(..)]
  if is_one_step and after.events == before.events + added {
    "“{describe_event(after, before.events.size, _ => "").headline}”"
  } else {
    "the last change"
  }
}

// A refund and a removal are each told as they happened, whichever came first.
fn describe_event(meeting: Meeting, at: Size, write_date: fn(Date) -> Text) -> Entry {
  (ledger, roster) = (meeting.ledger, meeting.ledger.roster)
  match meeting.events[at] {
    :funded(purchase) => Entry {
      headline: "Funded: {priced(purchase.request)}",
      details: debate(purchase.request, roster)
        + ["Paid: {Payers.of(purchase, roster).amounts()}."],
    }
    :withdrawn(purchase) => Entry {
      headline: "Withdrawn: {priced(purchase.request)}",
      details: ["Returned: {Payers.of(purchase, roster).amounts()}."],
    }
    :corrected(correction) => {
      (before, after) = (correction.before.request, correction.after.request)
      Entry {
        headline: "Corrected: {after.title()}, from {dollars(before.cost())} to {dollars(after.cost())}",
        details: ["Now paid: {Payers.of(correction.after, roster).amounts()}."],
      }
    }
    :refunded(refund) => {
      (members, leavers) = Payers.of(refund.purchase, roster).parted_by(member => {
        roster.members.has(member) or meeting.events[at..].has(:removed(member))
      })

      Entry {
        headline: "Withdrawn: {priced(refund.purchase.request)}",
        details: ["It was funded at the meeting of {write_date(refund.funded_on)}."]
          + describe_refund("Returned", members, leavers),
      }
    }
    :held(request) => unfunded("Held", request, roster)
    :set_aside(request) => unfunded("Set aside", request, roster)
    :dropped(request) => unfunded("Dropped", request, roster)
    :resolved(resolution) => Entry {
      headline: "Objection resolved: {resolution.title}",
      details: [describe_resolution(resolution, roster)],
    }
    :shares_changed(before, after) => Entry {
      headline: "Each share changed from {dollars(before)} to {dollars(after)}",
    }
    :removed(member) => {
      refunds = refunds_in(meeting.events[..at]).sum(refund => refund.purchase.paid_by(member))
      Entry {
        headline: "Removed: {roster.name_of(member)}",
        details: [describe_leavers_money(ledger.savings_of(member), refunds)],
      }
    }
  }
}

fn unfunded(outcome: Str, request: Request, roster: Roster) -> Entry {
  Entry { headline: "{outcome}: {priced(request)}", details: debate(request, roster) }
}

fn priced(request: Request) -> Text { "{request.title()}, {dollars(request.cost())}" }

// Who asked for a request, and where each member stood.
fn debate(request: Request, roster: Roster) -> List<Text> {
  var lines = List<Text>()
  wish = request.wish
  if not wish.proposer.is_empty() { lines.push(sentence("Asked for by {wish.proposer}")) }
  if describe_replaced(request) is some(replaced) { lines.push(replaced) }

  supporters = names_with(:supports, request, roster)
  if not supporters.is_empty() { lines.push(sentence("Supported by {listed(supporters)}")) }
  for member, position in request.positions {
    if position.stance == :supports { continue }
    lines.push(voiced(roster.name_of(member), stance_phrase(position.stance), position.reason))
  }

  lines
}

fn voiced(name: Str, phrase: Str, reason: Str) -> Text {
  if reason.is_empty() { "{name} {phrase}." } else { "{name} {phrase}: {sentence(reason)}" }
}

fn funded_entries(ledger: Ledger) -> List<Entry> {
  ledger.purchases.map(purchase => Entry { headline: priced(purchase.request) })
}

fn concern_entries(meeting: Meeting) -> List<Entry> {
  (objections(meeting) + reservations(meeting)).map(topic => Entry {
    headline: priced(topic.request),
    details: topic.concerns.map(concern => {
      voiced(meeting.name_of(concern.member), stance_phrase(concern.stance), concern.reason)
    }),
  })
}

fn balance_entries(ledger: Ledger) -> List<Entry> {
  ledger.roster.members.map((member, name) => {
    refunds = if ledger.refunds.is_empty() {
      ""
    } else {
      ", refunds {dollars(ledger.refunds_of(member))}"
    }

    Entry {
      headline: "{name}: {dollars(ledger.left(member))}",
      details: [
        "Savings {dollars(ledger.savings_of(member))}{refunds}, share {dollars(ledger.share())}, paid {dollars(ledger.paid_by(member))}.",
      ],
    }
  })
}
