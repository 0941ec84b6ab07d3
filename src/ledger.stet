// Every grace period that has been listed, with its notices and their reports. It's saved between
// runs, so that neither a rotated mailbox nor a shorter list loses anything.
import json { Json }
import ./grace { Grace }
import ./instant { Instant }
import ./notice { Notice }
import ./warnings { Warning }

pub data Ledger { graces: List<Grace> = [] }

pub Ledger is Json { is_saved = true }

pub spec fn Ledger.only_adds_reports_to(self, earlier: Ledger) -> Bool {
  @graces.size == earlier.graces.size and every at, period in earlier.graces {
    @graces[at].has_clock_of(period)
      and @graces[at].notices.size == period.notices.size
      and every number, sent in period.notices {
        @graces[at].notices[number].only_adds_reports_to(sent)
      }
  }
}

// A grace period that's on this run's list, by its position in the ledger.
pub data Listed { index: Size, fallback: Text? = none }

pub data ChangedDeadline { user: Text, message_id: Text, recorded: Instant }

// Makes these the warnings that count, and returns their grace periods in the list's order.
pub fn Ledger.set_warnings(edit self, listed_warnings: [Warning]) -> List<Listed> {
  @check_deadlines(listed_warnings)

  var indexes = Map<(Text, Instant), Size>()
  for index, edit period in @graces {
    indexes[(period.user, period.deadline)] = index
    for edit sent in period.notices {
      if sent.kind is :warning { sent.kind = :withdrawn }
    }
  }

  var listed = Map<Size, Listed>()
  for warning in listed_warnings {
    index = indexes.get_or_insert((warning.user, warning.deadline), @graces.size)
    if index == @graces.size { @graces.push(Grace.new(warning.user, warning.deadline)) }
    put_warning(edit @graces[index].notices, warning)

    edit entry = listed.get_or_insert(index, Listed { index })
    entry.fallback = warning.fallback else entry.fallback
  }

  listed.values()
}

// If our own new deadlines were copied back into the list, each pause would be added again.
fn Ledger.check_deadlines(self, listed_warnings: [Warning]) {
  var deadlines = Map<(Text, Text), List<Instant>>()
  for period in @graces {
    for sent in period.notices {
      deadlines.get_or_insert((period.user, sent.message_id), []).push(period.deadline)
    }
  }

  for warning in listed_warnings {
    known = deadlines.get((warning.user, warning.message_id)) else continue
    if not known.has(warning.deadline) {
      fail ChangedDeadline {
        user: warning.user,
        message_id: warning.message_id,
        recorded: known[0],
      }
    }
  }
}

// The list has the last word on a warning, apart from the reports that we've read.
fn put_warning(edit notices: List<Notice>, warning: Warning) {
  listed = Notice {
    kind: :warning,
    message_id: warning.message_id,
    envelope_id: warning.envelope_id,
    recipient: warning.address,
    sent_at: warning.sent_at,
    accepted_at: if warning.was_accepted { warning.sent_at } else { none },
  }

  known = notices.find_where(sent => {
    sent.message_id == warning.message_id and sent.is_to(warning.address)
  })

  if known is some(at) {
    notices[at] = Notice { ..listed, events: copy notices[at].events }
  } else {
    notices.push(listed)
  }
}

pub fn Ledger.encode(self) -> Text { json.pretty(json.encode(self)) + "\n" }

pub fn decode(saved: [u8]) -> Ledger { json.decode_saved<Ledger>(saved) }
