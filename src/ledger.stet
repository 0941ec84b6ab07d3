// Every grace period that has been listed, with its notices and their reports. It's saved between
// runs, so that neither a rotated mailbox nor a shorter list loses a pause or a report.
part ledger_claims

import json { Json }
import ./addresses
import ./grace { Grace }
import ./instant { Instant }
import ./notice { Notice }
import ./warnings { Warning }

pub data Ledger { graces: List<Grace> = [] }

pub Ledger is Json { is_saved = true }

// A grace period that's on this run's list, by its position in the ledger.
pub data Listed { index: Size, fallback: Text? = none }

pub data ChangedDeadline { user: Text, message_id: Text, recorded: Instant }

// Makes these the warnings that count, and returns their grace periods in the list's order.
pub fn Ledger.set_warnings(edit self, listed_warnings: [Warning]) -> List<Listed> {
  claim fails == any warning in listed_warnings { has_new_deadline(warning, old self) }
  claim if fails { self == old self }

  // No saved pause or report is lost or changed, and none is made up.
  claim @has_same_history_as(old self)

  // The warnings that count are the list's, and no others.
  claim if succeeds { counts_only(self, listed_warnings) }
  claim if succeeds {
    every warning in listed_warnings {
      any entry in result {
        entry.index < @graces.size and has_warning(@graces[entry.index], warning)
      }
    }
  }

  // No grace period is returned twice, or with someone else's fallback address.
  claim if succeeds { @has_each_once(result) }
  claim if succeeds {
    every entry in result { is_entry_from(entry, self, listed_warnings) }
  }

  @check_deadlines(listed_warnings)

  var indexes = Map<(Text, Instant), Size>()
  for index, edit period in @graces {
    invariant is_index_of(indexes, old self)
    invariant is_withdrawn_before(index, indexes, self, old self)

    indexes[(period.user, period.deadline)] = index
    withdraw_warnings(edit period.notices)
  }

  var listed = Map<Size, Listed>()
  for done, warning in listed_warnings {
    invariant is_index_of(indexes, self)
    invariant every period in old @graces { indexes.has((period.user, period.deadline)) }
    invariant @has_same_history_as(old self)
    invariant counts_only(self, listed_warnings)
    invariant every at, entry in listed {
      entry.index == at and is_entry_from(entry, self, listed_warnings)
    }

    invariant every earlier in listed_warnings[..done] {
      any at, _ in listed { at < @graces.size and has_warning(@graces[at], earlier) }
    }

    index = indexes.get_or_insert((warning.user, warning.deadline), @graces.size)
    if index == @graces.size { @graces.push(Grace.new(warning.user, warning.deadline)) }
    put_warning(edit @graces[index].notices, warning)

    edit entry = listed.get_or_insert(index, Listed { index })
    entry.fallback = warning.fallback else entry.fallback
  }

  listed.values()
}

fn withdraw_warnings(edit notices: List<Notice>) {
  claim has_same_reports(notices, old notices)
    and every sent in notices { sent.kind is not :warning }

  for edit sent in notices {
    if sent.kind is :warning { sent.kind = :withdrawn }
  }
}

// If our own new deadlines were copied back into the list, each pause would be added again.
fn Ledger.check_deadlines(self, listed_warnings: [Warning]) {
  claim fails == any warning in listed_warnings { has_new_deadline(warning, self) }

  var deadlines = Map<(Text, Text), List<Instant>>()
  for at, period in @graces {
    invariant has_deadlines_before(deadlines, self, at, 0)

    for number, sent in period.notices {
      invariant has_deadlines_before(deadlines, self, at, number)

      deadlines.get_or_insert((period.user, sent.message_id), []).push(period.deadline)
    }
  }

  for done, warning in listed_warnings {
    invariant every earlier in listed_warnings[..done] { not has_new_deadline(earlier, self) }

    prove every period in @graces {
      if has_mail(period, warning.user, warning.message_id) {
        deadlines.get((warning.user, warning.message_id)) is some(found)
          and found.has(period.deadline)
      }
    }

    known = deadlines.get((warning.user, warning.message_id)) else continue
    prove known.has(known[0])
    if not known.has(warning.deadline) {
      fail ChangedDeadline {
        user: warning.user,
        message_id: warning.message_id,
        recorded: known[0],
      }
    }
  }
}

// The list has the last word on a warning, apart from the reports that we've read.
fn put_warning(edit notices: List<Notice>, warning: Warning) {
  claim has_same_reports(notices, old notices)
  claim any sent in notices { is_as_listed(sent, warning) }
  claim every number, sent in notices {
    is_as_listed(sent, warning) or (number < (old notices).size and sent == (old notices)[number])
  }

  listed = Notice {
    kind: :warning,
    message_id: warning.message_id,
    envelope_id: warning.envelope_id,
    recipient: warning.address,
    sent_at: warning.sent_at,
    accepted_at: if warning.was_accepted { warning.sent_at } else { none },
  }

  known = notices.find_where(sent => {
    sent.message_id == warning.message_id and sent.is_to(warning.address)
  })

  if known is some(at) {
    notices[at] = Notice { ..listed, events: copy notices[at].events }
  } else {
    notices.push(listed)
  }
}

pub fn Ledger.update_clocks(edit self, listed: [Listed], now: Instant) {
  claim @only_adds_time_to(old self) and @is_up_to_date(listed, now)

  // A listed user gets no more than the time that they weren't told, and nobody else gets any.
  claim every at, period in old @graces {
    @graces[at] == period
      or ((any entry in listed { entry.index == at }) and is_exact(@graces[at], period, now))
  }

  for entry in listed { @graces[entry.index].update_clock(now) }
}

pub fn Ledger.encode(self) -> Text { json.pretty(json.encode(self)) + "\n" }

pub fn decode(saved: [u8]) -> Ledger { json.decode_saved<Ledger>(saved) }
