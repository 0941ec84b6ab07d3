// Every grace period that has been listed, with its notices and their reports. It's saved between
// runs, so that neither a rotated mailbox nor a shorter list loses anything.
import json { Json }
import ./addresses
import ./grace { Grace }
import ./instant { Instant }
import ./notice { Notice }
import ./warnings { Warning }

pub data Ledger { graces: List<Grace> = [] }

pub Ledger is Json { is_saved = true }

pub spec fn Ledger.only_adds_reports_to(self, earlier: Ledger) -> Bool {
  @graces.size == earlier.graces.size and every at, period in earlier.graces {
    @graces[at].has_clock_of(period)
      and @graces[at].notices.size == period.notices.size
      and every number, sent in period.notices {
        @graces[at].notices[number].only_adds_reports_to(sent)
      }
  }
}

// Whether this ledger has all the time that the earlier one gave, and all of its reports.
pub spec fn Ledger.keeps(self, earlier: Ledger) -> Bool {
  @graces.size >= earlier.graces.size and every at, period in earlier.graces {
    @graces[at].keeps_time_of(period)
      and @graces[at].notices.size >= period.notices.size
      and every number, sent in period.notices {
        every event in sent.events { @graces[at].notices[number].events.has(event) }
      }
  }
}

// Whether this warning counts in a grace period whose clock is up to date.
pub spec fn Ledger.covers(self, warning: Warning, now: Instant) -> Bool {
  any period in @graces { has_warning(period, warning) and period.is_up_to_date(now) }
}

// A grace period that's on this run's list, by its position in the ledger.
pub data Listed { index: Size, fallback: Text? = none }

pub data ChangedDeadline { user: Text, message_id: Text, recorded: Instant }

spec fn is_for(warning: Warning, period: Grace) -> Bool {
  warning.user == period.user and warning.deadline == period.deadline
}

// Whether the notice is this warning, just as the list gives it.
spec fn is_as_listed(sent: Notice, warning: Warning) -> Bool {
  sent.kind is :warning
    and sent.message_id == warning.message_id
    and sent.envelope_id == warning.envelope_id
    and sent.recipient == warning.address
    and sent.sent_at == warning.sent_at
    and sent.accepted_at == if warning.was_accepted { warning.sent_at } else { none }
}

spec fn is_same_mail(sent: Notice, message_id: Str, address: Str) -> Bool {
  sent.message_id == message_id
    and (sent.recipient == address or addresses.are_same(sent.recipient, address))
}

// Whether each of the earlier notices is still there with just its own reports, and any new one has
// none.
spec fn has_same_reports(notices: [Notice], earlier: [Notice]) -> Bool {
  notices.size >= earlier.size and every number, sent in notices {
    if number < earlier.size {
      is_same_mail(sent, earlier[number].message_id, earlier[number].recipient)
        and sent.events == earlier[number].events
        and (sent.kind is :warning
          or sent == earlier[number]
          or (earlier[number].kind is :warning
            and sent == Notice { ..earlier[number], kind: :withdrawn }))
    } else {
      sent.events.is_empty() and sent.kind is :warning and every known in earlier {
        known.message_id != sent.message_id
          or not addresses.are_same(known.recipient, sent.recipient)
      }
    }
  }
}

pub spec fn Ledger.has_same_history_as(self, earlier: Ledger) -> Bool {
  @graces.size >= earlier.graces.size and every at, period in @graces {
    if at < earlier.graces.size {
      period.has_clock_of(earlier.graces[at])
        and has_same_reports(period.notices, earlier.graces[at].notices)
    } else {
      period.paused_seconds == 0
        and period.paused_from == period.deadline
        and has_same_reports(period.notices, [])
        and every known in earlier.graces {
          known.user != period.user or known.deadline != period.deadline
        }
    }
  }
}

spec fn counts_only(book: Ledger, listed_warnings: [Warning]) -> Bool {
  every period in book.graces {
    every sent in period.notices {
      sent.kind is not :warning or any warning in listed_warnings {
        is_for(warning, period) and is_as_listed(sent, warning)
      }
    }
  }
}

pub spec fn has_warning(period: Grace, warning: Warning) -> Bool {
  is_for(warning, period) and any sent in period.notices {
    sent.kind is :warning and is_same_mail(sent, warning.message_id, warning.address)
  }
}

// Whether each entry is a different grace period of this ledger.
pub spec fn Ledger.has_each_once(self, listed: [Listed]) -> Bool {
  every at, entry in listed {
    entry.index < @graces.size and every before in 0..at { listed[before].index != entry.index }
  }
}

spec fn is_entry_from(entry: Listed, book: Ledger, listed_warnings: [Warning]) -> Bool {
  entry.index < book.graces.size and any warning in listed_warnings {
    is_for(warning, book.graces[entry.index]) and warning.fallback == entry.fallback
  }
}

spec fn has_mail(period: Grace, user: Str, message_id: Str) -> Bool {
  period.user == user and any sent in period.notices { sent.message_id == message_id }
}

// Whether the ledger knows this warning, but only with other deadlines.
spec fn has_new_deadline(warning: Warning, book: Ledger) -> Bool {
  (any period in book.graces { has_mail(period, warning.user, warning.message_id) })
    and every period in book.graces {
      not has_mail(period, warning.user, warning.message_id) or period.deadline != warning.deadline
    }
}

// Makes these the warnings that count, and returns their grace periods in the list's order.
pub fn Ledger.set_warnings(edit self, listed_warnings: [Warning]) -> List<Listed> {
  claim fails == any warning in listed_warnings { has_new_deadline(warning, old self) }
  claim if fails { self == old self }

  // No saved pause or report is lost or changed, and none is made up.
  claim @has_same_history_as(old self)

  // The warnings that count are the list's, and no others.
  claim if succeeds { counts_only(self, listed_warnings) }
  claim if succeeds {
    every warning in listed_warnings {
      any entry in result {
        entry.index < @graces.size and has_warning(@graces[entry.index], warning)
      }
    }
  }

  // No grace period is returned twice, or with someone else's fallback address.
  claim if succeeds { @has_each_once(result) }
  claim if succeeds {
    every entry in result { is_entry_from(entry, self, listed_warnings) }
  }

  @check_deadlines(listed_warnings)

  var indexes = Map<(Text, Instant), Size>()
  for index, edit period in @graces {
    invariant is_index_of(indexes, old self)
    invariant every at in 0..index {
      indexes.has(((old @graces)[at].user, (old @graces)[at].deadline))
    }

    invariant every at in 0..index {
      @graces[at].has_clock_of((old @graces)[at])
        and has_same_reports(@graces[at].notices, (old @graces)[at].notices)
        and every sent in @graces[at].notices { sent.kind is not :warning }
    }

    invariant every at in index..@graces.size { @graces[at] == (old @graces)[at] }

    indexes[(period.user, period.deadline)] = index
    withdraw_warnings(edit period.notices)
  }

  var listed = Map<Size, Listed>()
  for done, warning in listed_warnings {
    invariant is_index_of(indexes, self)
    invariant every period in old @graces { indexes.has((period.user, period.deadline)) }
    invariant @has_same_history_as(old self)
    invariant counts_only(self, listed_warnings)
    invariant every at, entry in listed {
      entry.index == at and is_entry_from(entry, self, listed_warnings)
    }

    invariant every earlier in listed_warnings[..done] {
      any at, _ in listed { at < @graces.size and has_warning(@graces[at], earlier) }
    }

    index = indexes.get_or_insert((warning.user, warning.deadline), @graces.size)
    if index == @graces.size { @graces.push(Grace.new(warning.user, warning.deadline)) }
    put_warning(edit @graces[index].notices, warning)

    edit entry = listed.get_or_insert(index, Listed { index })
    entry.fallback = warning.fallback else entry.fallback
  }

  listed.values()
}

spec fn is_index_of(indexes: Map<(Text, Instant), Size>, book: Ledger) -> Bool {
  every key, at in indexes {
    at < book.graces.size and key == (book.graces[at].user, book.graces[at].deadline)
  }
}

fn withdraw_warnings(edit notices: List<Notice>) {
  claim has_same_reports(notices, old notices)
    and every sent in notices { sent.kind is not :warning }

  for edit sent in notices {
    if sent.kind is :warning { sent.kind = :withdrawn }
  }
}

// If our own new deadlines were copied back into the list, each pause would be added again.
fn Ledger.check_deadlines(self, listed_warnings: [Warning]) {
  claim fails == any warning in listed_warnings { has_new_deadline(warning, self) }

  var deadlines = Map<(Text, Text), List<Instant>>()
  for at, period in @graces {
    invariant every _, known in deadlines { not known.is_empty() }
    invariant every key: (Text, Text), deadline: Instant {
      (deadlines.get(key) is some(known) and known.has(deadline)) == any earlier in @graces[..at] {
        has_mail(earlier, key.0, key.1) and earlier.deadline == deadline
      }
    }

    for number, sent in period.notices {
      invariant every _, known in deadlines { not known.is_empty() }
      invariant every key: (Text, Text), deadline: Instant {
        (deadlines.get(key) is some(known) and known.has(deadline))
          == ((any earlier in @graces[..at] {
            has_mail(earlier, key.0, key.1) and earlier.deadline == deadline
          })
            or (key.0 == period.user
              and deadline == period.deadline
              and any done in period.notices[..number] { done.message_id == key.1 }))
      }

      deadlines.get_or_insert((period.user, sent.message_id), []).push(period.deadline)
    }
  }

  for done, warning in listed_warnings {
    invariant every earlier in listed_warnings[..done] { not has_new_deadline(earlier, self) }

    prove every period in @graces {
      if has_mail(period, warning.user, warning.message_id) {
        deadlines.get((warning.user, warning.message_id)) is some(found)
          and found.has(period.deadline)
      }
    }

    known = deadlines.get((warning.user, warning.message_id)) else continue
    prove known.has(known[0])
    if not known.has(warning.deadline) {
      fail ChangedDeadline {
        user: warning.user,
        message_id: warning.message_id,
        recorded: known[0],
      }
    }
  }
}

// The list has the last word on a warning, apart from the reports that we've read.
fn put_warning(edit notices: List<Notice>, warning: Warning) {
  claim has_same_reports(notices, old notices)
  claim any sent in notices { is_as_listed(sent, warning) }
  claim every number, sent in notices {
    is_as_listed(sent, warning) or (number < (old notices).size and sent == (old notices)[number])
  }

  listed = Notice {
    kind: :warning,
    message_id: warning.message_id,
    envelope_id: warning.envelope_id,
    recipient: warning.address,
    sent_at: warning.sent_at,
    accepted_at: if warning.was_accepted { warning.sent_at } else { none },
  }

  known = notices.find_where(sent => {
    sent.message_id == warning.message_id and sent.is_to(warning.address)
  })

  if known is some(at) {
    notices[at] = Notice { ..listed, events: copy notices[at].events }
  } else {
    notices.push(listed)
  }
}

// Whether the two have the same grace periods and notices, and no pause here is shorter.
pub spec fn Ledger.only_adds_time_to(self, earlier: Ledger) -> Bool {
  @graces.size == earlier.graces.size and every at, period in earlier.graces {
    @graces[at].keeps_time_of(period) and @graces[at].notices == period.notices
  }
}

pub spec fn Ledger.is_up_to_date(self, listed: [Listed], now: Instant) -> Bool {
  every entry in listed {
    entry.index < @graces.size and @graces[entry.index].is_up_to_date(now)
  }
}

spec fn is_exact(period: Grace, earlier: Grace, now: Instant) -> Bool {
  period.paused_seconds
    == max(earlier.paused_seconds, (period.told_at() else now) - period.paused_from)
}

pub fn Ledger.update_clocks(edit self, listed: [Listed], now: Instant) {
  claim @only_adds_time_to(old self) and @is_up_to_date(listed, now)

  // A listed user gets no more than the time that they weren't told, and nobody else gets any.
  claim every at, period in old @graces {
    @graces[at] == period
      or ((any entry in listed { entry.index == at }) and is_exact(@graces[at], period, now))
  }

  for entry in listed { @graces[entry.index].update_clock(now) }
}

pub fn Ledger.encode(self) -> Text { json.pretty(json.encode(self)) + "\n" }

pub fn decode(saved: [u8]) -> Ledger { json.decode_saved<Ledger>(saved) }
