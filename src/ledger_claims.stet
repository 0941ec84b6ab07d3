// The terms that the ledger's claims and invariants use.
part of ledger

pub spec fn Ledger.only_adds_reports_to(self, earlier: Ledger) -> Bool {
  @graces.size == earlier.graces.size and every at, period in earlier.graces {
    @graces[at].has_clock_of(period)
      and @graces[at].notices.size == period.notices.size
      and every number, sent in period.notices {
        @graces[at].notices[number].only_adds_reports_to(sent)
      }
  }
}

// Whether this ledger has all the time that the earlier one gave, and all of its reports.
pub spec fn Ledger.keeps(self, earlier: Ledger) -> Bool {
  @graces.size >= earlier.graces.size and every at, period in earlier.graces {
    @graces[at].keeps_time_of(period)
      and @graces[at].notices.size >= period.notices.size
      and every number, sent in period.notices {
        every event in sent.events { @graces[at].notices[number].events.has(event) }
      }
  }
}

// Whether this warning counts in a grace period whose clock is up to date.
pub spec fn Ledger.covers(self, warning: Warning, now: Instant) -> Bool {
  opaque

  any period in @graces { has_warning(period, warning) and period.is_up_to_date(now) }
}

spec fn is_for(warning: Warning, period: Grace) -> Bool {
  warning.user == period.user and warning.deadline == period.deadline
}

// Whether the notice is this warning, just as the list gives it.
spec fn is_as_listed(sent: Notice, warning: Warning) -> Bool {
  sent.kind is :warning
    and sent.message_id == warning.message_id
    and sent.envelope_id == warning.envelope_id
    and sent.recipient == warning.address
    and sent.sent_at == warning.sent_at
    and sent.accepted_at == if warning.was_accepted { warning.sent_at } else { none }
}

spec fn is_same_mail(sent: Notice, message_id: Str, address: Str) -> Bool {
  sent.message_id == message_id
    and (sent.recipient == address or addresses.are_same(sent.recipient, address))
}

// Whether each of the earlier notices is still there with just its own reports, and any new one has
// none.
spec fn has_same_reports(notices: [Notice], earlier: [Notice]) -> Bool {
  notices.size >= earlier.size and every number, sent in notices {
    if number < earlier.size {
      is_same_mail(sent, earlier[number].message_id, earlier[number].recipient)
        and sent.events == earlier[number].events
        and (sent.kind is :warning
          or sent == earlier[number]
          or (earlier[number].kind is :warning
            and sent == Notice { ..earlier[number], kind: :withdrawn }))
    } else {
      sent.events.is_empty() and sent.kind is :warning and every known in earlier {
        known.message_id != sent.message_id
          or not addresses.are_same(known.recipient, sent.recipient)
      }
    }
  }
}

// Whether every saved pause and report is as it was, and each new grace period starts with none.
pub spec fn Ledger.has_same_history_as(self, earlier: Ledger) -> Bool {
  @graces.size >= earlier.graces.size and every at, period in @graces {
    if at < earlier.graces.size {
      period.has_clock_of(earlier.graces[at])
        and has_same_reports(period.notices, earlier.graces[at].notices)
    } else {
      period.paused_seconds == 0
        and period.paused_from == period.deadline
        and has_same_reports(period.notices, [])
        and every known in earlier.graces {
          known.user != period.user or known.deadline != period.deadline
        }
    }
  }
}

// Whether each warning that counts is one of these.
spec fn counts_only(book: Ledger, listed_warnings: [Warning]) -> Bool {
  every period in book.graces {
    every sent in period.notices {
      sent.kind is not :warning or any warning in listed_warnings {
        is_for(warning, period) and is_as_listed(sent, warning)
      }
    }
  }
}

pub spec fn has_warning(period: Grace, warning: Warning) -> Bool {
  is_for(warning, period) and any sent in period.notices {
    sent.kind is :warning and is_same_mail(sent, warning.message_id, warning.address)
  }
}

// Whether each entry is a different grace period of this ledger.
pub spec fn Ledger.has_each_once(self, listed: [Listed]) -> Bool {
  every at, entry in listed {
    entry.index < @graces.size and every before in 0..at { listed[before].index != entry.index }
  }
}

spec fn is_entry_from(entry: Listed, book: Ledger, listed_warnings: [Warning]) -> Bool {
  entry.index < book.graces.size and any warning in listed_warnings {
    is_for(warning, book.graces[entry.index]) and warning.fallback == entry.fallback
  }
}

spec fn has_mail(period: Grace, user: Str, message_id: Str) -> Bool {
  period.user == user and any sent in period.notices { sent.message_id == message_id }
}

// Whether the ledger knows this warning, but only with other deadlines.
spec fn has_new_deadline(warning: Warning, book: Ledger) -> Bool {
  (any period in book.graces { has_mail(period, warning.user, warning.message_id) })
    and every period in book.graces {
      not has_mail(period, warning.user, warning.message_id) or period.deadline != warning.deadline
    }
}

spec fn is_index_of(indexes: Map<(Text, Instant), Size>, book: Ledger) -> Bool {
  every key, at in indexes {
    at < book.graces.size and key == (book.graces[at].user, book.graces[at].deadline)
  }
}

// Whether the two have the same grace periods and notices, and no pause here is shorter.
pub spec fn Ledger.only_adds_time_to(self, earlier: Ledger) -> Bool {
  @graces.size == earlier.graces.size and every at, period in earlier.graces {
    @graces[at].keeps_time_of(period) and @graces[at].notices == period.notices
  }
}

pub spec fn Ledger.is_up_to_date(self, listed: [Listed], now: Instant) -> Bool {
  every entry in listed {
    entry.index < @graces.size and @graces[entry.index].is_up_to_date(now)
  }
}

// Whether the pause lasts just until the user was told, unless it was already longer.
spec fn is_exact(period: Grace, earlier: Grace, now: Instant) -> Bool {
  period.paused_seconds
    == max(earlier.paused_seconds, (period.told_at() else now) - period.paused_from)
}

// Whether the grace periods before `end` are indexed and have no warning, and the rest are as they
// were.
spec fn is_withdrawn_before(
  end: Size,
  indexes: Map<(Text, Instant), Size>,
  book: Ledger,
  earlier: Ledger,
) -> Bool {
  book.graces.size == earlier.graces.size and every at, period in earlier.graces {
    if at < end {
      indexes.has((period.user, period.deadline))
        and book.graces[at].has_clock_of(period)
        and has_same_reports(book.graces[at].notices, period.notices)
        and every sent in book.graces[at].notices { sent.kind is not :warning }
    } else {
      book.graces[at] == period
    }
  }
}

// Whether these are the deadlines of each user's mails, up to this notice of this grace period.
spec fn has_deadlines_before(
  deadlines: Map<(Text, Text), List<Instant>>,
  book: Ledger,
  end: Size,
  number: Size,
) -> Bool {
  (every _, known in deadlines { not known.is_empty() })
    and every key: (Text, Text), deadline: Instant {
      (deadlines.get(key) is some(known) and known.has(deadline)) == any at, period in book.graces {
        period.user == key.0
          and period.deadline == deadline
          and any position, sent in period.notices {
            sent.message_id == key.1 and (at < end or (at == end and position < number))
          }
      }
    }
}
