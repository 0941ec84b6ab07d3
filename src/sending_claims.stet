// The terms that the claims about sending use, and their lemmas.
part of sending

// Whether the grace period has one more notice, a fallback one, and its pause has only grown.
spec fn adds_notice(period: Grace, earlier: Grace) -> Bool {
  period.keeps_time_of(earlier)
    and period.paused_from == earlier.paused_from
    and period.notices.size == earlier.notices.size + 1
    and period.notices[..earlier.notices.size] == earlier.notices
    and period.notices[earlier.notices.size].kind is :fallback
    and period.notices[earlier.notices.size].events.is_empty()
}

pub spec fn only_adds_notices(book: Ledger, earlier: Ledger) -> Bool {
  book.graces.size == earlier.graces.size and every at, period in earlier.graces {
    book.graces[at] == period or adds_notice(book.graces[at], period)
  }
}

// Whether the new notice hasn't been accepted, and the clock is as it was.
spec fn is_waiting(period: Grace, earlier: Grace) -> Bool {
  adds_notice(period, earlier)
    and period.notices[earlier.notices.size].accepted_at is none
    and period.paused_seconds == earlier.paused_seconds
}

// Whether the new notice has been accepted, and the pause lasted until then.
spec fn is_resumed(period: Grace, earlier: Grace) -> Bool {
  adds_notice(period, earlier)
    and period.notices[earlier.notices.size].accepted_at is some(at)
    and period.paused_seconds == max(earlier.paused_seconds, at - earlier.paused_from)
}

// What a try leaves of a paused grace period. A notice that never went out leaves nothing.
spec fn is_after_try(period: Grace, earlier: Grace, obstacle: Obstacle?) -> Bool {
  match obstacle {
    none => is_resumed(period, earlier)
    some(:no_answer) => is_waiting(period, earlier)
    some(:unusable(_) | :not_accepted(_) | :relay_fault(_)) => period == earlier
  }
}

// Whether the grace period at this position is listed and paused.
spec fn is_due(at: Int, listed: [Listed], book: Ledger) -> Bool {
  (any entry in listed { entry.index == at })
    and 0 <= at < book.graces.size
    and book.graces[at].told_at() is none
}

spec fn ends_with_record_of(period: Grace, message: smtp.Mail) -> Bool {
  period.notices.size > 0
    and fallback.is_record_of(period.notices[period.notices.size - 1], message)
}

// Whether the relay has accepted the mail of the grace period's last notice.
spec fn was_accepted(period: Grace) -> Bool {
  any mail.Session.send(_, message) returned :accepted(_) { ends_with_record_of(period, message) }
}

spec fn is_queued(outgoing: Outgoing, book: Ledger, earlier: Ledger) -> Bool {
  outgoing.index < book.graces.size
    and outgoing.index < earlier.graces.size
    and is_waiting(book.graces[outgoing.index], earlier.graces[outgoing.index])
    and ends_with_record_of(book.graces[outgoing.index], outgoing.message)
}

spec fn is_addressed(outgoing: Outgoing, listed: [Listed]) -> Bool {
  any entry in listed {
    entry.index == outgoing.index
      and entry.fallback is some(address)
      and fallback.is_only_to(outgoing.message, address)
  }
}

pub proof fn warnings_stay_covered(earlier: Ledger, listed: [Warning], now: Instant) {
  require every warning in listed { earlier.covers(warning, now) }
  claim every book: Ledger {
    if only_adds_notices(book, earlier) {
      every warning in listed { book.covers(warning, now) }
    }
  }
}

proof fn waiting_changes_nothing(period: Grace, earlier: Grace, now: Instant) {
  require is_waiting(period, earlier), earlier.told_at() is none, earlier.is_up_to_date(now)
  claim period.told_at() is none and period.pauses_from_first_warning()
}

// Whether each of these users who's due has either one notice in the queue or no usable address.
spec fn is_queue_for(
  listed: [Listed],
  queue: [Outgoing],
  obstacles: Map<Size, Obstacle>,
  book: Ledger,
  earlier: Ledger,
) -> Bool {
  are_queued_once = every at, outgoing in queue {
    is_queued(outgoing, book, earlier)
      and is_due(outgoing.index, listed, earlier)
      and not obstacles.has(outgoing.index)
      and every before in 0..at { queue[before].index != outgoing.index }
  }

  are_queued_once
    and book.graces.size == earlier.graces.size
    and every at, period in earlier.graces {
      if every outgoing in queue { outgoing.index != at } {
        book.graces[at] == period
          and if is_due(at, listed, earlier) {
            obstacles.get(at) is some(:unusable(_))
          } else {
            not obstacles.has(at)
          }
      }
    }
}

// Whether the rest of the queue is still waiting, and everyone else has been dealt with.
spec fn is_sent_up_to(
  done: Size,
  queue: [Outgoing],
  listed: [Listed],
  obstacles: Map<Size, Obstacle>,
  book: Ledger,
  earlier: Ledger,
) -> Bool {
  are_waiting = every at in done..queue.size {
    is_queued(queue[at], book, earlier) and not obstacles.has(queue[at].index)
  }

  are_waiting and book.graces.size == earlier.graces.size and every at, period in earlier.graces {
    if every later in done..queue.size { queue[later].index != at } {
      if is_due(at, listed, earlier) {
        is_after_try(book.graces[at], period, obstacles.get(at))
      } else {
        book.graces[at] == period and not obstacles.has(at)
      }
    }
  }
}
