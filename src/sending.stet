// Mails each paused user's fallback address, and records which notices were accepted.
import net
import settings
import smtp
import uuid
import server/mail
import ./fallback
import ./grace { Grace }
import ./instant { Instant }
import ./ledger { Ledger, Listed }
import ./notice { Notice }
import ./state
import ./warnings { Warning }

// Saving a large ledger after every notice would take longer than sending them. A crash only
// forgets that the latest ones were accepted, so their users stay paused and get another.
const time_between_saves = 5s

// Why a user is still paused.
pub type Obstacle =
  | unusable(fallback.Unusable)
  | not_accepted(reply: Text)
  | relay_fault(reason: Text)
  | no_answer  // The relay had the whole notice, and may or may not have accepted it.

// TLS is required unless the relay is on this machine.
pub fn relay_from_settings() -> mail.Relay {
  // This also refuses SMTP=log, with which the library accepts mail and doesn't send it.
  peer = settings.peer("SMTP") else fail settings.invalid("SMTP", "is required, as HOST:PORT")
  if settings.has("SMTP_LOGIN") { return mail.relay("SMTP").with_login_from_env("SMTP_LOGIN") }
  if net.is_loopback(peer.host) { mail.relay_plain("SMTP") } else { mail.relay("SMTP") }
}

// A notice that's waiting to be sent. Its record is the last of that grace period's notices.
data Outgoing { index: Size, message: smtp.Mail }

// Whether the grace period has one more notice, a fallback one, and its pause has only grown.
spec fn adds_notice(period: Grace, earlier: Grace) -> Bool {
  period.keeps_time_of(earlier)
    and period.paused_from == earlier.paused_from
    and period.notices.size == earlier.notices.size + 1
    and period.notices[..earlier.notices.size] == earlier.notices
    and period.notices[earlier.notices.size].kind is :fallback
    and period.notices[earlier.notices.size].events.is_empty()
}

pub spec fn only_adds_notices(book: Ledger, earlier: Ledger) -> Bool {
  book.graces.size == earlier.graces.size and every at, period in earlier.graces {
    book.graces[at] == period or adds_notice(book.graces[at], period)
  }
}

// Whether the new notice hasn't been accepted, and the clock is as it was.
spec fn is_waiting(period: Grace, earlier: Grace) -> Bool {
  adds_notice(period, earlier)
    and period.notices[earlier.notices.size].accepted_at is none
    and period.paused_seconds == earlier.paused_seconds
}

// Whether the new notice has been accepted, and the pause lasted until then.
spec fn is_resumed(period: Grace, earlier: Grace) -> Bool {
  adds_notice(period, earlier)
    and period.notices[earlier.notices.size].accepted_at is some(at)
    and period.paused_seconds == max(earlier.paused_seconds, at - earlier.paused_from)
}

// What a try leaves of a paused grace period. A notice that never went out leaves nothing.
spec fn is_after_try(period: Grace, earlier: Grace, obstacle: Obstacle?) -> Bool {
  match obstacle {
    none => is_resumed(period, earlier)
    some(:no_answer) => is_waiting(period, earlier)
    some(:unusable(_) | :not_accepted(_) | :relay_fault(_)) => period == earlier
  }
}

spec fn is_due(at: Int, listed: [Listed], book: Ledger) -> Bool {
  (any entry in listed { entry.index == at })
    and 0 <= at < book.graces.size
    and book.graces[at].told_at() is none
}

spec fn ends_with_record_of(period: Grace, message: smtp.Mail) -> Bool {
  period.notices.size > 0
    and fallback.is_record_of(period.notices[period.notices.size - 1], message)
}

spec fn was_accepted(period: Grace) -> Bool {
  any mail.Session.send(_, message) returned :accepted(_) { ends_with_record_of(period, message) }
}

spec fn is_queued(outgoing: Outgoing, book: Ledger, earlier: Ledger) -> Bool {
  outgoing.index < book.graces.size
    and outgoing.index < earlier.graces.size
    and is_waiting(book.graces[outgoing.index], earlier.graces[outgoing.index])
    and ends_with_record_of(book.graces[outgoing.index], outgoing.message)
}

spec fn is_addressed(outgoing: Outgoing, listed: [Listed]) -> Bool {
  any entry in listed {
    entry.index == outgoing.index
      and entry.fallback is some(address)
      and fallback.is_only_to(outgoing.message, address)
  }
}

// Returns the obstacles by their users' positions in the ledger,
// which the caller then has to save.
pub fn notify_paused(
  edit book: Ledger,
  listed: [Listed],
  relay: mail.Relay,
  sender: smtp.Address,
  folder: Path,
  now: Instant,
) -> Map<Size, Obstacle> {
  proved require book.has_each_once(listed), book.is_up_to_date(listed, now)

  claim only_adds_notices(book, old book)
  claim before state.save(_, saved) { only_adds_notices(saved, old book) }

  // Each listed user who's paused is resumed or has an obstacle, and nobody else is touched.
  claim if succeeds {
    every at, period in (old book).graces {
      if is_due(at, listed, old book) {
        is_after_try(book.graces[at], period, result.get(at))
      } else {
        book.graces[at] == period and not result.has(at)
      }
    }
  }

  // A user is only resumed if the relay accepted their own notice.
  claim if succeeds {
    every entry in listed {
      if is_due(entry.index, listed, old book) and not result.has(entry.index) {
        was_accepted(book.graces[entry.index])
      }
    }
  }

  // The pauses and the notices' ids are saved first. So even after a crash, the deadline in a
  // notice is kept, and its bounce can be paired.
  claim before mail.Session.send(_, message) {
    last state.save(_, saved) returned _
      and any period in saved.graces { ends_with_record_of(period, message) }
  }

  // A notice only goes to the fallback address of a user who's paused.
  claim before mail.Session.send(_, message) {
    any entry in listed {
      is_due(entry.index, listed, old book)
        and entry.fallback is some(address)
        and fallback.is_only_to(message, address)
    }
  }

  var obstacles = Map<Size, Obstacle>(), queue = List<Outgoing>()
  for done, entry in listed {
    invariant only_adds_notices(book, old book)
    invariant every outgoing in queue { is_addressed(outgoing, listed) }
    invariant every at, outgoing in queue {
      is_queued(outgoing, book, old book)
        and is_due(outgoing.index, listed[..done], old book)
        and not obstacles.has(outgoing.index)
        and every before in 0..at { queue[before].index != outgoing.index }
    }

    invariant every at, period in (old book).graces {
      if every outgoing in queue { outgoing.index != at } {
        book.graces[at] == period
          and if is_due(at, listed[..done], old book) {
            obstacles.get(at) is some(:unusable(_))
          } else {
            not obstacles.has(at)
          }
      }
    }

    edit period = book.graces[entry.index]
    if not period.is_paused() { continue }
    to = fallback.choose_address(period, entry.fallback) catch e {
      obstacles[entry.index] = :unusable(e)
      continue
    }

    record = fallback.draft(sender, to, "{uuid.v4(Random.bytes(16))}", now)
    message = fallback.compose(period, sender, to, record.message_id)
    period.notices.push(record)
    queue.push(Outgoing { index: entry.index, message })
  }

  if queue.is_empty() { return obstacles }
  state.save(folder, book)

  var session = mail.new_session(relay, mail.Options {}), saved_at = Clock.monotonic()
  var fault: Obstacle? = none
  for done, outgoing in queue {
    invariant only_adds_notices(book, old book)
    invariant last state.save(_, saved) returned _
      and every at in done..queue.size { is_queued(queue[at], saved, old book) }
    invariant every entry in listed {
      if is_due(entry.index, listed, old book) and not obstacles.has(entry.index) {
        was_accepted(book.graces[entry.index])
          or any later in done..queue.size { queue[later].index == entry.index }
      }
    }

    invariant fault is none | some(:relay_fault(_))
    invariant every at in done..queue.size {
      is_queued(queue[at], book, old book) and not obstacles.has(queue[at].index)
    }

    invariant every at, period in (old book).graces {
      if every later in done..queue.size { queue[later].index != at } {
        if is_due(at, listed, old book) {
          is_after_try(book.graces[at], period, obstacles.get(at))
        } else {
          book.graces[at] == period and not obstacles.has(at)
        }
      }
    }

    edit period = book.graces[outgoing.index]

    spec earlier = (old book).graces[outgoing.index]
    prove is_waiting(period, earlier) and earlier.told_at() is none and earlier.is_up_to_date(now)
    proof waiting_changes_nothing(period, earlier, now)

    // Once the relay itself has failed, we don't wait for it again for every other user.
    if (fault else send_notice(edit session, edit period, outgoing.message)) is some(obstacle) {
      if obstacle is :relay_fault(_) { fault = obstacle }
      if obstacle is not :no_answer { _ = period.notices.pop() }  // It was certainly never sent.
      obstacles[outgoing.index] = obstacle
    }

    if Clock.monotonic() - saved_at >= time_between_saves {
      state.save(folder, book)
      saved_at = Clock.monotonic()
    }
  }

  session.close()
  obstacles
}

pub proof fn warnings_stay_covered(earlier: Ledger, listed: [Warning], now: Instant) {
  require every warning in listed { earlier.covers(warning, now) }
  claim every book: Ledger {
    if only_adds_notices(book, earlier) {
      every warning in listed { book.covers(warning, now) }
    }
  }
}

proof fn waiting_changes_nothing(period: Grace, earlier: Grace, now: Instant) {
  require is_waiting(period, earlier), earlier.told_at() is none, earlier.is_up_to_date(now)
  claim period.told_at() is none and period.pauses_by_first_warning()
}

// Returns none if the relay accepted the notice, which ends the pause.
fn send_notice(edit session: mail.Session, edit period: Grace, message: smtp.Mail) -> Obstacle? {
  require not period.notices.is_empty()
  spec final = (old period.notices).size - 1
  proved require fallback.is_draft(period.notices[period.notices.size - 1])
  proved require fallback.is_record_of(period.notices[period.notices.size - 1], message)

  claim before mail.Session.send(_, sent) { sent == message and mail.Session.send never called }
  claim (result is none) == (last mail.Session.send returned :accepted(_))
  claim (result is some(:no_answer)) == (last mail.Session.send returned :outcome_unknown(_))
  claim if result is none { was_accepted(period) } else { period == old period }

  // This mail's record alone is marked, with the time after the relay's answer.
  claim before instant.now { mail.Session.send returned :accepted(_) }
  claim if result is none {
    last instant.now returned now
      and period.notices
        == (old period.notices)[..final]
          + [Notice { ..(old period.notices)[final], accepted_at: now }]
  }

  claim period.user == old period.user and period.deadline == old period.deadline
  claim if (old period).pauses_by_first_warning() { period.paused_from == old period.paused_from }

  // The pause of a user who had no other notice ends at that time.
  claim if result is none and (old period).told_at() is none {
    last instant.now returned now
      and period.told_at() == now
      and period.paused_seconds == max(old period.paused_seconds, now - period.paused_from)
  }

  match session.send(message) {
    :accepted(_) => {
      now = instant.now()
      period.notices[period.notices.size - 1].accepted_at = now
      period.update_clock(now)
      none
    }
    :rejected(receipt) | :retry(receipt) if receipt.is_server_fault =>
      :relay_fault(explain(receipt))
    :rejected(receipt) | :retry(receipt) => :not_accepted(explain(receipt))
    :outcome_unknown(_) => :no_answer
    :partly_accepted(_) => panic("a notice has one recipient")
  }
}

fn explain(receipt: mail.Receipt) -> Text {
  if receipt.connect_error is some(reason) { return "{reason}" }
  reply = if receipt.code == 0 { receipt.message } else { "{receipt.code} {receipt.message}" }
  if reply.is_blank() { "it stopped at the {receipt.stage.name} stage" } else { reply.trim() }
}
