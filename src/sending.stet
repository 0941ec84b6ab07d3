// Mails each paused user's fallback address, and records which notices were accepted.
part sending_claims

import net
import settings
import smtp
import uuid
import server/mail
import ./fallback
import ./grace { Grace }
import ./instant { Instant }
import ./ledger { Ledger, Listed }
import ./notice { Notice }
import ./state
import ./warnings { Warning }

// Saving a large ledger after every notice would take longer than sending them. A crash only
// forgets that the latest ones were accepted, so their users stay paused and get another.
const time_between_saves = 5s

// The mail library waits at least this long for a reply, and doesn't blame the relay if none comes.
// One address may be the cause, so we only give up on the relay after several hangs in a row.
const hang_time = mail.Options {}.command_timeout
const max_hangs = 3

// Why a user is still paused.
pub type Obstacle =
  | unusable(fallback.Unusable)
  | not_accepted(reply: Text)
  | relay_fault(reason: Text)
  | no_answer  // The relay had the whole notice, and may or may not have accepted it.

// TLS is required unless the relay is on this machine.
pub fn relay_from_settings() -> mail.Relay {
  // This also refuses SMTP=log, with which the library accepts mail and doesn't send it.
  peer = settings.peer("SMTP") else fail settings.invalid("SMTP", "is required, as HOST:PORT")
  if settings.has("SMTP_LOGIN") { return mail.relay("SMTP").with_login_from_env("SMTP_LOGIN") }
  if net.is_loopback(peer.host) { mail.relay_plain("SMTP") } else { mail.relay("SMTP") }
}

// A notice that's waiting to be sent. Its record is the last of that grace period's notices.
data Outgoing { index: Size, message: smtp.Mail }

// Returns the obstacles by their users' positions in the ledger, which the caller then has to save.
pub fn notify_paused(
  edit book: Ledger,
  listed: [Listed],
  relay: mail.Relay,
  sender: smtp.Address,
  folder: Path,
  now: Instant,
) -> Map<Size, Obstacle> {
  proved require book.has_each_once(listed), book.is_up_to_date(listed, now)

  // Neither the result nor a save along the way loses any time, notice or report.
  claim only_adds_notices(book, old book)
  claim before state.save(_, saved) { only_adds_notices(saved, old book) }

  // Each listed user who's paused is resumed or has an obstacle, and nobody else is touched.
  claim if succeeds {
    every at, period in (old book).graces {
      if is_due(at, listed, old book) {
        is_after_try(book.graces[at], period, result.get(at))
      } else {
        book.graces[at] == period and not result.has(at)
      }
    }
  }

  // A user is only resumed if the relay accepted their own notice.
  claim if succeeds {
    every entry in listed {
      if is_due(entry.index, listed, old book) and not result.has(entry.index) {
        was_accepted(book.graces[entry.index])
      }
    }
  }

  // The pauses and the notices' ids are saved first. So even after a crash, the deadline in a
  // notice is kept, and its bounce can be paired.
  claim before mail.Session.send(_, message) {
    last state.save(_, saved) returned _
      and any period in saved.graces { ends_with_record_of(period, message) }
  }

  // A notice only goes to a user who's paused, at their own fallback address and not another's.
  claim before mail.Session.send(_, message) {
    last state.save(_, saved) returned _ and any entry in listed {
      is_due(entry.index, listed, old book)
        and ends_with_record_of(saved.graces[entry.index], message)
        and entry.fallback is some(address)
        and fallback.is_only_to(message, address)
    }
  }

  var obstacles = Map<Size, Obstacle>(), queue = List<Outgoing>()
  for done, entry in listed {
    invariant only_adds_notices(book, old book)
    invariant every outgoing in queue { is_addressed(outgoing, listed) }
    invariant is_queue_for(listed[..done], queue, obstacles, book, old book)

    edit period = book.graces[entry.index]
    if not period.is_paused() { continue }
    to = fallback.choose_address(period, entry.fallback) catch e {
      obstacles[entry.index] = :unusable(e)
      continue
    }

    record = fallback.draft(sender, to, "{uuid.v4(Random.bytes(16))}", now)
    message = fallback.compose(period, sender, to, record.message_id)
    period.notices.push(record)
    queue.push(Outgoing { index: entry.index, message })
  }

  if queue.is_empty() { return obstacles }
  state.save(folder, book)

  var session = mail.new_session(relay, mail.Options {}), saved_at = Clock.monotonic()
  var fault: Obstacle? = none, hangs = 0
  for done, outgoing in queue {
    invariant only_adds_notices(book, old book)
    invariant last state.save(_, saved) returned _
      and every at in done..queue.size { is_queued(queue[at], saved, old book) }
    invariant every entry in listed {
      if is_due(entry.index, listed, old book) and not obstacles.has(entry.index) {
        was_accepted(book.graces[entry.index])
          or any later in done..queue.size { queue[later].index == entry.index }
      }
    }

    invariant fault is none | some(:relay_fault(_))
    invariant is_sent_up_to(done, queue, listed, obstacles, book, old book)

    edit period = book.graces[outgoing.index]

    spec earlier = (old book).graces[outgoing.index]
    prove is_waiting(period, earlier) and earlier.told_at() is none and earlier.is_up_to_date(now)
    proof waiting_changes_nothing(period, earlier, now)

    // The search finds this by itself, but only slowly.
    prove is_queued(queue[done], book, old book) and ends_with_record_of(period, outgoing.message)

    // Once the relay itself has failed, we don't wait for it again for every other user.
    started = Clock.monotonic()
    outcome = fault else send_notice(edit session, edit period, outgoing.message)
    has_hung = outcome is not none and Clock.monotonic() - started >= hang_time
    hangs = if has_hung { hangs + 1 } else { 0 }
    if hangs == max_hangs { fault = :relay_fault("it has stopped answering") }
    if outcome is some(obstacle) {
      if obstacle is :relay_fault(_) { fault = obstacle }
      if obstacle is not :no_answer { _ = period.notices.pop() }  // It was certainly never sent.
      obstacles[outgoing.index] = obstacle
    }

    // This too only saves the search time.
    prove period == earlier or adds_notice(period, earlier)

    if Clock.monotonic() - saved_at >= time_between_saves {
      state.save(folder, book)
      saved_at = Clock.monotonic()
    }
  }

  // Nothing is left in the queue, so every user has been dealt with.
  prove every at, period in (old book).graces {
    if is_due(at, listed, old book) {
      is_after_try(book.graces[at], period, obstacles.get(at))
    } else {
      book.graces[at] == period and not obstacles.has(at)
    }
  }

  session.close()
  obstacles
}

// Returns none if the relay accepted the notice, which ends the pause.
fn send_notice(edit session: mail.Session, edit period: Grace, message: smtp.Mail) -> Obstacle? {
  require not period.notices.is_empty()
  spec final = (old period.notices).size - 1
  proved require fallback.is_draft(period.notices[period.notices.size - 1])
  proved require fallback.is_record_of(period.notices[period.notices.size - 1], message)

  claim before mail.Session.send(_, sent) { sent == message and mail.Session.send never called }
  claim (result is none) == (last mail.Session.send returned :accepted(_))
  claim (result is some(:no_answer)) == (last mail.Session.send returned :outcome_unknown(_))
  claim if result is none { was_accepted(period) } else { period == old period }

  // This mail's record alone is marked, with the time after the relay's answer.
  claim before instant.now { mail.Session.send returned :accepted(_) }
  claim if result is none {
    last instant.now returned now
      and period.notices
        == (old period.notices)[..final]
          + [Notice { ..(old period.notices)[final], accepted_at: now }]
  }

  claim period.user == old period.user and period.deadline == old period.deadline
  claim if (old period).pauses_from_first_warning() { period.paused_from == old period.paused_from }

  // The pause of a user who had no other notice ends at that time.
  claim if result is none and (old period).told_at() is none {
    last instant.now returned now
      and period.told_at() == now
      and period.paused_seconds == max(old period.paused_seconds, now - period.paused_from)
  }

  match session.send(message) {
    :accepted(_) => {
      now = instant.now()
      period.notices[period.notices.size - 1].accepted_at = now
      period.update_clock(now)
      none
    }
    :rejected(receipt) | :retry(receipt) if receipt.is_server_fault =>
      :relay_fault(explain(receipt))
    :rejected(receipt) | :retry(receipt) => :not_accepted(explain(receipt))
    :outcome_unknown(_) => :no_answer
    :partly_accepted(_) => panic("a notice has one recipient")
  }
}

fn explain(receipt: mail.Receipt) -> Text {
  if receipt.connect_error is some(reason) { return "{reason}" }

  // The relay's greeting was fine, but it left out something that we need.
  if receipt.stage is :hello and receipt.code == 250 {
    if receipt.is_server_fault {
      return "it doesn't offer TLS, or the login that SMTP_LOGIN needs"
    }

    return "it doesn't take international addresses"
  }

  reply = if receipt.code == 0 { receipt.message } else { "{receipt.code} {receipt.message}" }
  if reply.is_blank() { return "it stopped at the {receipt.stage.name} stage" }
  reply.words().list().join(" ")
}
