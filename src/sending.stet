// Mails each paused user's fallback address, and records which notices were accepted.
import net
import settings
import smtp
import uuid
import server/mail
import ./fallback
import ./grace { Grace }
import ./instant { Instant }
import ./ledger { Ledger, Listed }
import ./state

// Saving a large ledger after every notice would take longer than sending them. A crash only
// forgets that the latest ones were accepted, so their users stay paused and get another.
const time_between_saves = 5s

// Why a user is still paused.
pub type Obstacle =
  | unusable(fallback.Unusable)
  | not_accepted(reply: Text)
  | relay_fault(reason: Text)
  | no_answer  // The relay had the whole notice, and may or may not have accepted it.

// TLS is required unless the relay is on this machine.
pub fn relay_from_settings() -> mail.Relay {
  // This also refuses SMTP=log, with which the library accepts mail and doesn't send it.
  peer = settings.peer("SMTP") else fail settings.invalid("SMTP", "is required, as HOST:PORT")
  if settings.has("SMTP_LOGIN") { return mail.relay("SMTP").with_login_from_env("SMTP_LOGIN") }
  if net.is_loopback(peer.host) { mail.relay_plain("SMTP") } else { mail.relay("SMTP") }
}

// A notice that's waiting to be sent. Its record is the last of that grace period's notices.
data Outgoing { index: Size, message: smtp.Mail }

// The clocks have to be up to date. Returns the obstacles by their users' positions in the ledger,
// which the caller then has to save.
pub fn notify_paused(
  edit book: Ledger,
  listed: [Listed],
  relay: mail.Relay,
  sender: smtp.Address,
  folder: Path,
  now: Instant,
) -> Map<Size, Obstacle> {
  // The pauses and the notices' ids are saved first. So even after a crash, the deadline in a
  // notice is kept, and its bounce can be paired.
  claim before mail.Session.send { state.save returned _ }

  var obstacles = Map<Size, Obstacle>(), queue = List<Outgoing>()
  for entry in listed {
    edit period = book.graces[entry.index]
    if not period.is_paused() { continue }
    to = fallback.choose_address(period, entry.fallback) catch e {
      obstacles[entry.index] = :unusable(e)
      continue
    }

    record = fallback.draft(sender, to, "{uuid.v4(Random.bytes(16))}", now)
    message = fallback.compose(period, sender, to, record.message_id)
    period.notices.push(record)
    queue.push(Outgoing { index: entry.index, message })
  }

  if queue.is_empty() { return obstacles }
  state.save(folder, book)

  var session = mail.new_session(relay, mail.Options {}), saved_at = Clock.monotonic()
  var fault: Obstacle? = none
  for outgoing in queue {
    edit period = book.graces[outgoing.index]

    // Once the relay itself has failed, we don't wait for it again for every other user.
    if (fault else send_notice(edit session, edit period, outgoing.message)) is some(obstacle) {
      if obstacle is :relay_fault(_) { fault = obstacle }
      if obstacle is not :no_answer { _ = period.notices.pop() }  // It was certainly never sent.
      obstacles[outgoing.index] = obstacle
    }

    if Clock.monotonic() - saved_at >= time_between_saves {
      state.save(folder, book)
      saved_at = Clock.monotonic()
    }
  }

  session.close()
  obstacles
}

// Returns none if the relay accepted the notice, which ends the pause.
fn send_notice(edit session: mail.Session, edit period: Grace, message: smtp.Mail) -> Obstacle? {
  require not period.notices.is_empty()
  claim period == old period or last mail.Session.send returned :accepted(_)

  match session.send(message) {
    :accepted(_) => {
      now = instant.now()
      period.notices[period.notices.size - 1].accepted_at = now
      period.update_clock(now)
      none
    }
    :rejected(receipt) | :retry(receipt) if receipt.is_server_fault =>
      :relay_fault(explain(receipt))
    :rejected(receipt) | :retry(receipt) => :not_accepted(explain(receipt))
    :outcome_unknown(_) => :no_answer
    :partly_accepted(_) => panic("a notice has one recipient")
  }
}

fn explain(receipt: mail.Receipt) -> Text {
  if receipt.connect_error is some(reason) { return "{reason}" }
  reply = if receipt.code == 0 { receipt.message } else { "{receipt.code} {receipt.message}" }
  if reply.is_blank() { "it stopped at the {receipt.stage.name} stage" } else { reply.trim() }
}
