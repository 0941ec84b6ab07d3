// Words what the command prints: who was paused, for how long and why.
import printf
import ./dsn
import ./grace { Grace }
import ./instant
import ./ledger { Ledger, Listed }
import ./mailbox { Stray }
import ./notice { Notice, Outcome }
import ./sending { Obstacle }

pub fn write(
  book: Ledger,
  listed: [Listed],
  obstacles: Map<Size, Obstacle>,
  strays: [Stray],
) -> Text {
  var lines = List<Text>(), paused = 0, resumed = 0
  for entry in listed {
    period = book.graces[entry.index]
    if period.is_paused() {
      paused += 1
    } else if period.paused_seconds > 0 {
      resumed += 1
    } else {
      continue
    }

    lines.append(describe_pause(period))
    if obstacles.get(entry.index) is some(obstacle) {
      lines.push("  {describe_obstacle(obstacle)}")
    }
  }

  lines.append(strays.map(describe_stray))
  lines.push(
    "{paused} still paused, {resumed} resumed, {listed.size - paused - resumed} never paused"
  )

  // Anyone can send a report, so its words mustn't control the terminal or start a line.
  lines.map(line => printf.replace_control_chars(line) + "\n").join("")
}

fn describe_pause(period: Grace) -> List<Text> {
  length = "{period.paused_seconds} s ({instant.format_length(period.paused_seconds)})"
  state = if period.is_paused() { "still paused" } else { "resumed" }
  var lines: List<Text> = [
    "{period.user}: {state} after {length}, from {instant.format(period.paused_from)}",
    "  deadline {instant.format(period.deadline)} is now {instant.format(period.new_deadline())}",
  ]

  for sent in period.notices {
    kind = match sent.kind {
      :warning => "warning"
      :fallback => "fallback notice"
      :withdrawn => continue
    }

    lines.push("  {kind} to {sent.recipient} {describe_fate(sent)}")
  }

  lines
}

fn describe_fate(sent: Notice) -> Text {
  if last_detail(sent, :failed) is some(detail) { return "bounced{detail}" }
  delay = last_detail(sent, :delayed)
  at = sent.told_at() else {
    return if delay is some(detail) { "is delayed{detail}" } else { "has no confirmation" }
  }

  is_delivery =
    sent.events.any(event => event.report.outcome is :delivered and sent.time_of(event) == at)
  ending = "{if is_delivery { "delivered" } else { "accepted" }} at {instant.format(at)}"
  if delay is none { "was {ending}" } else { "was delayed, and then {ending}" }
}

fn last_detail(sent: Notice, outcome: Outcome) -> Text? {
  event = try sent.events.last_where(each_event => each_event.report.outcome == outcome)
  after_colon(event.report.detail)
}

fn after_colon(detail: Str) -> Text {
  if detail.is_empty() { "" } else { ": {detail}" }
}

fn describe_obstacle(obstacle: Obstacle) -> Text {
  match obstacle {
    :unusable(reason) => "no notice was sent: {reason.message}"
    :not_accepted(reply) => "the relay didn't accept the fallback notice: {reply}"
    :relay_fault(reason) => "no notice was sent, because the relay can't be used: {reason}"
    :no_answer => "the relay didn't say whether it accepted the fallback notice"
  }
}

fn describe_stray(stray: Stray) -> Text {
  match stray {
    :unpaired(number, status) => "unpaired report in message {number}: {describe_status(status)}"
    :unreadable(number, problem) => "unreadable report in message {number}: {problem.message}"
  }
}

fn describe_status(status: dsn.Status) -> Text {
  mail = if status.message_id is some(id) {
    "<{id}>"
  } else if status.envelope_id is some(id) {
    "envelope {id}"
  } else {
    "a mail with no id"
  }

  "{mail} to {status.recipients[0]}, {status.report.outcome.name}{after_colon(status.report.detail)}"
}
