// One mail to one address, and whether it told its user of their deadline.
import ./addresses
import ./instant { Instant }

// What a delivery report says became of a mail. `relayed` means that another server accepted it,
// which may yet report a delay or a failure.
pub type Outcome = failed | delayed | relayed | delivered

pub data Report {
  outcome: Outcome,
  detail: Text,     // the status code, and the server's own words
  dated: Instant?,  // the time that the report gives, by a clock that may be wrong
}

// A report on a notice, at its own date or when it was first read, whichever is earlier.
pub data Event { report: Report, at: Instant }

// A `withdrawn` notice is a warning that has been taken off the list. It no longer counts, but its
// reports are kept in case it's listed again.
pub type Kind = warning | withdrawn | fallback

pub data Notice {
  kind: Kind,
  message_id: Text,
  envelope_id: Text? = none,
  recipient: Text,
  sent_at: Instant,
  accepted_at: Instant? = none,  // when the sender's own mail server took it
  events: List<Event> = [],
}

pub fn Notice.is_to(self, address: Str) -> Bool {
  claim result == addresses.are_same(@recipient, address)

  addresses.key(@recipient) is some(own) and addresses.key(address) == own
}

pub fn Notice.has(self, outcome: Outcome) -> Bool {
  claim result == any event in @events { event.report.outcome == outcome }

  @events.any(event => event.report.outcome == outcome)
}

// Whether the user had this notice, delivered or accepted, by the given second.
pub spec fn Notice.tells_by(self, second: Int) -> Bool {
  if @kind is :withdrawn or any event in @events { event.report.outcome is :failed } {
    return false
  }

  was_accepted = @accepted_at is some(at)
    and at <= second
    and every event in @events { event.report.outcome is not :delayed }
  was_accepted or any event in @events {
    @sent_at <= second and event.at <= second and @is_confirmation(event)
  }
}

// Reports that are dated no later than the sending all count as coming at that time.
spec fn Notice.is_confirmation(self, event: Event) -> Bool {
  match event.report.outcome {
    :delivered => true
    :relayed => every other in @events {
      if other.report.outcome is :delayed { other.at < event.at and @sent_at < event.at }
    }
    :delayed | :failed => false
  }
}

// Returns when this notice told its user, or none if it hasn't.
pub fn Notice.told_at(self) -> Instant? {
  claim every second: Int { @tells_by(second) == (result is some(at) and at <= second) }

  // A delay never counts as delivery, even of a mail that had been accepted.
  claim if @events.size > 0 and every event in @events { event.report.outcome is :delayed } {
    result is none
  }

  // A failure overrides every other report, whichever came first.
  claim if any event in @events { event.report.outcome is :failed } { result is none }

  if @kind is :withdrawn or @has(:failed) { return none }
  confirmed_at =
    @events.filter(event => @is_confirmed_by(event)).map(event => @time_of(event)).min()
  if @has(:delayed) { confirmed_at } else { earlier(@accepted_at, confirmed_at) }
}

// Another server's clock may be slow, but nothing happened to a mail before it was sent. This isn't
// saved, since the list may yet correct the time of sending.
pub fn Notice.time_of(self, event: Event) -> Instant { max(@sent_at, event.at) }

fn Notice.is_confirmed_by(self, event: Event) -> Bool {
  claim result == @is_confirmation(event)

  match event.report.outcome {
    :delivered => true
    :relayed => not @events.any(other => {
      other.report.outcome is :delayed and @time_of(other) >= @time_of(event)
    })
    :delayed | :failed => false
  }
}

fn earlier(first: Instant?, second: Instant?) -> Instant? {
  if first is some(a) and second is some(b) { min(a, b) } else { first else second }
}

pub spec fn Notice.has_report(self, report: Report) -> Bool {
  any event in @events { event.report == report }
}

// Whether this is the earlier notice with all of its reports, and perhaps more.
pub spec fn Notice.only_adds_reports_to(self, earlier: Notice) -> Bool {
  self == Notice { ..earlier, events: @events }
    and every event in earlier.events { @events.has(event) }
}

// Whether this is the earlier notice with that one report on it, and no other change.
pub spec fn Notice.is_with_report(self, earlier: Notice, report: Report, now: Instant) -> Bool {
  if earlier.has_report(report) { return self == earlier }

  self == Notice { ..earlier, events: @events }
    and @events.size == earlier.events.size + 1
    and @events[..earlier.events.size] == earlier.events
    and @events[earlier.events.size].report == report
    and @events[earlier.events.size].at == believed_date(report, now)
}

// A report's own date is believed unless it's in the future.
spec fn believed_date(report: Report, now: Instant) -> Int {
  if report.dated is some(dated) and dated <= now { dated } else { now }
}

// Adds a report, unless an earlier run has already read it.
pub fn Notice.add_report(edit self, report: Report, now: Instant) {
  claim @is_with_report(old self, report, now)
  claim @has_report(report) and @only_adds_reports_to(old self)

  // Only good news can make a notice count, or count sooner.
  claim if report.outcome is :failed | :delayed {
    every second: Int {
      if @tells_by(second) { (old self).tells_by(second) }
    }
  }

  if @events.any(event => event.report == report) { return }

  // Another server's clock may be fast, but the event has happened by now.
  @events.push(Event { report, at: min(report.dated else now, now) })
}
