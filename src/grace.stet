// One user's grace period, and its clock.
//
// The clock stands still from the first warning until a notice tells the user. Each run works that
// out afresh from the notices, so it doesn't matter how late a report arrives or the command runs.
import json { Json }
import ./instant { Deadline, Instant, Seconds }
import ./notice { Notice }

pub type Grace {
  pub readonly user: Text,
  pub readonly deadline: Instant,  // as the warnings gave it
  pub readonly paused_from: Instant,
  pub readonly paused_seconds: Seconds = 0,
  pub notices: List<Notice> = [],
}
  // Time that has been given is never taken back.
  claim every method {
    @deadline == old @deadline and @paused_seconds >= old @paused_seconds
  }

pub Grace is Json

// Until it has a warning, a pause would begin at the deadline. So if the first warning is sent
// after that, the new deadline still isn't one that passed before the user was told.
pub fn Grace.new(user: Str, deadline: Instant) -> Grace {
  claim result.user == user and result.deadline == deadline and result.notices.is_empty()
  claim result.paused_from == deadline and result.paused_seconds == 0

  Grace { user, deadline, paused_from: deadline }
}

pub fn Grace.new_deadline(self) -> Deadline {
  claim result == @deadline + @paused_seconds

  @deadline + @paused_seconds
}

// Whether the two are the same in all but their notices.
pub spec fn Grace.has_clock_of(self, other: Grace) -> Bool {
  @user == other.user
    and @deadline == other.deadline
    and @paused_from == other.paused_from
    and @paused_seconds == other.paused_seconds
}

// Whether this is the earlier grace period, with all the time that it had been given.
pub spec fn Grace.keeps_time_of(self, earlier: Grace) -> Bool {
  @user == earlier.user
    and @deadline == earlier.deadline
    and @paused_seconds >= earlier.paused_seconds
}

pub spec fn Grace.is_told_by(self, second: Int) -> Bool {
  any each_notice in @notices { each_notice.tells_by(second) }
}

// Whether the pause begins with the first warning, on the list or not, or at an earlier deadline.
pub spec fn Grace.pauses_from_first_warning(self) -> Bool {
  @paused_from <= @deadline
    and (every sent in @notices { sent.kind is :fallback or @paused_from <= sent.sent_at })
    and (@paused_from == @deadline
      or any sent in @notices { sent.kind is not :fallback and @paused_from == sent.sent_at })
}

// Whether the user had a notice in every second that the clock has run since the first warning.
pub spec fn Grace.is_up_to_date(self, now: Instant) -> Bool {
  @pauses_from_first_warning()
    and every second in (@paused_from + @paused_seconds)..now { @is_told_by(second) }
}

// Returns when the user was first told, or none if they haven't been.
pub fn Grace.told_at(self) -> Instant? {
  claim every second: Int { @is_told_by(second) == (result is some(at) and at <= second) }

  @notices.filter_map(sent => sent.told_at()).min()
}

pub fn Grace.is_paused(self) -> Bool { @told_at() is none }

// Brings the clock up to date with the notices.
pub fn Grace.update_clock(edit self, now: Instant) {
  claim @notices == old @notices and @deadline == old @deadline and @user == old @user

  claim @is_up_to_date(now)

  // The pause lasts exactly until the user was told, unless an earlier run gave them more.
  claim @paused_seconds == max(old @paused_seconds, (@told_at() else now) - @paused_from)

  // Nobody's deadline passes before they've been told of it.
  claim if @new_deadline() < now { @is_told_by(@new_deadline()) }

  // The list may have corrected a warning's time since the last run.
  @paused_from = @deadline
  for sent in @notices {
    if sent.kind is not :fallback { @paused_from = min(@paused_from, sent.sent_at) }
  }

  @paused_seconds = max(@paused_seconds, (@told_at() else now) - @paused_from)
}
