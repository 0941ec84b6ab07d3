// Times, in whole seconds. The rules count in these, so no arithmetic on a deadline ever rounds.
import time

// RFC 3339 can write the years 0 to 9999.
const first = -62_167_219_200
const last = 253_402_300_799

// Seconds since 1970.
pub type Instant = Int where first <= it <= last

// The seconds between two instants.
pub type Seconds = Int where 0 <= it <= last - first

// An instant that may have been put off by some seconds.
pub type Deadline = Int where first <= it <= last + (last - first)

// Drops any fraction of a second.
pub fn of(moment: Moment) -> Instant? { Instant.of(moment.ms().floor_div(1000)) }

pub fn now() -> Instant { of(Clock.now()) else panic("the year is between 0 and 9999") }

// Reads an RFC 3339 time, such as 2027-01-04T09:00:00Z.
pub fn parse(text: Str) -> Instant? { of(try time.parse(text)) }

pub fn format(at: Deadline) -> Text {
  if at > last { return "{at - last} s after {format(last)}" }
  "{time.Timestamp.of(Moment.from_seconds(at))}"
}

// Writes a length of time for people, as in "2d 0h 5m 9s".
pub fn format_length(length: Seconds) -> Text {
  (days, hours, minutes) = (length / 86_400, length / 3600 % 24, length / 60 % 60)
  seconds = length % 60
  if days > 0 { return "{days}d {hours}h {minutes}m {seconds}s" }
  if hours > 0 { return "{hours}h {minutes}m {seconds}s" }
  if minutes > 0 { "{minutes}m {seconds}s" } else { "{seconds}s" }
}

expect parse("1970-01-01T01:00:07.9+01:00") == 7
expect parse("1969-12-31T23:59:59.5Z") == -1
expect parse("2027-01-04 morning") is none
expect format(86_407) == "1970-01-02T00:00:07Z"
expect format(last + 5) == "5 s after 9999-12-31T23:59:59Z"
expect format_length(0) == "0s"
expect format_length(60) == "1m 0s"
expect format_length(3601) == "1h 0m 1s"
expect format_length(173_109) == "2d 0h 5m 9s"
