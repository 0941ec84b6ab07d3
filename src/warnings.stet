// Reads the list of warnings that were sent, which is a CSV file.
import csv
import extra/mime
import ./addresses
import ./instant { Instant }

pub data Warning {
  user: Text,
  address: Text,
  fallback: Text?,
  message_id: Text,  // without its angle brackets
  envelope_id: Text?,
  sent_at: Instant,
  deadline: Instant,
  was_accepted: Bool,
}

pub data InvalidList { line: Int, problem: Text }

const required_columns: List<Text> = [
  "user", "address", "fallback", "message_id", "sent_at", "deadline",
]

// One bad row fails the whole list, since its user would otherwise be passed over unnoticed.
pub fn parse(text: Str, now: Instant) -> List<Warning> {
  read_rows(text, now) catch csv.ParseError(e) {
    fail InvalidList { line: e.line, problem: "{e.kind.message()}" }
  }
}

fn read_rows(text: Str, now: Instant) -> List<Warning> {
  var rows = csv.named_reader(text, ',')
  rows.rename_columns(name => name.trim().lower_ascii())
  for column in required_columns {
    if not rows.names.has(column) {
      fail InvalidList { line: 1, problem: "there's no column named {column}" }
    }
  }

  var warnings = Map<(Text, Instant, Text, Text?), Warning>()
  while rows.next() {
    warning = read_warning(rows, now)
    key = (warning.user, warning.deadline, warning.message_id, addresses.key(warning.address))
    if warnings.get_or_insert(key, warning) != warning {
      fail invalid(rows, "an earlier row has the same warning with other details")
    }
  }

  warnings.values()
}

fn read_warning(row: csv.Reader, now: Instant) -> Warning {
  // A pause begins at this time, so one in the future would let the clock run until then.
  sent_at = time_cell(row, "sent_at")
  if sent_at > now { fail invalid(row, "sent_at is in the future") }

  Warning {
    user: required_cell(row, "user"),
    address: address_cell(row),
    fallback: cell(row, "fallback"),
    message_id: message_id_cell(row),
    envelope_id: cell(row, "envelope_id"),
    sent_at,
    deadline: time_cell(row, "deadline"),
    was_accepted: yes_or_no_cell(row, "accepted"),
  }
}

// Returns none if the cell is blank or its column is missing.
fn cell(row: csv.Reader, column: Str) -> Str? {
  value = (try row.get(column)).trim()
  if value.is_empty() { none } else { value }
}

fn required_cell(row: csv.Reader, column: Str) -> Str {
  cell(row, column) else fail invalid(row, "{column} is empty")
}

// The address and the id are read as a report's are, or the two would never match.
fn address_cell(row: csv.Reader) -> Text {
  written = required_cell(row, "address")
  mailboxes = mime.parse_mailboxes_strict(written) catch _ { [] }
  if mailboxes is [only] and not only.address.is_empty() { return only.address }
  fail invalid(row, "address has to be one address")
}

fn message_id_cell(row: csv.Reader) -> Text {
  written = required_cell(row, "message_id")
  ids = mime.parse_message_ids(written)
  if ids.size > 1 { fail invalid(row, "message_id has to be one id") }
  id = ids.first() else written.trim_prefix("<").trim_suffix(">")
  if id.is_empty() { fail invalid(row, "message_id is empty") }
  id
}

fn time_cell(row: csv.Reader, column: Str) -> Instant {
  instant.parse(required_cell(row, column))
    else fail invalid(row, "{column} has to be a time, such as 2027-01-04T09:00:00Z")
}

fn yes_or_no_cell(row: csv.Reader, column: Str) -> Bool {
  answer = (cell(row, column) else "no").lower_ascii()
  if answer != "yes" and answer != "no" { fail invalid(row, "{column} has to be yes or no") }
  answer == "yes"
}

fn invalid(row: csv.Reader, problem: Str) -> InvalidList { InvalidList { line: row.line, problem } }
