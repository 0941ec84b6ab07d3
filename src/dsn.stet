// Reads delivery status notifications (RFC 3464, and RFC 6533 for international mail).
import zone
import extra/mime
import ./instant { Instant }
import ./notice { Outcome, Report }

// What a notification says about one recipient, and how it names the mail.
pub data Status {
  message_id: Text?,
  envelope_id: Text?,
  recipients: List<Text>,  // as the sender wrote it, and then after any forwarding
  report: Report,
}

pub table Problem | message: Str {
  no_status_part  | "it has no delivery status that a program can read"
  bad_recipient   | "a recipient's status fields are missing or can't be understood"
}

// Mail that isn't a report at all has no statuses and no problem.
pub data Reading { statuses: List<Status> = [], problem: Problem? = none }

const status_types: List<Text> = ["message/delivery-status", "message/global-delivery-status"]

const returned_types: List<Text> = [
  "message/rfc822", "text/rfc822-headers", "message/rfc822-headers", "message/global",
  "message/global-headers",
]

// What a message's own header says, for the reports in it that don't.
data Cover { in_reply_to: Text?, date: Instant? }

pub fn read_message(bytes: [u8]) -> Reading {
  // The returned mail is often cut short, so we read whatever parts there are.
  (message, _) = mime.parse(bytes, mime.Limits {})
  cover = Cover {
    in_reply_to: message_id(message.headers, "in-reply-to"),
    date: date(message.headers, "date"),
  }

  var reading = Reading {}
  reading.add_reports(message, cover)
  if reading == Reading {} and looks_like_report(message.headers) {
    reading.problem = :no_status_part
  }

  reading
}

// This never looks inside an attached message, since a report in there is about some other mail.
fn Reading.add_reports(edit self, part: mime.Part, cover: Cover) {
  if not part.is_multipart { return }
  if part.parts.first_where(is_status_part) is some(status) {
    id = returned_message_id(part) else cover.in_reply_to
    @add_statuses(status.decoded_body_lossy().utf8_lossy(), id, cover.date)
  }

  // A report has one status part. We can't tell which mail any other is about.
  if part.parts.count(is_status_part) > 1 { @problem = :bad_recipient }
  for child in part.parts { @add_reports(child, cover) }
}

fn is_status_part(part: mime.Part) -> Bool { status_types.has(part.headers.content_type()) }

// Some servers bounce in prose. We can't act on that, but the administrator should hear of it.
fn looks_like_report(headers: mime.Headers) -> Bool {
  report_type = (headers.param_lossy("content-type", "report-type") else "").lower_ascii()
  sender = (headers.get("from") else []).lower_ascii()
  report_type.ends_with("delivery-status")
    or headers.get("x-failed-recipients") is not none
    or sender.contains("mailer-daemon")
    or sender.contains("postmaster@")
}

fn returned_message_id(report: mime.Part) -> Text? {
  returned = try report.parts.first_where(child => returned_types.has(child.headers.content_type()))
  message_id(mime.Headers.parse(returned.decoded_body_lossy()), "message-id")
}

fn message_id(headers: mime.Headers, name: Str) -> Text? {
  value = try field(headers, name)
  mime.parse_message_ids(value).first() else value
}

fn Reading.add_statuses(edit self, body: Str, id: Text?, sent: Instant?) {
  groups = field_groups(body)
  envelope_id = groups.filter_map(group => field(group, "original-envelope-id")).first()

  var added = 0
  for group in groups {
    recipients = ["original-recipient", "final-recipient"].filter_map(name => address(group, name))
    if recipients.is_empty() and group.get("action") is none { continue }
    if not recipients.is_empty() and read_recipient(group, sent) is some(report) {
      @statuses.push(Status { message_id: id, envelope_id, recipients, report })
      added += 1
    } else {
      @problem = :bad_recipient
    }
  }

  // A stray line can end a group's fields early, and hide the recipient that follows it.
  if added == 0 or added < body.lines().count(names_recipient) { @problem = :bad_recipient }
}

fn names_recipient(line: Str) -> Bool {
  line.cut(':').0.trim().equals_no_case_ascii("final-recipient")
}

// A blank line separates the fields about the whole mail from those about each recipient.
fn field_groups(body: Str) -> List<mime.Headers> {
  body.lines()
    .split_where(line => line.is_blank())
    .map(lines => { mime.Headers.parse(lines.join("\n") + "\n\n") })
}

fn read_recipient(group: mime.Headers, sent: Instant?) -> Report? {
  claim result?.outcome
    == if runs_together(group) {
      none
    } else {
      read_outcome(first_word(group, "action").lower_ascii(), first_word(group, "status"))
    }

  if runs_together(group) { return none }

  action = first_word(group, "action").lower_ascii()
  code = first_word(group, "status")
  diagnostic = without_type(field(group, "diagnostic-code") else "")
  Report {
    outcome: try read_outcome(action, code),
    detail: "{code} {diagnostic.words().list().join(" ")}".trim(),
    dated: date(group, "last-attempt-date") else sent,
  }
}

// Where recipients run together, we can't tell whose status is whose.
fn runs_together(group: mime.Headers) -> Bool {
  ["action", "final-recipient"].any(name => group.get_all(name).size > 1)
}

// Takes the Action field's word in lowercase, and the Status field's code.
fn read_outcome(action: Str, code: Str) -> Outcome? {
  // Either field is enough for bad news, whatever the other says.
  spec says_failed = action == "failed" or code.starts_with("5.")
  spec says_delayed = action == "delayed" or code.starts_with("4.")
  claim (result is some(:failed)) == says_failed
  claim (result is some(:delayed)) == (says_delayed and not says_failed)

  // Good news takes both.
  claim (result is some(:delivered)) == (action == "delivered" and code.starts_with("2."))
  claim (result is some(:relayed))
    == ((action == "relayed" or action == "expanded") and code.starts_with("2."))

  outcome(Action.from_name(action) else :unknown, status_class(code))
}

type Action = failed | delayed | delivered | relayed | expanded | unknown
type StatusClass = success | temporary | permanent | unknown

fn status_class(code: Str) -> StatusClass {
  match code.first_bytes(2) {
    "2." => :success
    "4." => :temporary
    "5." => :permanent
    else => :unknown
  }
}

// Where the two fields disagree, we believe the worse news. A server that gives up after days of
// trying says `failed` with a temporary code.
table outcome(action: Action, class: StatusClass) -> Outcome? {
  :failed               | _          => :failed
  _                     | :permanent => :failed
  :delayed              | _          => :delayed
  _                     | :temporary => :delayed
  :delivered            | :success   => :delivered
  :relayed or :expanded | :success   => :relayed
  _                     | _          => none
}

// A report only confirms a notice if both of its fields say so.
claim every action: Action, class: StatusClass {
  if outcome(action, class) is some(:delivered | :relayed) {
    class is :success and action is :delivered | :relayed | :expanded
  }
}

// Returns none if the field is missing or empty.
fn field(headers: mime.Headers, name: Str) -> Text? {
  value = try headers.get(name)
  if value.is_empty() { none } else { value.utf8_lossy() }
}

// Leaves out any comment, as in "5.1.1 (no such user)".
fn first_word(headers: mime.Headers, name: Str) -> Text {
  (field(headers, name) else "").cut('(').0.words().first() else ""
}

// Drops the type from a value such as "rfc822; ann@example.edu".
fn without_type(value: Str) -> Str { (value.cut(';').1 else value).trim() }

fn address(headers: mime.Headers, name: Str) -> Text? {
  value = try field(headers, name)
  written = (try mime.parse_mailboxes_lossy(without_type(value)).first()).address
  if value.cut(';').0.trim().equals_no_case_ascii("utf-8") { unescape(written) } else { written }
}

// An address of type utf-8 may write any character by its number, as in zo\x{EB} (RFC 6533).
fn unescape(written: Str) -> Text {
  pieces = written.split_text(`\x{`).list()
  var plain: Text = pieces[0]
  for piece in pieces[1..] {
    (digits, rest) = piece.cut('}')
    character = escaped_character(digits) else return written
    plain.push_char(character)
    plain.add(rest else return written)
  }

  plain
}

fn escaped_character(digits: Str) -> Char? { Char.of(try u32.of(try digits.parse_digits(16))) }

fn date(headers: mime.Headers, name: Str) -> Instant? {
  parsed = try zone.parse_email_date(try field(headers, name))
  instant.of(try parsed.moment())
}
