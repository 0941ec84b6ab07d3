import codec

const bounce: [u8] = embed "../test/samples/postfix-bounce.eml"

const returned = "Content-Type: text/rfc822-headers\n\nMessage-ID: <w@x>\n"
const failure = "Final-Recipient: rfc822; ann@x\nAction: failed\nStatus: 5.1.1\n"

fn report(fields: Str, last_part: Str = returned, headers: Str = "") -> Text {
  "{headers}Content-Type: multipart/report; report-type=delivery-status; boundary=b\n\n"
    + "--b\nContent-Type: message/delivery-status\n\nReporting-MTA: dns; x\n\n{fields}\n"
    + "--b\n{last_part}\n--b--\n"
}

fn wrap(parts: [Text]) -> Text {
  "Content-Type: multipart/mixed; boundary=outer\n\n"
    + parts.map(part => "--outer\n{part}").join("")
    + "--outer--\n"
}

fn only_status(message: Str) -> Status {
  reading = read_message(message)
  expect reading.statuses.size == 1 and reading.problem is none
  reading.statuses[0]
}

fn outcome_of(action: Str, code: Str) -> Outcome? {
  reading = read_message(report("Final-Recipient: rfc822; a@x\nAction: {action}\nStatus: {code}\n"))
  expect reading.statuses.is_empty() == (reading.problem == :bad_recipient)
  (try reading.statuses.first()).report.outcome
}

test "a bounce from Postfix, with either line ending" {
  expect only_status(bounce.utf8_lossy().replace("\n", each("\n", "\r\n"))) == Status {
    message_id: "w1@example.edu",
    envelope_id: "run7-ann",
    recipients: ["ann@example.edu", "ann@physics.example.edu"],
    report: Report {
      outcome: :failed,
      detail: "5.1.1 550 Recipient address rejected: User unknown",
      dated: instant.parse("2027-01-04T09:00:05Z"),
    },
  }
}

test "the action and the status code decide the outcome together" {
  expect outcome_of("Delivered (to mailbox)", "2.0.0(ok)") == :delivered
  expect outcome_of(each("relayed", "expanded"), "2.0.0") == :relayed
  expect outcome_of("delayed", each("4.4.1", "2.0.0", "")) == :delayed
  expect outcome_of("failed", each("5.1.1", "4.4.7", "")) == :failed
  expect outcome_of("delivered", "4.2.2") == :delayed
  expect outcome_of("delivered", "5.2.2") == :failed
  expect outcome_of("delivered", "") is none
  expect outcome_of("deliverable", "2.1.5") is none
}

test "each recipient has a status, and a bad one doesn't hide the others" {
  bob = "Final-Recipient: RFC822; <Bob@x>\nAction: delayed\nStatus: 4.4.1\n"
  reading = read_message(report("{failure}\n \nAction: failed\n\n{bob}"))
  expect reading.statuses.map(status => (status.recipients[0], status.report.outcome))
    == [("ann@x", Outcome.failed), ("Bob@x", Outcome.delayed)]
  expect reading.problem == :bad_recipient
}

test "a report with no recipients, or with two that run together, is a problem" {
  fields = each(
    "",
    failure + failure,
    "Final-Recipient: rfc822; bob@x\n{failure}",
    "Action: delayed\n{failure}",
  )
  expect read_message(report(fields)) == Reading { problem: :bad_recipient }
}

test "the last attempt dates a report, or else its Date field" {
  sent = "Date: 1 Jan 1970 00:02:00 +0000\n"
  attempt = "Last-Attempt-Date: 1 Jan 1970 01:01:00 +0100\n"
  expect only_status(report(failure + attempt, headers: sent)).report.dated == 60
  expect only_status(report(failure, headers: sent)).report.dated == 120
  expect only_status(report(failure, headers: "Date: 1 Jan 1970 00:02\n")).report.dated is none
}

test "the returned mail names the original, or else In-Reply-To, and never the report's own id" {
  reply = "Message-ID: <own@x>\nIn-Reply-To: <reply@x>\n"
  encoded = "Content-Type: message/global\nContent-Transfer-Encoding: base64\n\n"
    + codec.base64("Message-ID: <w@x>\n\nHello\n")
  expect only_status(report(failure, each(returned, encoded), reply)).message_id == "w@x"
  expect only_status(report(failure, "\nnothing", reply)).message_id == "reply@x"
  expect only_status(report(failure, "\nnothing", "Message-ID: <own@x>\n")).message_id is none
}

test "the returned mail may be whole or only headers, and may be international" {
  content_type = each(
    "message/rfc822",
    "text/rfc822-headers",
    "message/rfc822-headers",
    "message/global",
    "message/global-headers",
  )
  last_part = "Content-Type: {content_type}\n\nMessage-ID: <w@x>\n"
  expect only_status(report(failure, last_part)).message_id == "w@x"
}

test "an international report is read, even if it was encoded on the way" {
  fields = "Reporting-MTA: dns; x\n\nFinal-Recipient: utf-8; zoë@x\nAction: failed\nStatus: 5.1.1\n"
  body = each("\n{fields}", "Content-Transfer-Encoding: base64\n\n{codec.base64(fields)}")
  message = "Content-Type: multipart/report; report-type=global-delivery-status; boundary=b\n\n"
    + "--b\nContent-Type: message/global-delivery-status\n{body}\n--b\n{returned}\n--b--\n"
  expect only_status(message) == Status {
    message_id: "w@x",
    envelope_id: none,
    recipients: ["zoë@x"],
    report: Report { outcome: :failed, detail: "5.1.1", dated: none },
  }
}

fn recipient_of(value: Str) -> Text {
  only_status(report(failure.replace("rfc822; ann@x", value))).recipients[0]
}

test "an international address's escapes are undone" {
  expect recipient_of(`utf-8; zo\x{EB}@x`) == "zoë@x"
  expect recipient_of(`UTF-8;\x{5C71}\x{2b}a@b\x{FC}cher.test`) == "山+a@bücher.test"
  expect recipient_of(`rfc822; zo\x{EB}@x`) == `zo\x{EB}@x`

  broken = each(`zo\x{}@x`, `zo\x{D800}@x`, `zo\x{FFFFFFFFF}@x`, `zo@x\x{EB`)
  expect recipient_of("utf-8; {broken}") == broken
}

test "a report is found inside a wrapper, but not inside an attached message" {
  expect only_status(wrap([report(failure)])).message_id == "w@x"
  expect read_message(wrap(["Content-Type: message/rfc822\n\n{report(failure)}"])) == Reading {}
}

test "each of the reports in a wrapper is read" {
  second = report(failure.replace("ann@", "bob@"), returned.replace("w@", "w2@"))
  reading = read_message(wrap([report(failure), second]))
  expect reading.statuses.map(status => (status.message_id else "", status.recipients[0]))
    == [("w@x", "ann@x"), ("w2@x", "bob@x")]
}

test "a recipient that follows a stray line isn't dropped in silence" {
  bob = failure.replace("ann@", "bob@")
  unindented = "Diagnostic-Code: smtp; 550-No such\n550 user\n"
  fields = each(
    "{failure}Diagnostic-Code: smtp; 550 No such\n \n user\n{bob}",
    "{failure}{unindented}{bob}{unindented}",
  )
  expect read_message(report(fields)).problem == :bad_recipient
}

test "a bounce in prose is a problem, and other mail is nothing" {
  header = each(
    "From: Mailer-Daemon@x",
    "From: postmaster@x",
    "X-Failed-Recipients: ann@x",
    "Content-Type: multipart/report; report-type=Delivery-Status",
    "Content-Type: multipart/report; report-type=global-delivery-status",
  )
  expect read_message("{header}\n\nSorry.\n") == Reading { problem: :no_status_part }
  expect read_message("From: ann@x\nIn-Reply-To: <w@x>\n\n{failure}") == Reading {}
}

test "a damaged bounce never reads as a delivery" (position: u16, new_byte: u8?) {
  var damaged = copy bounce
  index = Int(position) % damaged.size
  if new_byte is some(byte) { damaged[index] = byte } else { damaged.truncate(index) }
  expect read_message(damaged).statuses.all(status => status.report.outcome is :failed)
}

// What may come before a line of a delivery status, in a report from a careless server.
table Slip      | text: Str {
  nothing       | ""
  indent        | " "
  blank_line    | "\n"
  line_of_space | " \n"
  stray_line    | "550 more words\n"
  wrapped_line  | " more words\n"
  new_part      | "--b\nContent-Type: message/delivery-status\n\n"
}

data Recipient { before_fields: [Slip; 3], has_blank_line: Bool }
data Bounce { first: Recipient, others: List<Recipient>, is_nested: Bool }

// Returns a message with these bounces, and the mail and the address that each recipient names.
fn bounce_message(bounces: [Bounce], has_slips: Bool) -> (Text, List<(Text, Text)>) {
  var parts = List<Text>(), named = List<(Text, Text)>()
  for number, one in bounces {
    var fields = ""
    for recipient in [one.first] + one.others {
      to = "user{named.size}@x"
      named.push(("w{number}@x", to))
      for at, line in failure.replace("ann@x", to).lines() {
        fields.add("{if has_slips { recipient.before_fields[at].text } else { "" }}{line}\n")
      }

      if recipient.has_blank_line or not has_slips { fields.add("\n") }
    }

    part = report(fields, returned.replace("w@", "w{number}@"))
    parts.push(if one.is_nested { wrap([part]).replace("outer", "inner") } else { part })
  }

  (wrap(parts), named)
}

test "every recipient in a message is read, or else there's a problem" (bounces: List<Bounce>) {
  has_slips = each(false, true)
  (message, named) = bounce_message(bounces, has_slips)
  reading = read_message(message)
  found = reading.statuses.map(status => (Text(status.message_id else ""), status.recipients[0]))
  if has_slips {
    // A spoiled address names nobody, so it's listed as unpaired.
    expect reading.problem is not none or found.size == named.size
    expect found.all(((id, to)) => named.has((id, to)) or not named.any(one => one.1 == to))
  } else {
    expect reading.problem is none and found == named
  }
}
