// These tests run the real main on a simulated machine.
import tasks
import server/scenarios {
  CommandResult, Behavior, Checkpoint, OutgoingCall, set_peer_behavior, checkpoint, close,
  start_command, listen_at, mail_relay_address, move_clock, read_file, run_command, set_peer, write,
  write_file,
}

pub const command = "mbox warnings.csv --state state --from storage@work.test"
pub const header = "user,address,fallback,message_id,sent_at,deadline,accepted\n"

// The mail that has reached the relay.
pub fn sent() -> List<OutgoingCall> { Checkpoint {}.outgoing_calls("MAIL") }

fn recipients() -> List<Text> { sent().map(call => call.header("to")) }

// Sets the clock to a little after this time on 4 January 2027, when the warnings were sent.
pub fn set_time(time_of_day: Str) {
  target = instant.parse("2027-01-04T{time_of_day}Z") else panic("that's a time")
  move_clock(Duration.from_ms(target * 1000 + 100 - checkpoint().at))
}

// A warning that was sent at 09:00.
fn row(user: Str, accepted: Str = "no") -> Text {
  "{user},{user}@work.test,{user}@home.test,<{user}@warn.test>,"
    + "2027-01-04T09:00:00Z,2027-01-11T09:00:00Z,{accepted}\n"
}

pub fn report(message_id: Str, address: Str, action: Str, status: Str, time_of_day: Str) -> Text {
  """
    From MAILER-DAEMON Mon Jan  4 {time_of_day} 2027
    Date: 4 Jan 2027 {time_of_day} +0000
    Content-Type: multipart/report; report-type=delivery-status; boundary=b

    --b
    Content-Type: message/delivery-status

    Reporting-MTA: dns; work.test

    Final-Recipient: rfc822; {address}
    Action: {action}
    Status: {status}

    --b
    Content-Type: text/rfc822-headers

    Message-ID: <{message_id}>

    --b--


    """
}

fn on_warning(user: Str, action: Str, status: Str, time_of_day: Str) -> Text {
  report("{user}@warn.test", "{user}@work.test", action, status, time_of_day)
}

fn on_notice(call: OutgoingCall, action: Str, status: Str, time_of_day: Str) -> Text {
  message_id = call.header("message-id").trim_prefix("<").trim_suffix(">")
  report(message_id, call.header("to"), action, status, time_of_day)
}

// Runs a scene that begins at 10:00.
pub fn with_files(rows: [Text], reports: [Text], scene: fn()) {
  scenarios.run(main, autostart: false, settings: ["SMTP={mail_relay_address("smtp")}"], () => {
    write_file("warnings.csv", header + rows.join(""))
    write_file("mbox", reports.join(""))
    set_time("10:00:00")
    scene()
  })
}

test "it prints who was paused, for how long and why" with scenarios {
  rows = [
    row("ann", "yes"),
    row("bob", "yes").replace("bob@home.test", ""),
    row("cat"),
    row("dan"),
    row("eve", "yes"),
  ]
  reports = [
    on_warning("ann", "delayed", "4.4.1", "09:10:00"),
    on_warning("ann", "failed", "5.1.1", "09:20:00"),
    on_warning("bob", "delayed", "4.4.1", "09:10:00"),
    on_warning("cat", "delayed", "4.4.1", "09:10:00"),
    on_warning("cat", "delivered", "2.0.0", "09:30:07"),
  ]
  with_files(rows, reports, () => {
    expect run_command(command) == CommandResult {
      exit_code: 1,
      stdout: """
        ann: resumed after 3600 s (1h 0m 0s), from 2027-01-04T09:00:00Z
          deadline 2027-01-11T09:00:00Z is now 2027-01-11T10:00:00Z
          warning to ann@work.test bounced: 5.1.1
          fallback notice to ann@home.test was accepted at 2027-01-04T10:00:00Z
        bob: still paused after 3600 s (1h 0m 0s), from 2027-01-04T09:00:00Z
          deadline 2027-01-11T09:00:00Z is now 2027-01-11T10:00:00Z
          warning to bob@work.test is delayed: 4.4.1
          no notice was sent: the list has no fallback address
        cat: resumed after 1807 s (30m 7s), from 2027-01-04T09:00:00Z
          deadline 2027-01-11T09:00:00Z is now 2027-01-11T09:30:07Z
          warning to cat@work.test was delayed, and then delivered at 2027-01-04T09:30:07Z
        dan: resumed after 3600 s (1h 0m 0s), from 2027-01-04T09:00:00Z
          deadline 2027-01-11T09:00:00Z is now 2027-01-11T10:00:00Z
          warning to dan@work.test has no confirmation
          fallback notice to dan@home.test was accepted at 2027-01-04T10:00:00Z
        1 still paused, 3 resumed, 1 never paused

        """,
    }

    expect recipients() == ["ann@home.test", "dan@home.test"]
    expect sent()[0].body.contains("New deadline: 2027-01-11T10:00:00Z")
  })
}

test "it gives a warning's latest news, and leaves out one that's off the list" with scenarios {
  reminder = row("ann").replace("ann@warn", "reminder@warn").replace("ann@work", "old@work")
  delays = [
    on_warning("ann", "delayed", "4.4.1", "09:10:00"),
    on_warning("ann", "delayed", "4.2.2", "09:20:00"),
  ]
  with_files([row("ann"), reminder], delays, () => {
    expect run_command(command).stdout.contains("warning to old@work.test has no confirmation")
    write_file("warnings.csv", header + row("ann"))
    expect run_command(command).stdout.lines().filter(line => line.contains("warning to"))
      == ["  warning to ann@work.test is delayed: 4.2.2"]
  })
}

test "a later run neither mails a resumed user nor moves their deadline" with scenarios {
  with_files([row("ann")], [], () => {
    first = run_command(command)
    set_time("12:00:00")
    write_file("mbox", on_warning("ann", "delivered", "2.0.0", "09:30:00"))
    second = run_command(command)
    expect first.exit_code == 0 and second.exit_code == 0 and sent().size == 1
    expect second.stdout.lines()[..2] == first.stdout.lines()[..2]
  })
}

test "correcting a sent_at that was too early pauses nobody" with scenarios {
  with_files([row("ann", "yes").replace("2027-01-04", "2026-01-04")], [], () => {
    expect run_command(command).stdout == "0 still paused, 0 resumed, 1 never paused\n"
    write_file("warnings.csv", header + row("ann", "yes"))
    expect run_command(command).stdout == "0 still paused, 0 resumed, 1 never paused\n"
  })
}

test "correcting a sent_at that was too late leaves a delivery at its own time" with scenarios {
  delivery = on_warning("ann", "delivered", "2.0.0", "09:00:05")
  with_files([row("ann").replace("04T09:00", "04T09:50")], [delivery], () => {
    expect run_command(command).stdout == "0 still paused, 0 resumed, 1 never paused\n"
    write_file("warnings.csv", header + row("ann"))
    write_file("mbox", each(delivery, ""))
    expect run_command(command).stdout.starts_with("ann: resumed after 5 s")
  })
}

test "the clock stays paused until the relay accepts the notice" with scenarios {
  with_files([row("ann")], [], () => {
    set_peer("smtp", each(:down, :drop, :stall, :status(451), :status(550)))
    refused = run_command(command)
    expect refused.exit_code == 1 and refused.stdout.starts_with("ann: still paused after 3600 s")

    set_peer("smtp", :ok)
    set_time("11:00:05")
    accepted = run_command(command)
    expect accepted.exit_code == 0 and accepted.stdout.starts_with("ann: resumed after 7205 s")
    expect accepted.stdout.contains("is now 2027-01-11T11:00:05Z")
  })
}

// The ledger that's on disk.
fn saved() -> ledger.Ledger {
  ledger.decode(read_file("state/ledger.json") else panic("a run has saved the ledger"))
}

// Whom each fallback notice in the saved ledger is to.
fn recorded_notices() -> List<Text> {
  saved().graces
    .flat_map(period => period.notices.filter(record => record.kind is :fallback))
    .map(record => record.recipient)
}

test "a notice that the relay refused leaves no record" with scenarios {
  with_files([row("ann"), row("bob")], [], () => {
    code = each(451, 550)
    set_peer_behavior("smtp", Behavior { response: :status(code), path: "ann@home.test" })
    output = run_command(command).stdout
    expect output.lines()[2] == "  warning to ann@work.test has no confirmation"
    expect output.lines()[3].starts_with("  the relay didn't accept the fallback notice: {code}")
    expect recorded_notices() == ["bob@home.test"]
  })
}

test "once the relay has failed, no other notice is tried or recorded" with scenarios {
  with_files([row("ann"), row("bob")], [], () => {
    listen_at("relay", 2525)
    listen_at("second try", 2525)
    running = start_command("SMTP=localhost:2525 {command}")
    _ = write("relay", "554 no service\r\n", 5s)
    close("relay")
    expect write("second try", "220 ready\r\n", 5s)[0].end is :refused
    expect running.wait_for_exit(1s) == 1
    expect running.stdout().count("because the relay can't be used: 554 no service") == 2
    expect recorded_notices() == []
  })
}

test "a relay that hangs isn't waited for once for every user" with scenarios {
  with_files(List.filled_by(20, number => row("user{number}")), [], () => {
    set_peer("smtp", :stall)
    started = Clock.now()
    result = run_command(command)
    expect Clock.now() - started < 31m
    expect result.stdout.count("the relay can't be used: it has stopped answering") == 17
    expect result.exit_code == 1 and recorded_notices().size == 3
  })
}

type Treatment = accepts | accepts_slowly | refuses | hangs_up | hangs_early | hangs_late
type Treatments = List<Treatment> where it.size <= 8

// Plays a relay that takes one notice on this connection.
fn treat_notice(connection: Str, treatment: Treatment) {
  _ = write(connection, "220 ready\r\n", 11m)
  expect write(connection, "250 relay\r\n", 5s)[0].body.starts_with("MAIL FROM")
  if treatment is :hangs_early { return }
  for reply in ["250 ok", "250 ok", "354 go on"] { _ = write(connection, "{reply}\r\n", 5s) }
  if treatment is :hangs_late { return }
  if treatment is :accepts_slowly { _ = tasks.sleep(6m) }
  if treatment is not :hangs_up {
    _ = write(connection, if treatment is :refuses { "550 no\r\n" } else { "250 ok\r\n" }, 5s)
  }

  close(connection)
}

fn expect_tries(treatments: [Treatment]) {
  hangs = treatments.map(one => one is :hangs_early | :hangs_late)
  var tried = 0
  while tried < hangs.size and hangs[..tried].last_items(3) != [true, true, true] { tried += 1 }

  with_files(List.filled_by(treatments.size, number => row("user{number}")), [], () => {
    for number in 0..tried { listen_at("try {number}", 2525) }
    running = start_command("SMTP=localhost:2525 {command}")
    for number in 0..tried { treat_notice("try {number}", treatments[number]) }
    expect running.wait_for_exit(11m) is not none
    expect running.stdout().count("it has stopped answering") == treatments.size - tried
    expect running.stdout().count(": resumed")
      == treatments[..tried].count(one => one is :accepts | :accepts_slowly)
  })
}

test "everyone is tried until the relay has hung three times in a row" (treatments: Treatments)
    with scenarios {
  expect_tries(treatments)
}

test "anything but a hang shows that the relay is alive" with scenarios {
  expect_tries([
    :hangs_early,
    :hangs_late,
    each(Treatment.all),
    :hangs_late,
    :hangs_early,
    :accepts,
  ])
}

test "a notice that the relay never answered is kept, and a report can confirm it" with scenarios {
  with_files([row("ann")], [], () => {
    set_peer("smtp", :drop)
    lost = run_command(command)
    expect lost.exit_code == 1 and lost.stdout.contains("the relay didn't say whether it accepted")
    expect recorded_notices() == ["ann@home.test"]

    write_file("mbox", on_notice(sent()[0], "delivered", "2.0.0", "10:05:00"))
    set_time("11:00:00")
    expect run_command(command).stdout.starts_with("ann: resumed after 3900 s")
    expect sent().size == 1
  })
}

test "a crash in a long run forgets no notice that was accepted long before" with scenarios {
  with_files([row("ann"), row("bob")], [], () => {
    set_peer("smtp", :slow(20s))
    running = start_command(command)
    _ = tasks.sleep(30s)
    running.signal(:kill)

    expect run_command(command).stdout.starts_with("ann: resumed after 3620 s")
    expect recipients() == ["ann@home.test", "bob@home.test", "bob@home.test"]
  })
}

test "the wait for a slow relay is part of the pause" with scenarios {
  with_files([row("ann"), row("bob")], [], () => {
    set_peer("smtp", :slow(20s))
    output = run_command(command).stdout
    expect output.contains("ann: resumed after 3620 s")
      and output.contains("bob: resumed after 3640 s")
  })
}

test "one refused address doesn't hold up the others" with scenarios {
  with_files([row("ann"), row("bob")], [], () => {
    set_peer_behavior("smtp", Behavior { response: :status(550), path: "ann@home.test" })
    output = run_command(command).stdout
    expect output.contains("ann: still paused") and output.contains("bob: resumed")
    expect output.contains("the relay didn't accept the fallback notice: 550")
  })
}

test "a notice that bounces pauses its user again, until there's another address" with scenarios {
  with_files([row("ann")], [], () => {
    expect run_command(command).exit_code == 0
    write_file("mbox", on_notice(sent()[0], "failed", "5.1.1", "10:05:00"))
    set_time("11:00:00")
    bounced = run_command(command)
    expect bounced.exit_code == 1 and bounced.stdout.starts_with("ann: still paused after 7200 s")
    expect bounced.stdout.contains("fallback notice to ann@home.test bounced: 5.1.1")

    write_file("warnings.csv", header + row("ann").replace("home", "other"))
    set_time("12:00:00")
    expect run_command(command).stdout.starts_with("ann: resumed after 10800 s")
    expect recipients() == ["ann@home.test", "ann@other.test"]
  })
}

test "a notice's bounce is paired however the address was spelled on the way" with scenarios {
  fallback = each("ann@bücher.test", "Ann@BÜcher.test", "zoë@bücher.test", "a..b@home.test")
  with_files([row("ann").replace("ann@home.test", fallback)], [], () => {
    expect run_command(command).exit_code == 0
    write_file("mbox", on_notice(sent()[0], "failed", "5.1.1", "10:05:00"))
    set_time("11:00:00")
    expect run_command(command).stdout.starts_with("ann: still paused after 7200 s")
    expect sent().size == 1
  })
}

test "a warning's bounce is paired if the list copies its header's fields" with scenarios {
  address = each("ann@work.test", "<ann@work.test>", "Ann <ann@work.test>", `"a..b"@work.test`)
  id = each("<ann@warn.test>", "< ann@warn.test >", "<ann@warn.test> (added by postmaster@x)")
  listed = row("ann", "yes")
    .replace("ann@work.test", "\"{address.replace(`"`, `""`)}\"")
    .replace("<ann@warn.test>", id)
  bounce = report("ann@warn.test", address, "failed", "5.1.1", "09:20:00")
  with_files([listed], [bounce], () => {
    expect run_command(command).stdout.starts_with("ann: resumed after 3600 s")
  })
}

test "a notice that's delayed doesn't count, so another is sent" with scenarios {
  with_files([row("ann")], [], () => {
    _ = run_command(command)
    write_file("mbox", on_notice(sent()[0], "delayed", "4.4.1", "10:05:00"))
    set_time("11:00:00")
    for _ in 0..2 {
      expect run_command(command).stdout.starts_with("ann: resumed after 7200 s")
    }

    expect sent().size == 2
  })
}

test "a bad relay or sender is refused before anything is done" with scenarios {
  with_files([row("ann")], [], () => {
    result = run_command(each("SMTP=log {command}", "SMTP= {command}", "{command}@"))
    expect result.exit_code == 2 and read_file("state/ledger.json") is none
  })
}

// Plays a relay that doesn't offer TLS, and returns what it's sent after its answer to EHLO.
fn play_relay_without_tls() -> Text {
  expect write("relay", "220 ready\r\n", 5s)[0].body.starts_with("EHLO")
  answer = write("relay", "250-relay\r\n250 AUTH PLAIN\r\n", 5s)[0].body
  close("relay")
  answer
}

test "only a relay on this machine that needs no login is used without TLS" with scenarios {
  (settings, is_used) = each(
    ("SMTP=relay.test:2525", false),
    ("SMTP=127.0.0.1.relay.test:2525", false),
    ("SMTP=relay.test:2525 SMTP_LOGIN=storage:secret@relay.test", false),
    ("SMTP=localhost:2525 SMTP_LOGIN=storage:secret@localhost", false),
    ("SMTP=localhost:2525", true),
  )
  with_files([row("ann")], [], () => {
    listen_at("relay", 2525)
    running = start_command("{settings} {command}")
    received = play_relay_without_tls()
    expect if is_used { received.starts_with("MAIL FROM") } else { received == "" }
    expect running.wait_for_exit(1m) == 1
  })
}

// Plays a relay that gives these replies and hangs up, and returns why Ann is still paused.
fn reason_after(
  replies: [Text],
  relay: Str = "localhost",
  fallback: Str = "ann@home.test",
) -> Text {
  write_file("warnings.csv", header + row("ann").replace("ann@home.test", fallback))
  listen_at("relay", 2525)
  running = start_command("SMTP={relay}:2525 {command}")
  for reply in replies { _ = write("relay", "{reply}\r\n", 5s) }
  close("relay")
  expect running.wait_for_exit(1m) == 1
  running.stdout().lines()[3].trim()
}

test "it says what the relay lacks, and not what it last agreed to" with scenarios {
  greeting: List<Text> = ["220 ready", "250-relay\r\n250 PIPELINING"]
  with_files([], [], () => {
    expect reason_after(greeting, relay: "relay.test")
      == "no notice was sent, because the relay can't be used: "
        + "it doesn't offer TLS, or the login that SMTP_LOGIN needs"
    expect reason_after(greeting, fallback: "zoë@home.test")
      == "the relay didn't accept the fallback notice: it doesn't take international addresses"
  })
}

test "wherever the relay stops, the reason is its refusal and never a reply that agreed"
    with scenarios {
  agreed: List<Text> = ["220 agreed", "250-agreed\r\n250 agreed", "250 agreed", "250 agreed"]
  count = each(0..=agreed.size)
  code = each(none, 451, 550)
  refusal: List<Text> = if code is some(number) { ["{number}-not\r\n{number} today"] } else { [] }
  (relay, fallback) = each(
    ("localhost", "ann@home.test"),
    ("relay.test", "ann@home.test"),
    ("localhost", "zoë@home.test"),
  )

  // A client that needs TLS or SMTPUTF8 gives up after the second reply.
  gives_up = relay != "localhost" or not fallback.is_ascii()
  replies = (agreed[..count] + refusal).first_items(if gives_up { 2 } else { agreed.size + 1 })
  with_files([], [], () => {
    reason = reason_after(replies, relay, fallback)
    expect not reason.contains("agreed")

    // After a 5xx to EHLO the client tries HELO, which gets no reply here.
    if code is some(number) and replies.size > count and (count, number) != (1, 550) {
      expect reason.ends_with(": {number} not today")
    }
  })
}

test "a relay on another machine is used if it has TLS" with scenarios {
  with_files([row("ann")], [], () => {
    relay = mail_relay_address("smtp").replace("127.0.0.1", "relay.test")
    login = each("", "SMTP_LOGIN=storage:secret@relay.test")
    expect run_command("SMTP={relay} {login} {command}").exit_code == 0
    expect recipients() == ["ann@home.test"]
  })
}

test "reports that can't be paired are listed, and change no clock" with scenarios {
  with_files([row("ann", "yes")], [], () => {
    _ = run_command(command)
    before = read_file("state/ledger.json")
    write_file(
      "mbox",
      [
        report("other@warn.test", "ann@work.test", "failed", "5.1.1\u{1b}[2J", "09:10:00"),
        "From ann Mon Jan  4 09:20:00 2027\nFrom: ann@work.test\n\nThanks.\n\n",
        "From MAILER-DAEMON Mon Jan  4 09:30:00 2027\nFrom: MAILER-DAEMON\n\nSorry.\n\n",
      ].join(""),
    )
    expect run_command(command) == CommandResult {
      stdout: """
        unpaired report in message 1: <other@warn.test> to ann@work.test, failed: 5.1.1\u{fffd}[2J
        unreadable report in message 3: it has no delivery status that a program can read
        0 still paused, 0 resumed, 1 never paused

        """,
    }

    expect read_file("state/ledger.json") == before
  })
}

test "a false Content-Length doesn't hide the next report" with scenarios {
  bounce = on_warning("ann", "failed", "5.1.1", "09:20:00")
  body = "Hello.\n\n"

  // The length ends at the bounce's end, with or without the blank line after it.
  length = body.size + bounce.size - each(0, 1)
  forged = "From eve Mon Jan  4 09:10:00 2027\nContent-Length: {length}\n\n{body}"
  next = each("", on_warning("ann", "delayed", "4.4.1", "09:10:00"))
  with_files([row("ann", "yes")], [forged, bounce, next], () => {
    expect run_command(command).stdout.contains("warning to ann@work.test bounced: 5.1.1")
  })
}

test "a stray report is numbered as a mail reader shows it, and named by what it has"
    with scenarios {
  folder_data = "From MAILER-DAEMON Mon Jan  4 09:00:00 2027\nFrom: MAILER-DAEMON\n"
    + "Subject: DON'T DELETE THIS MESSAGE -- FOLDER INTERNAL DATA\nX-IMAP: 1799053200 0000000002\n\n"
  nameless = on_warning("ann", "failed", "", "09:20:00").replace("Message-ID", "Subject")
  enveloped = nameless.replace("Reporting-MTA", "Original-Envelope-Id: e1\nReporting-MTA")
  with_files([row("ann", "yes")], [folder_data, nameless, enveloped], () => {
    expect run_command(command).stdout == """
      unpaired report in message 1: a mail with no id to ann@work.test, failed
      unpaired report in message 2: envelope e1 to ann@work.test, failed
      0 still paused, 0 resumed, 1 never paused

      """
  })
}

test "a bounce is remembered after the mailbox is emptied" with scenarios {
  with_files([row("ann", "yes")], [on_warning("ann", "failed", "5.1.1", "09:20:00")], () => {
    set_peer("smtp", :down)
    _ = run_command(command)
    write_file("mbox", "")
    set_time("11:00:00")
    expect run_command(command).stdout.starts_with("ann: still paused after 7200 s")
  })
}

// Spoils one file, and checks that the command refuses it and leaves the ledger as it was.
fn expect_refusal(path: Str, contents: Str, message: Str) {
  with_files([row("ann", "yes")], [], () => {
    expect run_command(command).exit_code == 0
    write_file(path, contents)
    before = read_file("state/ledger.json")
    result = run_command(command)
    expect result.exit_code == 2 and result.stdout == ""
    expect result.stderr.starts_with("quota-notices: {message}")
    expect read_file("state/ledger.json") == before
  })
}

test "a mailbox in another format is refused" with scenarios {
  expect_refusal("mbox", "Subject: hello\n", "mbox isn't an mbox file")
}

test "a bad list is refused" with scenarios {
  expect_refusal("warnings.csv", header + row("ann", "maybe"), "warnings.csv, line 2: accepted")
}

test "a changed deadline is refused" with scenarios {
  changed = header + row("ann").replace("01-11", "01-12")
  expect_refusal("warnings.csv", changed, "warnings.csv: ann's warning <ann@warn.test> has to keep")
}

test "a damaged ledger is refused" with scenarios {
  expect_refusal("state/ledger.json", each("", "\{"), "the ledger in state can't be read")
}

// The rest of a line that begins with this label.
pub fn after_label(text: Str, label: Str) -> Text {
  (text.cut_text(label).1 else panic("the text has that label")).cut('\n').0
}

test "whatever fails, the user is told and keeps the deadline that they were given" with scenarios {
  with_files([row("ann", "yes")], [on_warning("ann", "failed", "5.1.1", "09:20:00")], () => {
    _ = simulate(() => run_command(command))
    result = run_command(command)
    expect result.exit_code == 0 and result.stdout.starts_with("ann: resumed")
    expect not sent().is_empty()
    deadline = after_label(result.stdout, " is now ")
    for call in sent() {
      expect after_label(call.body, "New deadline: ").cut(' ').0 <= deadline
    }
  })
}

test "whatever fails, the bounce of a notice that went out can be paired" with scenarios {
  with_files([row("ann")], [], () => {
    _ = simulate(() => run_command(command))
    write_file("mbox", sent().map(call => on_notice(call, "failed", "5.1.1", "10:00:01")).join(""))
    set_peer("smtp", :down, optional: true)
    result = run_command(command)
    expect result.exit_code == 1 and result.stdout.starts_with("ann: still paused")
    expect not result.stdout.contains("unpaired")
  })
}

test "runs at the same time send each user one notice" with scenarios {
  with_files([row("ann"), row("bob")], [], () => {
    results = simulate(only: [], () => tasks.map_index(3, _ => run_command(command)))
    expect results.all(result => result.exit_code == 0 and result.stdout == results[0].stdout)
    expect recipients() == ["ann@home.test", "bob@home.test"]
  })
}

pub table News | status: Str {
  failed       | "5.1.1"
  delayed      | "4.4.1"
  relayed      | "2.0.0"
  delivered    | "2.0.0"
}

type Minute = Int where 0 <= it <= 59
type Subject = first_warning | second_warning | other_mail
data Heard { subject: Subject, news: News, minute: Minute }

// Whether one warning had reached the user by this minute past nine, from the README's words.
fn model_is_told(heard: [Heard], was_accepted: Bool, minute: Int) -> Bool {
  if heard.any(report => report.news is :failed) { return false }
  last_delay = heard.filter(report => report.news is :delayed).map(report => report.minute).max()
  (was_accepted and last_delay is none)
    or heard.any(report => report.news is :delivered and report.minute <= minute)
    or heard.any(
      report => report.news is :relayed and (last_delay else -1) < report.minute <= minute
    )
}

test "the pause is the time without a notice, counted minute by minute" (
  heard: List<Heard>,
  was_accepted: Bool,
) with scenarios {
  first = heard.filter(report => report.subject is :first_warning)
  second = heard.filter(report => report.subject is :second_warning)
  var minutes = 0
  for minute in 0..60 {
    if not model_is_told(first, was_accepted, minute) and not model_is_told(second, false, minute) {
      minutes += 1
    }
  }

  rows = [
    row("ann", if was_accepted { "yes" } else { "no" }).replace("ann@warn", "first_warning@warn"),
    row("ann").replace("ann@warn", "second_warning@warn"),
  ]
  reports = heard.map(one => {
    at = "09:{one.minute.zero_pad(2)}:00"
    report("{one.subject.name}@warn.test", "ann@work.test", one.news.name, one.news.status, at)
  })

  with_files(rows, reports, () => {
    output = run_command(command).stdout
    expect output.count("unpaired report") == heard.count(one => one.subject is :other_mail)
    expect sent().size == if minutes == 60 { 1 } else { 0 }
    if minutes == 0 {
      expect output.ends_with("1 never paused\n")
    } else {
      expect output.starts_with("ann: resumed after {minutes * 60} s")
      expect after_label(output, " is now ")
        == "2027-01-11T{(9 + minutes / 60).zero_pad(2)}:{(minutes % 60).zero_pad(2)}:00Z"
    }
  })
}
