// These tests run the real main on a simulated machine.
import server/scenarios {
  CommandResult, Behavior, Checkpoint, OutgoingCall, set_peer_behavior, checkpoint,
  mail_relay_address, move_clock, read_file, run_command, set_peer, write_file,
}

const command = "mbox warnings.csv --state state --from storage@work.test"
const header = "user,address,fallback,message_id,sent_at,deadline,accepted\n"

// The mail that has reached the relay.
fn sent() -> List<OutgoingCall> { Checkpoint {}.outgoing_calls("MAIL") }

fn recipients() -> List<Text> { sent().map(call => call.header("to")) }

// Sets the clock to a little after this time on 4 January 2027, when the warnings were sent.
fn set_time(time_of_day: Str) {
  target = instant.parse("2027-01-04T{time_of_day}Z") else panic("that's a time")
  move_clock(Duration.from_ms(target * 1000 + 100 - checkpoint().at))
}

// A warning that was sent at 09:00.
fn row(user: Str, accepted: Str = "no") -> Text {
  "{user},{user}@work.test,{user}@home.test,<{user}@warn.test>,"
    + "2027-01-04T09:00:00Z,2027-01-11T09:00:00Z,{accepted}\n"
}

fn report(message_id: Str, address: Str, action: Str, status: Str, time_of_day: Str) -> Text {
  """
    From MAILER-DAEMON Mon Jan  4 {time_of_day} 2027
    Date: 4 Jan 2027 {time_of_day} +0000
    Content-Type: multipart/report; report-type=delivery-status; boundary=b

    --b
    Content-Type: message/delivery-status

    Reporting-MTA: dns; work.test

    Final-Recipient: rfc822; {address}
    Action: {action}
    Status: {status}

    --b
    Content-Type: text/rfc822-headers

    Message-ID: <{message_id}>

    --b--


    """
}

fn on_warning(user: Str, action: Str, status: Str, time_of_day: Str) -> Text {
  report("{user}@warn.test", "{user}@work.test", action, status, time_of_day)
}

fn on_notice(call: OutgoingCall, action: Str, status: Str, time_of_day: Str) -> Text {
  message_id = call.header("message-id").trim_prefix("<").trim_suffix(">")
  report(message_id, call.header("to"), action, status, time_of_day)
}

// Runs a scene that begins at 10:00.
fn with_files(rows: [Text], reports: [Text], scene: fn()) {
  scenarios.run(main, autostart: false, settings: ["SMTP={mail_relay_address("smtp")}"], () => {
    write_file("warnings.csv", header + rows.join(""))
    write_file("mbox", reports.join(""))
    set_time("10:00:00")
    scene()
  })
}

test "it prints who was paused, for how long and why" with scenarios {
  rows = [
    row("ann", "yes"),
    row("bob", "yes").replace("bob@home.test", ""),
    row("cat"),
    row("dan"),
    row("eve", "yes"),
  ]
  reports = [
    on_warning("ann", "delayed", "4.4.1", "09:10:00"),
    on_warning("ann", "failed", "5.1.1", "09:20:00"),
    on_warning("bob", "delayed", "4.4.1", "09:10:00"),
    on_warning("cat", "delayed", "4.4.1", "09:10:00"),
    on_warning("cat", "delivered", "2.0.0", "09:30:07"),
  ]
  with_files(rows, reports, () => {
    expect run_command(command) == CommandResult {
      exit_code: 1,
      stdout: """
        ann: resumed after 3600 s (1h 0m 0s), from 2027-01-04T09:00:00Z
          deadline 2027-01-11T09:00:00Z is now 2027-01-11T10:00:00Z
          warning to ann@work.test bounced: 5.1.1
          fallback notice to ann@home.test was accepted at 2027-01-04T10:00:00Z
        bob: still paused after 3600 s (1h 0m 0s), from 2027-01-04T09:00:00Z
          deadline 2027-01-11T09:00:00Z is now 2027-01-11T10:00:00Z
          warning to bob@work.test is delayed: 4.4.1
          no notice was sent: the list has no fallback address
        cat: resumed after 1807 s (30m 7s), from 2027-01-04T09:00:00Z
          deadline 2027-01-11T09:00:00Z is now 2027-01-11T09:30:07Z
          warning to cat@work.test was delayed, and then delivered at 2027-01-04T09:30:07Z
        dan: resumed after 3600 s (1h 0m 0s), from 2027-01-04T09:00:00Z
          deadline 2027-01-11T09:00:00Z is now 2027-01-11T10:00:00Z
          warning to dan@work.test has no confirmation
          fallback notice to dan@home.test was accepted at 2027-01-04T10:00:00Z
        1 still paused, 3 resumed, 1 never paused

        """,
    }

    expect recipients() == ["ann@home.test", "dan@home.test"]
    expect sent()[0].body.contains("New deadline: 2027-01-11T10:00:00Z")
  })
}

test "a later run neither mails a resumed user nor moves their deadline" with scenarios {
  with_files([row("ann")], [], () => {
    first = run_command(command)
    set_time("12:00:00")
    write_file("mbox", on_warning("ann", "delivered", "2.0.0", "09:30:00"))
    second = run_command(command)
    expect first.exit_code == 0 and second.exit_code == 0 and sent().size == 1
    expect second.stdout.lines()[..2] == first.stdout.lines()[..2]
  })
}

test "the clock stays paused until the relay accepts the notice" with scenarios {
  with_files([row("ann")], [], () => {
    set_peer("smtp", each(:down, :drop, :stall, :status(451), :status(550)))
    refused = run_command(command)
    expect refused.exit_code == 1 and refused.stdout.starts_with("ann: still paused after 3600 s")

    set_peer("smtp", :ok)
    set_time("11:00:05")
    accepted = run_command(command)
    expect accepted.exit_code == 0 and accepted.stdout.starts_with("ann: resumed after 7205 s")
    expect accepted.stdout.contains("is now 2027-01-11T11:00:05Z")
  })
}

test "the wait for a slow relay is part of the pause" with scenarios {
  with_files([row("ann"), row("bob")], [], () => {
    set_peer("smtp", :slow(20s))
    output = run_command(command).stdout
    expect output.contains("ann: resumed after 3620 s")
      and output.contains("bob: resumed after 3640 s")
  })
}

test "one refused address doesn't hold up the others" with scenarios {
  with_files([row("ann"), row("bob")], [], () => {
    set_peer_behavior("smtp", Behavior { response: :status(550), path: "ann@home.test" })
    output = run_command(command).stdout
    expect output.contains("ann: still paused") and output.contains("bob: resumed")
    expect output.contains("the relay didn't accept the fallback notice: 550")
  })
}

test "a notice that bounces pauses its user again, until there's another address" with scenarios {
  with_files([row("ann")], [], () => {
    expect run_command(command).exit_code == 0
    write_file("mbox", on_notice(sent()[0], "failed", "5.1.1", "10:05:00"))
    set_time("11:00:00")
    bounced = run_command(command)
    expect bounced.exit_code == 1 and bounced.stdout.starts_with("ann: still paused after 7200 s")
    expect bounced.stdout.contains("fallback notice to ann@home.test bounced: 5.1.1")

    write_file("warnings.csv", header + row("ann").replace("home", "other"))
    set_time("12:00:00")
    expect run_command(command).stdout.starts_with("ann: resumed after 10800 s")
    expect recipients() == ["ann@home.test", "ann@other.test"]
  })
}

test "a notice that's delayed doesn't count, so another is sent" with scenarios {
  with_files([row("ann")], [], () => {
    _ = run_command(command)
    write_file("mbox", on_notice(sent()[0], "delayed", "4.4.1", "10:05:00"))
    set_time("11:00:00")
    for _ in 0..2 {
      expect run_command(command).stdout.starts_with("ann: resumed after 7200 s")
    }

    expect sent().size == 2
  })
}

test "a bad relay or sender is refused before anything is done" with scenarios {
  with_files([row("ann")], [], () => {
    result = run_command(each("SMTP=log {command}", "SMTP= {command}", "{command}@"))
    expect result.exit_code == 2 and read_file("state/ledger.json") is none
  })
}

test "reports that can't be paired are listed, and change no clock" with scenarios {
  with_files([row("ann", "yes")], [], () => {
    _ = run_command(command)
    before = read_file("state/ledger.json")
    write_file(
      "mbox",
      [
        report("other@warn.test", "ann@work.test", "failed", "5.1.1\u{1b}[2J", "09:10:00"),
        "From ann Mon Jan  4 09:20:00 2027\nFrom: ann@work.test\n\nThanks.\n\n",
        "From MAILER-DAEMON Mon Jan  4 09:30:00 2027\nFrom: MAILER-DAEMON\n\nSorry.\n\n",
      ].join(""),
    )
    expect run_command(command) == CommandResult {
      stdout: """
        unpaired report in message 1: <other@warn.test> to ann@work.test, failed: 5.1.1\u{fffd}[2J
        unreadable report in message 3: it has no delivery status that a program can read
        0 still paused, 0 resumed, 1 never paused

        """,
    }

    expect read_file("state/ledger.json") == before
  })
}

test "a bounce is remembered after the mailbox is emptied" with scenarios {
  with_files([row("ann", "yes")], [on_warning("ann", "failed", "5.1.1", "09:20:00")], () => {
    set_peer("smtp", :down)
    _ = run_command(command)
    write_file("mbox", "")
    set_time("11:00:00")
    expect run_command(command).stdout.starts_with("ann: still paused after 7200 s")
  })
}

// Spoils one file, and checks that the command refuses it and leaves the ledger as it was.
fn expect_refusal(path: Str, contents: Str, message: Str) {
  with_files([row("ann", "yes")], [], () => {
    expect run_command(command).exit_code == 0
    write_file(path, contents)
    before = read_file("state/ledger.json")
    result = run_command(command)
    expect result.exit_code == 2 and result.stdout == ""
    expect result.stderr.starts_with("quota-notices: {message}")
    expect read_file("state/ledger.json") == before
  })
}

test "a mailbox in another format is refused" with scenarios {
  expect_refusal("mbox", "Subject: hello\n", "mbox isn't an mbox file")
}

test "a bad list is refused" with scenarios {
  expect_refusal("warnings.csv", header + row("ann", "maybe"), "warnings.csv, line 2: accepted")
}

test "a changed deadline is refused" with scenarios {
  changed = header + row("ann").replace("01-11", "01-12")
  expect_refusal("warnings.csv", changed, "warnings.csv: ann's warning <ann@warn.test> has to keep")
}

test "a damaged ledger is refused" with scenarios {
  expect_refusal("state/ledger.json", each("", "\{"), "the ledger in state can't be read")
}
