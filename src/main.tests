// These tests run the real main on a simulated machine.
import server/scenarios {
  CommandResult, checkpoint, move_clock, read_file, run_command, write_file,
}

const command = "mbox warnings.csv --state state"
const header = "user,address,fallback,message_id,sent_at,deadline,accepted\n"

// Sets the clock to a little after this time on 4 January 2027, when the warnings were sent.
fn set_time(time_of_day: Str) {
  target = instant.parse("2027-01-04T{time_of_day}Z") else panic("that's a time")
  move_clock(Duration.from_ms(target * 1000 + 100 - checkpoint().at))
}

// A warning that was sent at 09:00.
fn row(user: Str, accepted: Str = "no") -> Text {
  "{user},{user}@work.test,{user}@home.test,<{user}@warn.test>,"
    + "2027-01-04T09:00:00Z,2027-01-11T09:00:00Z,{accepted}\n"
}

fn report(message_id: Str, address: Str, action: Str, status: Str, time_of_day: Str) -> Text {
  """
    From MAILER-DAEMON Mon Jan  4 {time_of_day} 2027
    Date: 4 Jan 2027 {time_of_day} +0000
    Content-Type: multipart/report; report-type=delivery-status; boundary=b

    --b
    Content-Type: message/delivery-status

    Reporting-MTA: dns; work.test

    Final-Recipient: rfc822; {address}
    Action: {action}
    Status: {status}

    --b
    Content-Type: text/rfc822-headers

    Message-ID: <{message_id}>

    --b--


    """
}

fn on_warning(user: Str, action: Str, status: Str, time_of_day: Str) -> Text {
  report("{user}@warn.test", "{user}@work.test", action, status, time_of_day)
}

// Runs a scene that begins at 10:00.
fn with_files(rows: [Text], reports: [Text], scene: fn()) {
  scenarios.run(main, autostart: false, () => {
    write_file("warnings.csv", header + rows.join(""))
    write_file("mbox", reports.join(""))
    set_time("10:00:00")
    scene()
  })
}

test "it prints who was paused, for how long and why" with scenarios {
  rows = [row("ann", "yes"), row("bob", "yes"), row("cat"), row("dan"), row("eve", "yes")]
  reports = [
    on_warning("ann", "delayed", "4.4.1", "09:10:00"),
    on_warning("ann", "failed", "5.1.1", "09:20:00"),
    on_warning("bob", "delayed", "4.4.1", "09:10:00"),
    on_warning("cat", "delayed", "4.4.1", "09:10:00"),
    on_warning("cat", "delivered", "2.0.0", "09:30:07"),
  ]
  with_files(rows, reports, () => {
    expect run_command(command) == CommandResult {
      exit_code: 1,
      stdout: """
        ann: still paused after 3600 s (1h 0m 0s), from 2027-01-04T09:00:00Z
          deadline 2027-01-11T09:00:00Z is now 2027-01-11T10:00:00Z
          warning to ann@work.test bounced: 5.1.1
        bob: still paused after 3600 s (1h 0m 0s), from 2027-01-04T09:00:00Z
          deadline 2027-01-11T09:00:00Z is now 2027-01-11T10:00:00Z
          warning to bob@work.test is delayed: 4.4.1
        cat: resumed after 1807 s (30m 7s), from 2027-01-04T09:00:00Z
          deadline 2027-01-11T09:00:00Z is now 2027-01-11T09:30:07Z
          warning to cat@work.test was delayed, and then delivered at 2027-01-04T09:30:07Z
        dan: still paused after 3600 s (1h 0m 0s), from 2027-01-04T09:00:00Z
          deadline 2027-01-11T09:00:00Z is now 2027-01-11T10:00:00Z
          warning to dan@work.test has no confirmation
        3 still paused, 1 resumed, 1 never paused

        """,
    }
  })
}

test "reports that can't be paired are listed, and change no clock" with scenarios {
  with_files([row("ann", "yes")], [], () => {
    _ = run_command(command)
    before = read_file("state/ledger.json")
    write_file(
      "mbox",
      [
        report("other@warn.test", "ann@work.test", "failed", "5.1.1\u{1b}[2J", "09:10:00"),
        "From ann Mon Jan  4 09:20:00 2027\nFrom: ann@work.test\n\nThanks.\n\n",
        "From MAILER-DAEMON Mon Jan  4 09:30:00 2027\nFrom: MAILER-DAEMON\n\nSorry.\n\n",
      ].join(""),
    )
    expect run_command(command) == CommandResult {
      stdout: """
        unpaired report in message 1: <other@warn.test> to ann@work.test, failed: 5.1.1\u{fffd}[2J
        unreadable report in message 3: it has no delivery status that a program can read
        0 still paused, 0 resumed, 1 never paused

        """,
    }

    expect read_file("state/ledger.json") == before
  })
}

test "a bounce is remembered after the mailbox is emptied" with scenarios {
  with_files([row("ann", "yes")], [on_warning("ann", "failed", "5.1.1", "09:20:00")], () => {
    _ = run_command(command)
    write_file("mbox", "")
    set_time("11:00:00")
    expect run_command(command).stdout.starts_with("ann: still paused after 7200 s")
  })
}

// Spoils one file, and checks that the command refuses it and leaves the ledger as it was.
fn expect_refusal(path: Str, contents: Str, message: Str) {
  with_files([row("ann", "yes")], [], () => {
    expect run_command(command).exit_code == 0
    write_file(path, contents)
    before = read_file("state/ledger.json")
    result = run_command(command)
    expect result.exit_code == 2 and result.stdout == ""
    expect result.stderr.starts_with("quota-notices: {message}")
    expect read_file("state/ledger.json") == before
  })
}

test "a mailbox in another format is refused" with scenarios {
  expect_refusal("mbox", "Subject: hello\n", "mbox isn't an mbox file")
}

test "a bad list is refused" with scenarios {
  expect_refusal("warnings.csv", header + row("ann", "maybe"), "warnings.csv, line 2: accepted")
}

test "a changed deadline is refused" with scenarios {
  changed = header + row("ann").replace("01-11", "01-12")
  expect_refusal("warnings.csv", changed, "warnings.csv: ann's warning <ann@warn.test> has to keep")
}

test "a damaged ledger is refused" with scenarios {
  expect_refusal("state/ledger.json", each("", "\{"), "the ledger in state can't be read")
}
