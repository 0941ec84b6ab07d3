// Compares several runs, for several users, with a plain model of README.md and NOTES.md. The model
// counts in minutes after nine, and shares no code with the program.
import server/scenarios { run_command, set_peer, write_file }
import ./main { News, after_label, command, header, report, sent, set_time, with_files }

table Period | user: Str | day: Int {
  ann_home   | "ann"     | 11
  ann_lab    | "ann"     | 12
  bob_home   | "bob"     | 11
}

// Ann's first warning and Bob's were one mail. `sent_at` is what the list says at first.
table Row    | period: Period | id: Str        | sent_at: Int {
  first      | :ann_home      | "w1@warn.test" | 0
  reminder   | :ann_home      | "w2@warn.test" | 10
  other_disk | :ann_lab       | "w3@warn.test" | 20
  bobs       | :bob_home      | "w1@warn.test" | 0
}

type Listing = unconfirmed | accepted | left_out
type Minute = Int where 0 <= it <= 59
type Domain = home | other
type Relay = accepts | refuses | never_answers

// How many minutes ago a report says that it happened. It may be in the future.
table Age  | minutes: Int {
  just_now | 0
  recent   | 5
  old      | 45
  ahead    | -15
}

type Change =
  | relist(Row, Listing)
  | correct_sent_at(Row, Minute)
  | set_fallback(Period, Domain?)
  | report_on_warning(Row, News, Age)
  | report_on_notice(u8, News, Age)
  | empty_mailbox

type Changes = List<Change> where it.size <= 6
data Round { changes: Changes, relay: Relay }
type Rounds = List<Round> where it.size <= 6

data Letter { id: Text, address: Text, news: News, dated: Int }
data Heard { letter: Letter, read_at: Int }

data Mail {
  period: Period,
  row: Row?,  // none for a fallback notice
  id: Text,
  address: Text,
  sent_at: Int,
  accepted_at: Int? = none,
  heard: List<Heard> = [],
}

data Model {
  now: Int = 60,
  listings: List<Listing> = List.filled(Row.all.size, Listing.unconfirmed),
  sent_times: List<Int> = Row.all.map(row => row.sent_at),
  domains: List<Domain?> = [:home, :other, :home],
  mailbox: List<Letter> = [],
  notices: List<(Text, Text)> = [],  // the id and address of each that reached the relay
  mails: List<Mail> = [],
  paused: List<Int> = List.filled(Period.all.size, 0),
}

fn time_of_day(minute: Int) -> Text {
  "{(9 + minute / 60).zero_pad(2)}:{(minute % 60).zero_pad(2)}:00"
}

fn Period.deadline(self, minutes_added: Int) -> Text {
  "2027-01-{@day}T{time_of_day(minutes_added)}Z"
}

fn Row.address(self) -> Text { "{@period.user}@work.test" }

fn Mail.has(self, news: News) -> Bool { @heard.any(one => one.letter.news == news) }

fn Mail.times_of(self, news: News) -> List<Int> {
  @heard
    .filter(one => one.letter.news == news)
    .map(one => one.letter.dated.clamp(@sent_at, one.read_at))
}

fn Mail.tells_by(self, minute: Int) -> Bool {
  if @has(:failed) { return false }
  last_delay = @times_of(:delayed).max()
  (@accepted_at is some(at) and at <= minute and last_delay is none)
    or @times_of(:delivered).any(at => at <= minute)
    or @times_of(:relayed).any(at => (last_delay else -1) < at <= minute)
}

fn Model.apply(edit self, change: Change) {
  match change {
    :relist(row, listing) => @listings[Int(row)] = listing
    :correct_sent_at(row, minute) => @sent_times[Int(row)] = minute
    :set_fallback(period, domain) => @domains[Int(period)] = domain
    :report_on_warning(row, news, age) => @receive(row.id, row.address(), news, age)
    :report_on_notice(number, news, age) => if not @notices.is_empty() {
      (id, address) = @notices[Int(number) % @notices.size]
      @receive(id, address, news, age)
    }
    :empty_mailbox => @mailbox.clear()
  }
}

fn Model.receive(edit self, id: Str, address: Str, news: News, age: Age) {
  @mailbox.push(Letter { id, address, news, dated: @now - age.minutes })
}

fn Model.rows(self) -> List<Row> { Row.all.filter(row => @listings[Int(row)] is not :left_out) }

fn Model.periods(self) -> List<Period> {
  Period.all.filter(period => @rows().any(row => row.period == period))
}

fn Model.fallback(self, period: Period) -> Text? {
  "{period.user}@{(try @domains[Int(period)]).name}.test"
}

fn Model.is_told_by(self, period: Period, minute: Int) -> Bool {
  @mails.any(mail => {
    counts = mail.row is none or (mail.row is some(row) and @rows().has(row))
    mail.period == period and counts and mail.tells_by(minute)
  })
}

fn Model.first_warned(self, period: Period) -> Int {
  @mails.filter(mail => mail.period == period).map(mail => mail.sent_at).min()
    else panic("it's listed")
}

fn Model.write_files(self) {
  rows = @rows().map(row => {
    [
      "{row.period.user},{row.address()},{@fallback(row.period) else ""},<{row.id}>",
      "2027-01-04T{time_of_day(@sent_times[Int(row)])}Z,{row.period.deadline(0)}",
      if @listings[Int(row)] is :accepted { "yes\n" } else { "no\n" },
    ].join(",")
  })

  reports = @mailbox.map(one => {
    report(one.id, one.address, one.news.name, one.news.status, time_of_day(one.dated))
  })

  write_file("warnings.csv", header + rows.join(""))
  write_file("mbox", reports.join(""))
}

fn Model.read_list(edit self) {
  for row in @rows() {
    sent_at = @sent_times[Int(row)]
    if not @mails.any(mail => mail.row == row) {
      @mails.push(Mail { period: row.period, row, id: row.id, address: row.address(), sent_at })
    }

    is_accepted = @listings[Int(row)] is :accepted
    for edit mail in @mails {
      if mail.row == row {
        mail.sent_at = sent_at
        mail.accepted_at = if is_accepted { sent_at } else { none }
      }
    }
  }
}

// Returns how many reports are about no mail that we know of.
fn Model.read_mailbox(edit self) -> Int {
  for letter in @mailbox {
    for edit mail in @mails {
      is_new = not mail.heard.any(one => one.letter == letter)
      if mail.id == letter.id and mail.address == letter.address and is_new {
        mail.heard.push(Heard { letter, read_at: @now })
      }
    }
  }

  @mailbox.count(one => not @mails.any(mail => mail.id == one.id and mail.address == one.address))
}

fn Model.count_pauses(edit self) {
  for period in @periods() {
    var untold = 0
    for minute in @first_warned(period)..@now {
      if not @is_told_by(period, minute) { untold += 1 }
    }

    @paused[Int(period)] = max(@paused[Int(period)], untold)
  }
}

// Returns the grace periods that need a notice, and where each goes.
fn Model.due(self) -> List<(Period, Text)> {
  @periods().filter_map(period => {
    address = try @fallback(period)
    has_bounced =
      @mails.any(mail => mail.period == period and mail.address == address and mail.has(:failed))
    if has_bounced or @is_told_by(period, @now) { none } else { (period, address) }
  })
}

// Returns the exit code, and the lines that give the pauses, the deadlines and the totals.
fn Model.outcome(self) -> (Int, List<Text>) {
  var lines = List<Text>(), paused = 0, resumed = 0
  for period in @periods() {
    minutes = @paused[Int(period)]
    is_told = @is_told_by(period, @now)
    if is_told and minutes == 0 { continue }
    if is_told { resumed += 1 } else { paused += 1 }
    lines.push(
      "{period.user}: {if is_told { "resumed" } else { "still paused" }} after {minutes * 60} s"
    )
    lines.push("  deadline {period.deadline(0)} is now {period.deadline(minutes)}")
  }

  lines.push(
    "{paused} still paused, {resumed} resumed, {@periods().size - paused - resumed} never paused"
  )
  (min(paused, 1), lines)
}

// Runs the command, takes the same step in the model, and expects them to agree.
fn Model.run(edit self, relay: Relay) {
  @write_files()
  set_time(time_of_day(@now))
  set_peer(
    "smtp",
    match relay {
      :accepts => :ok
      :refuses => :status(550)
      :never_answers => :drop
    },
    optional: true,
  )
  result = run_command(command)
  calls = copy sent()[@notices.size..]

  @read_list()
  expect result.stdout.count("unpaired report") == @read_mailbox()
  @count_pauses()

  // A relay that refuses an address never gets the mail.
  (refused, mailed) = if relay is :refuses {
    (@due().size, List<(Period, Text)>())
  } else {
    (0, @due())
  }

  expect result.stdout.count("the relay didn't accept") == refused
  expect calls.map(call => call.header("to")) == mailed.map(((_, address)) => address)
  for at, (period, address) in mailed {
    promised = after_label(calls[at].body, "New deadline: ")
    expect promised.starts_with(period.deadline(@paused[Int(period)]))

    id = calls[at].header("message-id").trim_prefix("<").trim_suffix(">")
    accepted_at = if relay is :accepts { some(@now) } else { none }
    @notices.push((id, address))
    @mails.push(Mail { period, row: none, id, address, sent_at: @now, accepted_at })
  }

  lines = result.stdout.lines()
    .filter(
      line => line.starts_with("  deadline")
        or not (line.starts_with(" ") or line.starts_with("unpaired"))
    )
    .map(line => Text(line.cut_text(" (").0))
  expect (Int(result.exit_code), lines) == @outcome()
}

fn compare(rounds: [Round]) {
  with_files([], [], () => {
    var model = Model {}
    for round in rounds {
      for change in round.changes { model.apply(change) }
      model.run(round.relay)
      model.now += 10
    }
  })
}

test "several runs agree with a plain model" (rounds: Rounds) with scenarios { compare(rounds) }

test "a corrected time agrees with the model, whatever was heard before" with scenarios {
  (wrong, right) = (each(0, 30, 59), each(0, 30, 59))
  compare([
    Round {
      changes: [
        :relist(:bobs, each(:accepted, :unconfirmed)),
        :correct_sent_at(:bobs, wrong),
        :report_on_warning(:bobs, each(News.all), :old),
      ],
      relay: :refuses,
    },
    Round { changes: [:correct_sent_at(:bobs, right)], relay: :accepts },
  ])
}

// Generated runs are mostly short, so this one takes every kind of step.
test "a long history agrees with the model" with scenarios {
  compare([
    Round { changes: [:relist(:bobs, :accepted), :relist(:first, :left_out)], relay: :refuses },
    Round { changes: [:report_on_warning(:first, :delayed, :old)], relay: :never_answers },
    Round {
      changes: [:relist(:first, :accepted), :report_on_notice(1, :relayed, :recent)],
      relay: :accepts,
    },
    Round {
      changes: [
        :empty_mailbox,
        :report_on_notice(2, :failed, :ahead),
        :report_on_warning(:bobs, :failed, :old),
      ],
      relay: :accepts,
    },
    Round {
      changes: [
        :empty_mailbox,
        :relist(:bobs, :left_out),
        :report_on_notice(3, :delayed, :just_now),
      ],
      relay: :accepts,
    },
    Round {
      changes: [
        :relist(:bobs, :accepted),
        :set_fallback(:ann_home, :other),
        :correct_sent_at(:first, 5),
      ],
      relay: :accepts,
    },
  ])
}
