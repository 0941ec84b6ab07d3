import ./notice { Outcome, Report }

fn warning(sent_at: Instant, accepted_at: Instant? = none) -> Notice {
  Notice { kind: :warning, message_id: "{sent_at}@x", recipient: "ann@x", sent_at, accepted_at }
}

fn warned(notices: [Notice]) -> Grace { Grace { ..Grace.new("ann", 5000), notices } }

fn Grace.hear(edit self, index: Size, outcome: Outcome, at: Instant, now: Instant) {
  @notices[index].add_report(Report { outcome, detail: "", dated: at }, now)
  @update_clock(now)
}

test "the clock stands still from the first warning, however often it's updated" {
  var grace = warned([warning(300), warning(100)])
  for now in [400, 400, 1000] {
    grace.update_clock(now)
    expect grace.is_paused() and grace.new_deadline() == 5000 + now - 100
  }
}

test "the clock runs again from the first delivery" {
  var grace = warned([warning(100), warning(300)])
  grace.hear(1, :delivered, 350, now: 1000)
  grace.hear(0, :delivered, 900, now: 2000)
  expect not grace.is_paused() and grace.new_deadline() == 5250
}

test "a bounced reminder doesn't pause a user who had the first warning" {
  var grace = warned([warning(100, accepted_at: 100), warning(300)])
  grace.hear(1, :failed, 350, now: 1000)
  expect not grace.is_paused() and grace.new_deadline() == 5000
}

test "a late bounce gives back all the time since the warning" {
  var grace = warned([warning(100, accepted_at: 100)])
  grace.update_clock(500)
  expect grace.paused_seconds == 0
  grace.hear(0, :failed, 900, now: 1000)
  expect grace.is_paused() and grace.paused_seconds == 900
}

test "neither a late report nor a clock that's set back takes time away" {
  var grace = warned([warning(100)])
  grace.update_clock(1000)
  grace.update_clock(500)
  expect grace.paused_seconds == 900
  grace.hear(0, :delivered, 200, now: 2000)
  expect not grace.is_paused() and grace.paused_seconds == 900
}

test "a user who is first warned after the deadline has until they're told" {
  var grace = warned([warning(6000)])
  grace.hear(0, :delivered, 6500, now: 7000)
  expect grace.new_deadline() == 6500
}
