// A warning that was sent at 100, and whose reports were read at 1000.
fn reported(reports: [(Outcome, Instant)], accepted_at: Instant? = none) -> Notice {
  var notice = Notice {
    kind: :warning,
    message_id: "w@x",
    recipient: "ann@x",
    sent_at: 100,
    accepted_at,
  }

  for (outcome, at) in reports {
    notice.add_report(Report { outcome, detail: "", dated: at }, 1000)
  }

  notice
}

test "silence only counts if the mail was accepted" {
  expect reported([]).told_at() is none
  expect reported([], accepted_at: 100).told_at() == 100
}

test "a delay isn't delivery, and undoes an acceptance" {
  expect reported([(:delayed, 200)], each(none, 100)).told_at() is none
}

test "a delayed mail counts from when it was delivered or relayed" {
  outcome: Outcome = each(:delivered, :relayed)
  expect reported([(:delayed, 200), (outcome, 300)], each(none, 100)).told_at() == 300
  expect reported([(outcome, 300), (:delayed, 200)]).told_at() == 300
}

test "a mail that was accepted and never delayed counts from its acceptance" {
  expect reported([(:delivered, 300)], accepted_at: 100).told_at() == 100
}

test "a delay at or after a relay undoes it" {
  expect reported([(:relayed, 200), (:delayed, each(200, 300))]).told_at() is none
}

test "a failure overrides any other report, in either order" {
  other = each(Outcome.all)
  expect reported([(other, 200), (:failed, 300)], each(none, 100)).told_at() is none
  expect reported([(:failed, 200), (other, 300)]).told_at() is none
}

test "a withdrawn warning doesn't count" {
  expect Notice { ..reported([(:delivered, 200)]), kind: :withdrawn }.told_at() is none
}

test "a report dated before the sending counts from the sending" {
  expect reported([(:delivered, 50)]).told_at() == 100
  expect reported([(:delayed, 40), (:relayed, 50)]).told_at() is none
}

test "a report with no date, or one in the future, counts from when it was first read" {
  report = Report { outcome: :delivered, detail: "2.0.0", dated: each(none, 99_999) }
  var notice = reported([])
  notice.add_report(report, 1000)
  notice.add_report(report, 2000)
  expect notice.events.size == 1 and notice.told_at() == 1000
}
