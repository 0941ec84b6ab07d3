import ./notice { Outcome, Report }

fn address(text: Str) -> smtp.Address { smtp.Address.parse(text) else panic("that's an address") }

// A user who has been paused for a minute, and whose notice to ann@home.test had this report.
fn after(outcome: Outcome) -> Grace {
  var sent = draft(address("storage@work.test"), address("ann@home.test"), "id", 0)
  sent.add_report(Report { outcome, detail: "", dated: none }, 60)

  var period = Grace.new("ann", 86_400)
  period.notices = [Notice { ..sent, kind: :warning }]
  period.update_clock(60)
  period
}

test "an address has to be there, be valid and not have bounced" {
  expect choose_address(after(:delayed), "ann@home.test").as_str() == "ann@home.test"
  expect choose_address(after(:failed), "ann@other.test").as_str() == "ann@other.test"
  expect choose_address(after(:failed), "Ann@Home.test") fails Unusable.bounced
  expect choose_address(after(:failed), none) fails Unusable.missing
  expect choose_address(
    after(:failed),
    each("ann", "a@x.test, b@x.test", "a@x.test\r\nDATA"),
  ) fails Unusable.invalid
}

test "the notice gives both deadlines, and has the id that its reports will name" {
  (sender, to) = (address("storage@work.test"), address("ann@home.test"))
  message = compose(after(:failed), sender, to, draft(sender, to, "id", 60).message_id)
  var written = ""
  message.write(Moment.epoch(), "boundary", edit written)
  expect written.contains("Message-ID: <id@work.test>\r\n")
  expect written.contains("Auto-Submitted: auto-generated\r\n")
  expect written.contains("Old deadline: 1970-01-02T00:00:00Z\r\n")
  expect written.contains("New deadline: 1970-01-02T00:01:00Z at the earliest\r\n")
}
