import ./notice { Report }

const ann = Warning {
  user: "ann",
  address: "ann@x",
  fallback: none,
  message_id: "w1@x",
  envelope_id: none,
  sent_at: 100,
  deadline: 5000,
  was_accepted: true,
}

const bounce = Report { outcome: :failed, detail: "5.1.1", dated: 200 }

test "warnings with one user and deadline share a grace period, and its last fallback" {
  var book = Ledger {}
  listed = book.set_warnings([
    Warning { ..ann, fallback: "old@y" },
    Warning { ..ann, user: "bob" },
    Warning { ..ann, message_id: "w2@x", fallback: "new@y" },
    Warning { ..ann, message_id: "w3@x" },
    Warning { ..ann, message_id: "w4@x", deadline: 9000 },
  ])
  expect listed
    == [Listed { index: 0, fallback: "new@y" }, Listed { index: 1 }, Listed { index: 2 }]
  expect book.graces.map(period => period.notices.size) == [3, 1, 1]
}

test "a corrected warning takes the place of the wrong one" {
  var book = Ledger {}
  _ = book.set_warnings([ann])
  _ = book.set_warnings([Warning { ..ann, message_id: "w2@x", was_accepted: false }])
  expect book.graces.size == 1 and book.graces[0].is_paused()
}

test "a warning that's taken off the list and put back keeps its reports" {
  var book = Ledger {}
  _ = book.set_warnings([ann])
  book.graces[0].notices[0].add_report(bounce, 1000)
  expect book.set_warnings([]) == []
  expect book.set_warnings([Warning { ..ann, address: "Ann@X" }]) == [Listed { index: 0 }]
  expect book.graces[0].is_paused()
}

test "a warning can't come back with another deadline" {
  var book = Ledger {}
  _ = book.set_warnings([ann])
  expect book.set_warnings([Warning { ..ann, deadline: 5900 }]) fails ChangedDeadline {
    user: "ann",
    message_id: "w1@x",
    recorded: 5000,
  }
}

test "a ledger reads back as it was saved" (book: Ledger) { expect decode(book.encode()) == book }
