import ./warnings { Warning }

fn warning(user: Str, message_id: Str, envelope_id: Text? = none) -> Warning {
  Warning {
    user,
    address: "{user}@x",
    fallback: none,
    message_id,
    envelope_id,
    sent_at: 100,
    deadline: 5000,
    was_accepted: true,
  }
}

// Returns the users whom this bounce pauses.
fn bounced(message_id: Text?, envelope_id: Text?, recipients: List<Text>) -> List<Text> {
  var book = Ledger {}
  _ = book.set_warnings([
    warning("ann", "both@x", "e1"),
    warning("bob", "both@x", "e1"),
    warning("cat", "first@x", "reused"),
    warning("cat", "second@x", "reused"),
    warning("dan", "shared@x"),
    Warning { ..warning("eve", "abroad@x"), address: "eve@bücher.test" },
    Warning { ..warning("dan", "shared@x"), user: "dans-lab" },
  ])

  report = Report { outcome: :failed, detail: "5.1.1", dated: 200 }
  is_paired =
    pair(edit book, Index(book), Status { message_id, envelope_id, recipients, report }, 900)
  users = book.graces
    .filter(period => period.notices.any(sent => sent.has(:failed)))
    .map(period => period.user)
  expect is_paired == not users.is_empty()
  users
}

test "a report is paired by its mail and its recipient" {
  expect bounced("both@x", none, ["BOB@X"]) == ["bob"]
  expect bounced(none, "e1", ["ann@x"]) == ["ann"]
  expect bounced("first@x", "reused", ["cat@x"]) == ["cat"]
  expect bounced("shared@x", none, ["dan@x"]) == ["dan", "dans-lab"]
}

test "a domain that isn't ASCII may be named in either form" {
  expect bounced("abroad@x", none, [each("eve@bücher.test", "eve@xn--bcher-kva.test")]) == ["eve"]
  expect bounced("abroad@x", none, ["eve@bucher.test"]) == []
}

test "the original recipient comes before the final one" {
  expect bounced("both@x", none, ["ann@x", "bob@x"]) == ["ann"]
  expect bounced("both@x", none, ["alias@x", "bob@x"]) == ["bob"]
}

test "neither an address nor an id is enough by itself" {
  expect bounced(none, none, [each("ann@x", "dan@x")]) == []
  expect bounced("both@x", "e1", ["cat@x"]) == []
  expect bounced("BOTH@x", none, ["ann@x"]) == []
}

test "an envelope id doesn't overrule a Message-ID, or choose between two mails" {
  expect bounced("other@x", "e1", ["ann@x"]) == []
  expect bounced(none, "reused", ["cat@x"]) == []
}
