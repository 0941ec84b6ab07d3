const header = "user,address,fallback,message_id,sent_at,deadline"
const times = "1970-01-01T00:01:40Z,1970-01-02T00:00:00Z"

const ann = Warning {
  user: "ann",
  address: "ann@x",
  fallback: none,
  message_id: "w@x",
  envelope_id: none,
  sent_at: 100,
  deadline: 86_400,
  was_accepted: false,
}

fn problem_with(text: Str) -> Text {
  _ = parse(text, 1000) catch e { return "{e.line}: {e.problem}" }
  "none"
}

test "a row is a warning, and a repeated row is the same one" {
  expect parse("{header}\n", 1000) == []
  expect parse("{header}\nann,ann@x,,w@x,{times}\nann, ann@x , ,<w@x>,{times}\n", 1000) == [ann]
}

test "a warning may have been sent this very second" {
  expect parse("{header}\nann,ann@x,,w@x,{times}\n", ann.sent_at) == [ann]
}

test "columns are found by name, and others are ignored" {
  text = "\u{feff}Accepted, envelope_id,disk,{header}\r\nYes,e1,/home,ann,ann@x,a@y,w@x,{times}\r\n"
  expect parse(text, 1000)
    == [Warning { ..ann, fallback: "a@y", envelope_id: "e1", was_accepted: true }]
}

test "a bad list is refused with its line" {
  expect problem_with("") == "1: there's no column named user"
  expect problem_with("user,address\n") == "1: there's no column named fallback"
  expect problem_with("{header}\n\n,ann@x,,w@x,{times}") == "3: user is empty"
  expect problem_with("{header}\nann,,,w@x,{times}") == "2: address is empty"
  expect problem_with("{header}\nann,ann@x,,<>,{times}") == "2: message_id is empty"
  expect problem_with("{header}\nann,ann@x,,w@x,1970-01-01T00:01:40Z,Friday")
    == "2: deadline has to be a time, such as 2027-01-04T09:00:00Z"
  expect problem_with("{header}\nann,ann@x,,w@x,1970-01-01T00:16:41Z,1970-01-02T00:00:00Z")
    == "2: sent_at is in the future"
  expect problem_with("{header},accepted\nann,ann@x,,w@x,{times},maybe")
    == "2: accepted has to be yes or no"
  expect problem_with("{header},accepted\nann,ann@x,,w@x,{times},no\nann,ann@x,,w@x,{times},yes")
    == "3: an earlier row has the same warning with other details"
  expect problem_with("{header}\nann,ann@x").starts_with("2: ")
}

test "a row has to name one address and one mail" {
  address = each(`"ann@x, bob@x"`, "<ann@x", "<>", "(nobody)")
  expect problem_with("{header}\nann,{address},,w@x,{times}") == "2: address has to be one address"
  expect problem_with("{header}\nann,ann@x,,<w@x> <v@x>,{times}")
    == "2: message_id has to be one id"
}

test "two spellings of one address don't make two warnings" {
  other = each("Ann@bücher.test", "ann@xn--bcher-kva.test")
  expect problem_with("{header}\nann,ann@bücher.test,,w@x,{times}\nann,{other},,w@x,{times}")
    == "3: an earlier row has the same warning with other details"
}
