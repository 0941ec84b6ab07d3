// When two spellings are the same mail address.
import smtp

// Returns a text that's equal for the spellings of one address. Mail servers change the case of
// addresses, and next to none tell two apart by it. A domain that isn't ASCII is sent in its ASCII
// form, so that's how a report names it. The empty address, <>, is nobody's and has no key.
pub fn key(address: Str) -> Text? {
  if address.is_empty() { return none }
  if address.is_ascii() { return address.lower_ascii() }
  (with_ascii_domain(address) else address).lower_ascii()
}

pub spec fn are_same(one: Str, other: Str) -> Bool {
  key(one) is some(first) and key(other) is some(second) and first == second
}

fn with_ascii_domain(address: Str) -> Text? {
  (name, domain) = address.cut_last('@')

  // The library leaves the domain alone unless the name is ASCII, so we give it another name.
  converted = (try smtp.Address.parse_international("x@{try domain}")).with_ascii_domain()
  "{name}@{converted.as_str().trim_prefix("x@")}"
}

test key {
  ""                       => none
  "Ann@Home.test"          => "ann@home.test"
  "Ann@BÜcher.test"        => "ann@xn--bcher-kva.test"
  "ann@XN--bcher-kva.test" => "ann@xn--bcher-kva.test"
  "Zoë@bücher.test"        => "zoë@xn--bcher-kva.test"
  "Zoë"                    => "zoë"
  "ann@bücher test"        => "ann@bücher test"
}
