// Why the index finds exactly the notices that a search of the whole ledger would.
part of pairing

spec fn notice_at(book: Ledger, place: Place) -> Notice? {
  if place.grace >= book.graces.size { return none }
  notices = book.graces[place.grace].notices
  if place.notice < notices.size { notices[place.notice] } else { none }
}

spec fn has_key(sent: Notice, key: (MailId, Text)) -> Bool {
  addresses.key(sent.recipient) is some(own) and own == key.1 and match key.0 {
    :message(id) => sent.message_id == id
    :envelope(id) => sent.envelope_id == id
  }
}

spec fn lists(places: Map<(MailId, Text), List<Place>>, key: (MailId, Text), place: Place) -> Bool {
  places.get(key) is some(found) and found.has(place)
}

spec fn is_before(place: Place, end: Place) -> Bool {
  place.grace < end.grace or (place.grace == end.grace and place.notice < end.notice)
}

// Whether these are the right entries for the notices that come before `end`.
spec fn lists_before(places: Map<(MailId, Text), List<Place>>, book: Ledger, end: Place) -> Bool {
  (every _, found in places { not found.is_empty() }) and every key: (MailId, Text), place: Place {
    lists(places, key, place)
      == (is_before(place, end) and notice_at(book, place) is some(sent) and has_key(sent, key))
  }
}

spec fn are_the_matches(places: [Place], status: Status, address: Str, book: Ledger) -> Bool {
  every place: Place {
    places.has(place) == (notice_at(book, place) is some(sent) and matches(status, address, sent))
  }
}

spec fn are_all_of(message_id: Str, places: [Place], book: Ledger) -> Bool {
  every place in places {
    notice_at(book, place) is some(sent) and sent.message_id == message_id
  }
}

// Whether the notices at these places have been given the report, and nothing else has changed.
spec fn has_report_at(
  places: [Place],
  book: Ledger,
  earlier: Ledger,
  report: Report,
  now: Instant,
) -> Bool {
  book.graces.size == earlier.graces.size and every at, period in earlier.graces {
    book.graces[at].has_clock_of(period)
      and book.graces[at].notices.size == period.notices.size
      and every number, sent in period.notices {
        if places.has(Place { grace: at, notice: number }) {
          book.graces[at].notices[number].is_with_report(sent, report, now)
        } else {
          book.graces[at].notices[number] == sent
        }
      }
  }
}

proof fn lookup_is_exact(
  index: Index,
  book: Ledger,
  status: Status,
  address: Str,
  key: (MailId, Text),
) {
  require index.is_of(book), addresses.key(address) is some(own) and own == key.1
  require match key.0 {
    :message(id) => status.message_id == id
    :envelope(id) => status.message_id is none and status.envelope_id == id
  }

  claim if index.places.get(key) is some(found) { are_the_matches(found, status, address, book) }
  claim index.places.has(key) == matches_any(status, address, book)

  prove every at, period in book.graces {
    every number, sent in period.notices {
      if matches(status, address, sent) {
        lists(index.places, key, Place { grace: at, notice: number })
      }
    }
  }
}

proof fn only_mail_is_listed(
  book: Ledger,
  status: Status,
  address: Str,
  places: [Place],
  message_id: Str,
) {
  require are_the_matches(places, status, address, book)
  claim matches_only(status, address, message_id, book) == are_all_of(message_id, places, book)

  prove every grace, period in book.graces {
    every number, sent in period.notices {
      if matches(status, address, sent) { places.has(Place { grace, notice: number }) }
    }
  }
}

proof fn first_match_decides(
  book: Ledger,
  status: Status,
  at: Size,
  places: [Place],
  place: Place,
) {
  require at < status.recipients.size, matches_any(status, status.recipients[at], book)
  require every before in 0..at { not matches_any(status, status.recipients[before], book) }
  require are_the_matches(places, status, status.recipients[at], book)
  claim if notice_at(book, place) is some(sent) {
    belongs_to(status, sent, book)
      == (places.has(place) and are_all_of(sent.message_id, places, book))
  }

  if notice_at(book, place) is some(sent) {
    only_mail_is_listed(book, status, status.recipients[at], places, sent.message_id)
    prove every before in 0..at { not matches(status, status.recipients[before], sent) }
    prove places.has(place) == matches(status, status.recipients[at], sent)
    prove belongs_to(status, sent, book)
      == (matches(status, status.recipients[at], sent)
        and matches_only(status, status.recipients[at], sent.message_id, book))
  }
}
