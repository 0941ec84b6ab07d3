// Pairs each delivery status with the notices that it's about.
part pairing_proofs

import ./addresses
import ./dsn { Status }
import ./instant { Instant }
import ./ledger { Ledger }
import ./notice { Notice, Report }

// Whether the status names this mail, and it went to this address. Senders may reuse an envelope
// id, so that only counts where the report has no Message-ID.
spec fn matches(status: Status, address: Str, sent: Notice) -> Bool {
  names_mail = if status.message_id is some(id) {
    id == sent.message_id
  } else {
    status.envelope_id is not none and status.envelope_id == sent.envelope_id
  }

  names_mail and addresses.are_same(sent.recipient, address)
}

// A status is about a notice if it names both that mail and its recipient.
spec fn is_about(status: Status, sent: Notice) -> Bool {
  any address in status.recipients { matches(status, address, sent) }
}

// Whether the status's report is on a notice that it's about.
pub spec fn is_recorded(status: Status, book: Ledger) -> Bool {
  any period in book.graces {
    any sent in period.notices { is_about(status, sent) and sent.has_report(status.report) }
  }
}

spec fn matches_any(status: Status, address: Str, book: Ledger) -> Bool {
  any period in book.graces {
    any sent in period.notices { matches(status, address, sent) }
  }
}

spec fn matches_only(status: Status, address: Str, message_id: Str, book: Ledger) -> Bool {
  every period in book.graces {
    every sent in period.notices {
      if matches(status, address, sent) { sent.message_id == message_id }
    }
  }
}

// A status belongs to the first of its recipients that matches any mail, unless that matches two.
spec fn belongs_to(status: Status, sent: Notice, book: Ledger) -> Bool {
  opaque

  any at, address in status.recipients {
    matches(status, address, sent)
      and matches_only(status, address, sent.message_id, book)
      and every before in 0..at { not matches_any(status, status.recipients[before], book) }
  }
}

type MailId = message(Text) | envelope(Text)

// A notice's position in the ledger.
data Place { grace: Size, notice: Size }

// Finds notices by an id and an address's key, so that pairing doesn't search the whole ledger.
pub type Index { places: Map<(MailId, Text), List<Place>> }

// Whether the index lists each of the ledger's notices under its own keys, and nothing else.
pub spec fn Index.is_of(self, book: Ledger) -> Bool {
  lists_before(@places, book, Place { grace: book.graces.size, notice: 0 })
}

pub fn Index.new(book: Ledger) -> Index {
  claim result.is_of(book)

  var places = Map<(MailId, Text), List<Place>>()
  for grace_index, period in book.graces {
    invariant lists_before(places, book, Place { grace: grace_index, notice: 0 })

    for notice_index, sent in period.notices {
      invariant lists_before(places, book, Place { grace: grace_index, notice: notice_index })

      place = Place { grace: grace_index, notice: notice_index }
      address = addresses.key(sent.recipient) else continue
      places.get_or_insert((:message(sent.message_id), address), []).push(place)
      if sent.envelope_id is some(id) {
        places.get_or_insert((:envelope(id), address), []).push(place)
      }
    }
  }

  Index { places }
}

// There are several places if one mail warned of several grace periods.
fn Index.find(self, status: Status, book: Ledger) -> List<Place> {
  proved require @is_of(book)
  claim every place: Place {
    result.has(place) == (notice_at(book, place) is some(sent) and belongs_to(status, sent, book))
  }

  id: MailId = if status.message_id is some(message_id) {
    :message(message_id)
  } else {
    :envelope(status.envelope_id else return [])
  }

  for at, address in status.recipients {
    invariant every before in 0..at { not matches_any(status, status.recipients[before], book) }

    key = addresses.key(address) else continue
    proof lookup_is_exact(self, book, status, address, (id, key))
    places = @places.get((id, key)) else continue
    mails = Set.of(places.map(place => book.graces[place.grace].notices[place.notice].message_id))

    prove every place in places {
      notice_at(book, place) is some(sent)
        and (mails.size == 1) == are_all_of(sent.message_id, places, book)
    }

    prove every place: Place {
      if notice_at(book, place) is some(sent) {
        belongs_to(status, sent, book) == (places.has(place) and mails.size == 1)
      }
    } by {
      first_match_decides(book, status, at, places, place)
    }

    // If an envelope id was used for two mails to this address, the report could be about either.
    return if mails.size == 1 { places } else { [] }
  }

  []
}

// Adds the status's report to its notices. Returns false if it has none.
pub fn pair(edit book: Ledger, index: Index, status: Status, now: Instant) -> Bool {
  proved require index.is_of(book)
  claim index.is_of(book)

  // It's paired whenever it belongs to a notice.
  claim result == any period in (old book).graces {
    any sent in period.notices { belongs_to(status, sent, old book) }
  }

  // Those notices get the report, and nothing else changes.
  claim book.graces.size == (old book).graces.size
  claim every at, period in (old book).graces {
    book.graces[at].has_clock_of(period)
      and book.graces[at].notices.size == period.notices.size
      and every number, sent in period.notices {
        if belongs_to(status, sent, old book) {
          book.graces[at].notices[number].is_with_report(sent, status.report, now)
        } else {
          book.graces[at].notices[number] == sent
        }
      }
  }

  // No clock is touched, and no report is lost.
  claim book.only_adds_reports_to(old book)
  claim if result { is_recorded(status, book) }

  // A report that isn't paired changes nothing.
  claim if not result { book == old book }

  // Nor is one paired unless it's about a mail that was sent.
  claim if result {
    any period in (old book).graces {
      any sent in period.notices { is_about(status, sent) }
    }
  }

  // A report only ever changes the grace period of someone that it's about.
  claim every at, period in (old book).graces {
    book.graces[at] == period or any sent in period.notices { is_about(status, sent) }
  }

  places = index.find(status, book)
  prove places.is_empty()
    or (notice_at(book, places[0]) is some(sent) and belongs_to(status, sent, book))
  prove every at, period in book.graces {
    every number, sent in period.notices {
      places.has(Place { grace: at, notice: number }) == belongs_to(status, sent, book)
    }
  }

  for done, place in places {
    invariant has_report_at(places[..done], book, old book, status.report, now)

    book.graces[place.grace].notices[place.notice].add_report(status.report, now)
  }

  prove every at, period in (old book).graces {
    if every sent in period.notices { not belongs_to(status, sent, old book) } {
      book.graces[at].notices == period.notices
    }
  }

  not places.is_empty()
}
