// Pairs each delivery status with the notices that it's about.
import ./addresses
import ./dsn { Status }
import ./instant { Instant }
import ./ledger { Ledger }
import ./notice { Notice }

// A status is about a notice if it names both that mail and its recipient. Senders may reuse an
// envelope id, so that only counts where the report has no Message-ID.
fn is_about(status: Status, sent: Notice) -> Bool {
  names_mail = if status.message_id is some(id) {
    id == sent.message_id
  } else {
    status.envelope_id is not none and status.envelope_id == sent.envelope_id
  }

  names_mail and status.recipients.any(address => sent.is_to(address))
}

type MailId = message(Text) | envelope(Text)

// A notice's position in the ledger.
data Place { grace: Size, notice: Size }

// Finds notices by an id and an address's key, so that pairing doesn't search the whole ledger.
pub type Index { places: Map<(MailId, Text), List<Place>> }

pub fn Index.new(book: Ledger) -> Index {
  var places = Map<(MailId, Text), List<Place>>()
  for grace_index, period in book.graces {
    for notice_index, sent in period.notices {
      place = Place { grace: grace_index, notice: notice_index }
      address = addresses.key(sent.recipient)
      places.get_or_insert((:message(sent.message_id), address), []).push(place)
      if sent.envelope_id is some(id) {
        places.get_or_insert((:envelope(id), address), []).push(place)
      }
    }
  }

  Index { places }
}

// There are several places if one mail warned of several grace periods.
fn Index.find(self, status: Status, book: Ledger) -> List<Place> {
  id: MailId = if status.message_id is some(message_id) {
    :message(message_id)
  } else {
    :envelope(status.envelope_id else return [])
  }

  for address in status.recipients {
    places = @places.get((id, addresses.key(address))) else continue
    mails = Set.of(places.map(place => book.graces[place.grace].notices[place.notice].message_id))

    // If an envelope id was used for two mails to this address, the report could be about either.
    return if mails.size == 1 { places } else { [] }
  }

  []
}

// Adds the status's report to its notices. Returns false if it has none.
pub fn pair(edit book: Ledger, index: Index, status: Status, now: Instant) -> Bool {
  // A report that isn't paired changes nothing.
  claim if not result { book == old book }

  // Nor is one paired unless it's about a mail that was sent.
  claim if result {
    any period in (old book).graces {
      any sent in period.notices { is_about(status, sent) }
    }
  }

  // A report only ever changes the grace period of someone that it's about.
  claim book.graces.size == (old book).graces.size
  claim every at, period in (old book).graces {
    book.graces[at] == period or any sent in period.notices { is_about(status, sent) }
  }

  // The index only proposes, and the rule decides.
  places = index.find(status, book).filter(place => {
    is_about(status, book.graces[place.grace].notices[place.notice])
  })

  for place in places {
    book.graces[place.grace].notices[place.notice].add_report(status.report, now)
  }

  not places.is_empty()
}
