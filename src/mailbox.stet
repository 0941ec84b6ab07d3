// Reads the mailbox where delivery reports land. It's never changed.
import io
import system
import extra/mbox
import ./dsn
import ./instant { Instant }
import ./ledger { Ledger }
import ./pairing { is_recorded }

// A report that we couldn't use, with its position in the mailbox, counting from 1.
pub type Stray = unpaired(number: Int, dsn.Status) | unreadable(number: Int, dsn.Problem)

spec fn is_listed(status: dsn.Status, strays: [Stray]) -> Bool {
  any stray in strays { stray is :unpaired(_, listed) and listed == status }
}

spec fn is_accounted_for(reading: dsn.Reading, book: Ledger, strays: [Stray]) -> Bool {
  (every status in reading.statuses { is_recorded(status, book) or is_listed(status, strays) })
    and (reading.problem is none or any stray in strays { stray is :unreadable(_, _) })
}

// Adds every report that can be paired to the ledger, and returns the others.
pub fn read_reports(path: Path, edit book: Ledger, now: Instant) -> List<Stray> {
  claim book.only_adds_reports_to(old book)

  // No report that's read is dropped in silence.
  claim if succeeds {
    every dsn.read_message(_) returned reading { is_accounted_for(reading, book, result) }
  }

  var file = io.reader(path), messages = mbox.Reader.new()
  messages.max_message_bytes = system.no_limit  // The mail server has its own limit.
  messages.trusts_content_length = false  // A sender could hide the next report with a false one.

  index = pairing.Index(book)
  var strays = List<Stray>(), number = 0
  while messages.next(() => file.next()) is some(message) {
    invariant index.is_of(book) and book.only_adds_reports_to(old book)
    invariant every dsn.read_message(_) returned reading { is_accounted_for(reading, book, strays) }

    if message.is_folder_data() { continue }
    number += 1
    reading = dsn.read_message(message.bytes)
    spec book_before = book
    spec strays_before = strays
    for done, status in reading.statuses {
      invariant index.is_of(book) and book.only_adds_reports_to(book_before)
      invariant every stray in strays_before { strays.has(stray) }
      invariant every earlier in reading.statuses[..done] {
        is_recorded(earlier, book) or is_listed(earlier, strays)
      }

      if not pairing.pair(edit book, index, status, now) { strays.push(:unpaired(number, status)) }
    }

    if reading.problem is some(problem) { strays.push(:unreadable(number, problem)) }
  }

  strays
}
