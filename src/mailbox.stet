// Reads the mailbox where delivery reports land. It's never changed.
import io
import system
import extra/mbox
import ./dsn
import ./instant { Instant }
import ./ledger { Ledger }
import ./pairing

// A report that we couldn't use, with its position in the mailbox, counting from 1.
pub type Stray = unpaired(number: Int, dsn.Status) | unreadable(number: Int, dsn.Problem)

// Adds every report that can be paired to the ledger, and returns the others.
pub fn read_reports(path: Path, edit book: Ledger, now: Instant) -> List<Stray> {
  var file = io.reader(path), messages = mbox.Reader.new()
  messages.max_message_bytes = system.no_limit  // The mail server has its own limit.
  messages.trusts_content_length = false  // A sender could hide the next report with a false one.

  index = pairing.Index(book)
  var strays = List<Stray>(), number = 0
  while messages.next(() => file.next()) is some(message) {
    if message.is_folder_data() { continue }
    number += 1
    reading = dsn.read_message(message.bytes)
    for status in reading.statuses {
      if not pairing.pair(edit book, index, status, now) { strays.push(:unpaired(number, status)) }
    }

    if reading.problem is some(problem) { strays.push(:unreadable(number, problem)) }
  }

  strays
}
