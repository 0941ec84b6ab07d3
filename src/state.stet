// The folder that holds the ledger between runs.
import io
import ./ledger { Ledger }

// Waits for any other run to end. Two at once would mail users twice, and lose each other's work.
pub fn lock(folder: Path) -> io.Lock {
  io.make_folders(folder)
  io.lock("{folder}/")
}

pub fn load(folder: Path) -> Ledger {
  // A ledger that can't be read is never taken for an empty one, which would lose every pause.
  claim if succeeds {
    (last ledger.decode returned decoded and result == decoded)
      or io.read failed io.Error { reason: :missing, .. }
  }

  saved = io.read(ledger_path(folder)) catch io.Error { reason: :missing, .. } { return Ledger {} }
  ledger.decode(saved)
}

pub fn save(folder: Path, book: Ledger) {
  claim if succeeds { io.save returned _ }

  io.save(ledger_path(folder), book.encode())
}

fn ledger_path(folder: Path) -> Path { "{folder}/ledger.json" }
