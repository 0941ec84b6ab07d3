// quota-notices MAILBOX WARNINGS --state FOLDER --from ADDRESS
import cli
import error
import io
import json
import net
import settings
import smtp
import system
import extra/mbox
import server/mail
import ./instant
import ./ledger
import ./mailbox
import ./sending
import ./state
import ./summary
import ./warnings

// Only a relay on this machine is used without TLS, and mail is never just logged.
claim before mail.relay_plain {
  last settings.peer returned some(peer) and net.is_loopback(peer.host)
}

claim never uses mail.any_relay
claim never uses mail.log_relay

// The ledger is only ever written by `state.save`.
claim never uses files except [files.read, state.lock, state.save]

// Pauses the grace clock of each user who was never told of their quota deadline, and mails their
// fallback address through the relay that SMTP names, as HOST:PORT.
data Options {
  mailbox: cli.File,   // the mbox file where delivery reports land
  warnings: cli.File,  // the CSV file of warnings that were sent
  state: cli.File,     // the folder that keeps the clocks between runs
  sender: Text,        // who the notices are from, whose bounces should land in MAILBOX
}

Options is cli.Cli {
  mailbox as "MAILBOX",
  warnings as "WARNINGS",
  state as "--state FOLDER",
  sender as "--from ADDRESS"
}

// Returns the summary, and whether anyone is still paused.
fn run(options: Options, sender: smtp.Address) -> (Text, Bool) {
  // No save loses time that a user had been given, or a report that had been read.
  claim before state.save(_, saved) { last state.load returned loaded and saved.keeps(loaded) }

  claim before state.save(_, saved) {
    any mailbox.read_reports(_, read, _) returned _ { saved.keeps(read) }
  }

  // In every save, each listed user's clock is up to date.
  claim before state.save(_, saved) {
    last warnings.parse(_, now) returned listed
      and every warning in listed { saved.covers(warning, now) }
  }

  // What's printed has been saved.
  claim before summary.write(printed, _, _, _) {
    last state.save(_, saved) returned _ and saved == printed
  }

  claim if succeeds { last summary.write returned output and output == result.0 }

  relay = sending.relay_from_settings()
  folder = options.state.path()
  _lock = state.lock(folder)
  var book = state.load(folder)

  list = io.read_text(options.warnings.path())
  now = instant.now()
  sent = warnings.parse(list, now)
  listed = book.set_warnings(sent)
  strays = mailbox.read_reports(options.mailbox.path(), edit book, now)
  book.update_clocks(listed, now)

  proof sending.warnings_stay_covered(book, sent, now)
  obstacles = sending.notify_paused(edit book, listed, relay, sender, folder, now)
  state.save(folder, book)

  is_anyone_paused = listed.any(entry => book.graces[entry.index].is_paused())
  (summary.write(book, listed, obstacles, strays), is_anyone_paused)
}

fn report_error(exit_code: u8, message: Str) -> u8 {
  io.report(exit_code, "quota-notices: {system.unquoted_line(message)}")
}

fn main() -> u8 {
  options = cli.read<Options>("quota-notices") catch e { return cli.report(e) }
  sender = smtp.Address.parse(options.sender)
    else return cli.report(cli.invalid("quota-notices", "--from has to be a mail address"))

  (output, is_anyone_paused) = run(options, sender) catch failure {
    return report_error(2, match failure {
      io.Error(e) => "{e}"
      settings.Invalid(e) => "{e}"
      error.Error(e) => e.operator_message()
      json.Error(e) => "the ledger in {options.state.text()} can't be read: {e}"
      mbox.FormatError(_) => "{options.mailbox.text()} isn't an mbox file"
      mbox.TooLargeError(_) => panic("a message may be of any size")
      warnings.InvalidList(e) => "{options.warnings.text()}, line {e.line}: {e.problem}"
      ledger.ChangedDeadline(e) => "{options.warnings.text()}: {e.user}'s warning <{e.message_id}> "
        + "has to keep the deadline that it was first listed with, {instant.format(e.recorded)}"
    })
  }

  io.write_stdout(output) catch e { return report_error(3, "the output is incomplete: {e}") }
  if is_anyone_paused { 1 } else { 0 }
}
