// reels REPORT CATALOG LOG [--on DATE]
//
// Drives the library: reads the two files, replays the log, and prints one report.
import cli
import io
import system
import time { Date }
import zone
import ./catalog_file
import ./lines
import ./log_file
import ./replay { Replay }
import ./reports

// Replays an archive's log, to say what's due, who answers for it and who may borrow more.
data Options {
  on: Date?,  // report on the end of this day, and not on today
  report: Report,
}

type Report =
  | chase(Files)      // list the reels that are recalled, late or unconfirmed
  | loans(Files)      // list every reel that's out, with its holder and due date
  | renewals(Files)   // explain whether each loan can be renewed
  | borrowers(Files)  // say which borrowers and productions may borrow more
  | queue(Files)      // list who is waiting for each set, and whose turn it is
  | history(Files)    // say what became of each entry in the log

data Files { catalog: cli.File, log: cli.File }

Options is cli.Cli { on as "--on DATE", report as "COMMAND" }
Files is cli.Cli { catalog as "CATALOG", log as "LOG" }

data Failure { exit_code: u8, message: Text }

const bad_line: u8 = 1
const cannot_start: u8 = 2
const output_lost: u8 = 3

fn main() -> u8 {
  options = cli.read<Options>("reels") catch e { return cli.report(e) }
  run(options) catch failure {
    return io.report(failure.exit_code, "reels: {system.unquoted_line(failure.message)}")
  }

  0
}

fn run(options: Options) {
  date = options.on else today()
  text = match options.report {
    :chase(files) => reports.chase(load(files, date).ledger)
    :loans(files) => reports.loans(load(files, date).ledger)
    :renewals(files) => reports.renewals(load(files, date).ledger)
    :borrowers(files) => reports.borrowers(load(files, date).ledger)
    :queue(files) => reports.queue(load(files, date).ledger)
    :history(files) => {
      replayed = load(files, date)
      reports.history(replayed.ledger, replayed.history)
    }
  }

  io.with_stdout(add => add(text)) catch e {
    fail Failure { exit_code: output_lost, message: "the output is incomplete: {e}" }
  }
}

fn today() -> Date {
  local = zone.local(system.time_zone()) catch e {
    fail Failure { exit_code: cannot_start, message: "{e}" }
  }

  local.to_local(Clock.now()).date
}

fn load(files: Files, date: Date) -> Replay {
  catalog_text = read_file(files.catalog)
  log_text = read_file(files.log)
  catalog = catalog_file.parse(catalog_text) catch e {
    fail Failure { exit_code: bad_line, message: "{files.catalog.text()}: {e}" }
  }

  replayed = replay.run(catalog, log_file.parse(log_text), date) catch e {
    fail Failure { exit_code: bad_line, message: "{files.log.text()}: {e}" }
  }

  warn_of_unused_entries(replayed)
  replayed
}

fn read_file(file: cli.File) -> Text {
  text = io.read_text(file.path()) catch e {
    fail Failure { exit_code: cannot_start, message: "{e}" }
  }

  if lines.unended_line(text) is some(number) {
    warning = "it has no line break, so the file may have been cut short"
    io.print_error("reels: {file.text()}: line {number}: {warning}")
  }

  text
}

fn warn_of_unused_entries(replayed: Replay) {
  refused = replayed.history.count(step => step.outcome is :refused(_))
  if refused > 0 {
    io.print_error(
      "reels: {refused.with_noun("entry was", "entries were")} refused; the history says why"
    )
  }

  if replayed.later_entries > 0 {
    later = replayed.later_entries.with_noun("entry", "entries")
    io.print_error("reels: left out {later} after {replayed.ledger.today}")
  }
}
