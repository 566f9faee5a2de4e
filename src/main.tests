// Tests the command itself on a simulated machine: its options, exit codes and warnings. What it
// answers for a given catalog and log is in cases/.
import server/scenarios { CommandResult, run_command, start_command, write_file }

const example_catalog: [u8] = embed "../example/catalog.txt"
const example_log: [u8] = embed "../example/log.txt"

pub const commands: [Str] = ["chase", "loans", "renewals", "borrowers", "queue", "history"]

// The scene starts with the example's two files, called catalog and log.
pub fn with_tool(scene: fn()) {
  scenarios.run(
    main,
    autostart: false,
    files: [("catalog", example_catalog), ("log", example_log)],
    scene,
  )
}

test "each command prints its report, and says which entries had no effect" with scenarios {
  (command, title) = each(
    ("chase", "Chase list on"),
    ("loans", "Reels out on"),
    ("renewals", "Renewals if asked for on"),
    ("borrowers", "Borrowers on"),
    ("queue", "Queue on"),
    ("history", "History up to"),
  )

  with_tool(() => {
    ran = run_command("{command} catalog log --on 2027-01-06")
    expect ran.exit_code == 0 and ran.stdout.starts_with("{title} 2027-01-06\n")
    expect ran.stderr
      == "reels: 1 entry was refused; the history says why\n"
        + "reels: left out 2 entries after 2027-01-06\n"
  })
}

test "without --on, the report is for today in the local time zone" with scenarios {
  with_tool(() => {
    write_file("log", "")
    expect run_command("TZ=EAST-12 chase catalog log")
      == CommandResult { stdout: "Chase list on {time.date(Clock.now() + 12h)}: none\n" }
    expect run_command("TZ=WEST12 chase catalog log")
      == CommandResult { stdout: "Chase list on {time.date(Clock.now() - 12h)}: none\n" }
  })
}

test "a mistake names its file, and no report is printed" with scenarios {
  with_tool(() => {
    write_file("typo", "2027-01-04 return mon\n")
    write_file("short", "\nborrower ann\n")
    expect run_command("chase catalog typo --on 2027-01-08") == CommandResult {
      exit_code: 1,
      stderr: "reels: typo: line 1: the catalog has no set called mon\n",
    }

    expect run_command("chase short log") == CommandResult {
      exit_code: 1,
      stderr: "reels: short: line 2: expected `borrower NAME on PRODUCTION...`\n",
    }

    expect run_command("chase catalog x")
      == CommandResult { exit_code: 2, stderr: "reels: \"x\": no such file or folder\n" }
    expect run_command("chase catalog log --on tomorrow").exit_code == 2
  })
}

test "a reader that goes away ends the tool with 141" with scenarios {
  with_tool(() => {
    process = start_command("chase catalog log")
    process.close_output()
    expect process.wait_for_exit(1m) == 141
  })
}

// Changes one byte, or cuts the text off there.
fn damaged(text: [u8], position: u16, new_byte: u8?) -> Text {
  var bytes = copy text
  index = Int(position) % bytes.size
  if new_byte is some(byte) { bytes[index] = byte } else { bytes.truncate(index) }
  bytes.utf8_lossy()
}

test "damaged input gives reports or a bad line, and never a panic" (
  in_log: Bool,
  position: u16,
  new_byte: u8?,
  date: Date,
) {
  catalog = if in_log {
    example_catalog.utf8_lossy()
  } else {
    damaged(example_catalog, position, new_byte)
  }

  log = if in_log { damaged(example_log, position, new_byte) } else { example_log.utf8_lossy() }
  replayed = replay.run(catalog_file.parse(catalog), log_file.parse(log), date) catch e {
    expect e.number >= 1
    return
  }

  ledger = replayed.ledger
  for report in [
    reports.loans(ledger),
    reports.renewals(ledger),
    reports.borrowers(ledger),
    reports.queue(ledger),
  ] {
    expect report.contains("{date}")
  }
}

test "a log that's cut short gives its report, with a warning" with scenarios {
  catalog = """
    period film rare 14 days 1 renewal
    set moon film rare parts 1 2 3
    borrower ann on news
    """
  with_tool(() => {
    write_file("catalog", "{catalog}\n")
    write_file("log", "2027-01-04 checkout moon to ann for news\n2027-01-05 return moon")
    expect run_command("chase catalog log --on 2027-01-25") == CommandResult {
      stdout: "Chase list on 2027-01-25: none\n",
      stderr: "reels: log: line 2: it has no line break, so the file may have been cut short\n",
    }
  })
}

// A file gives what it would with a line break added, after a warning if `cut_line` is given.
fn expect_warning_for(command: Str, file: Str, text: Str, cut_line: Int?) {
  with_tool(() => {
    write_file(file, "{text}\n")
    ended = run_command("{command} catalog log --on 2027-01-08")
    expect not ended.stderr.contains("no line break")

    warning = cut_line.map(
      number => "reels: {file}: line {number}: it has no line break, so the file may have been cut short\n"
    ) else ""
    write_file(file, text)
    expect run_command("{command} catalog log --on 2027-01-08")
      == CommandResult { ..ended, stderr: warning + ended.stderr }
  })
}

test "a cut inside any line of either file gets a warning, and changes nothing else" (
  in_log: Bool,
  position: u16,
) with scenarios {
  text = damaged(if in_log { example_log } else { example_catalog }, position, none)
  is_between_lines = text.is_empty() or text.ends_with("\n")
  cut_line = if is_between_lines { none } else { some(text.count("\n") + 1) }
  expect_warning_for("chase", if in_log { "log" } else { "catalog" }, text, cut_line)
}

test "each command warns of a last comment, even one that has half of a CR LF" with scenarios {
  expect_warning_for(each(commands), each("catalog", "log"), each("\n#", "\u{feff}\r\n# End\r"), 2)
}

test "a blank last line needs no line break" with scenarios {
  text = each("", "\u{feff}", "# End\n") + each("", " \t", "\r", "\u{a0}")
  expect_warning_for("chase", each("catalog", "log"), text, none)
}
