// The tests in this folder give the command a catalog and a log, and check all that it prints.
import server/scenarios { CommandResult, run_command, write_file }
import ../main { with_tool }

// What most catalogs here have below their period.
pub const sets_and_borrowers = """
  set moon film rare parts 1 2 3
  set flood film rare
  borrower ann on news
  borrower bob on arts
  """

// Runs a command on files called catalog and log, which have these lines.
pub fn expect_run(command: Str, catalog: Str, log: Str, expected: CommandResult) {
  with_tool(() => {
    write_file("catalog", "{catalog}\n")
    write_file("log", "{log}\n")
    expect run_command(command) == expected
  })
}
