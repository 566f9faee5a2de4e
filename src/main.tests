// These tests run the real main on a simulated machine.
import server/scenarios { CommandResult, run_command, start_command, write_file }

const example_catalog: [u8] = embed "../example/catalog.txt"
const example_log: [u8] = embed "../example/log.txt"

const commands: [Str] = ["chase", "loans", "renewals", "borrowers", "queue", "history"]

fn with_tool(scene: fn()) {
  scenarios.run(
    main,
    autostart: false,
    files: [("catalog", example_catalog), ("log", example_log)],
    scene,
  )
}

test "each command prints its report, and says which entries had no effect" with scenarios {
  (command, title) = each(
    ("chase", "Chase list on"),
    ("loans", "Reels out on"),
    ("renewals", "Renewals if asked for on"),
    ("borrowers", "Borrowers on"),
    ("queue", "Queue on"),
    ("history", "History up to"),
  )

  with_tool(() => {
    ran = run_command("{command} catalog log --on 2027-01-06")
    expect ran.exit_code == 0 and ran.stdout.starts_with("{title} 2027-01-06\n")
    expect ran.stderr
      == "reels: 1 entry was refused; the history says why\n"
        + "reels: left out 2 entries after 2027-01-06\n"
  })
}

test "without --on, the report is for today in the local time zone" with scenarios {
  with_tool(() => {
    write_file("log", "")
    expect run_command("TZ=EAST-12 chase catalog log")
      == CommandResult { stdout: "Chase list on {time.date(Clock.now() + 12h)}: none\n" }
    expect run_command("TZ=WEST12 chase catalog log")
      == CommandResult { stdout: "Chase list on {time.date(Clock.now() - 12h)}: none\n" }
  })
}

test "a mistake names its file, and no report is printed" with scenarios {
  with_tool(() => {
    write_file("typo", "2027-01-04 return mon\n")
    write_file("short", "\nborrower ann\n")
    expect run_command("chase catalog typo --on 2027-01-08") == CommandResult {
      exit_code: 1,
      stderr: "reels: typo: line 1: the catalog has no set called mon\n",
    }

    expect run_command("chase short log") == CommandResult {
      exit_code: 1,
      stderr: "reels: short: line 2: expected `borrower NAME on PRODUCTION...`\n",
    }

    expect run_command("chase catalog x")
      == CommandResult { exit_code: 2, stderr: "reels: \"x\": no such file or folder\n" }
    expect run_command("chase catalog log --on tomorrow").exit_code == 2
  })
}

test "a reader that goes away ends the tool with 141" with scenarios {
  with_tool(() => {
    process = start_command("chase catalog log")
    process.close_output()
    expect process.wait_for_exit(1m) == 141
  })
}

// Changes one byte, or cuts the text off there.
fn damaged(text: [u8], position: u16, new_byte: u8?) -> Text {
  var bytes = copy text
  index = Int(position) % bytes.size
  if new_byte is some(byte) { bytes[index] = byte } else { bytes.truncate(index) }
  bytes.utf8_lossy()
}

test "damaged input gives reports or a bad line, and never a panic" (
  in_log: Bool,
  position: u16,
  new_byte: u8?,
  date: Date,
) {
  catalog = if in_log {
    example_catalog.utf8_lossy()
  } else {
    damaged(example_catalog, position, new_byte)
  }

  log = if in_log { damaged(example_log, position, new_byte) } else { example_log.utf8_lossy() }
  replayed = replay.run(catalog_file.parse(catalog), log_file.parse(log), date) catch e {
    expect e.number >= 1
    return
  }

  ledger = replayed.ledger
  for report in [
    reports.loans(ledger),
    reports.renewals(ledger),
    reports.borrowers(ledger),
    reports.queue(ledger),
  ] {
    expect report.contains("{date}")
  }
}

// What most catalogs here have below their period.
const sets_and_borrowers = """
  set moon film rare parts 1 2 3
  set flood film rare
  borrower ann on news
  borrower bob on arts
  """

// Runs a command on files called catalog and log, which have these lines.
fn expect_run(command: Str, catalog: Str, log: Str, expected: CommandResult) {
  with_tool(() => {
    write_file("catalog", "{catalog}\n")
    write_file("log", "{log}\n")
    expect run_command(command) == expected
  })
}

// Every command refuses a catalog that has five sound lines, and then `added` from line 6.
fn expect_mistake(added: [Str], message: Str) {
  catalog = """
    period film rare 28 days 1 renewal
    {sets_and_borrowers}
    {added.join("\n")}
    """
  expected = CommandResult { exit_code: 1, stderr: "reels: catalog: {message}\n" }
  expect_run("{each(commands)} catalog log --on 2027-01-04", catalog, "", expected)
}

test "a borrower can't be listed on a production twice" with scenarios {
  expect_mistake(["borrower cat on arts news arts"], "line 6: cat is listed on a production twice")
}

test "a set's bare name means the parts that are still out" with scenarios {
  catalog = """
    period film rare 28 days 1 renewal
    {sets_and_borrowers}
    """
  log = """
    2027-01-04 checkout moon to ann for news
    2027-01-05 return moon/1
    2027-01-05 return moon/1,2
    2027-01-06 handover moon from ann to bob
    2027-01-06 confirm moon/2 by bob for arts
    2027-01-06 cancel moon
    2027-01-07 return moon
    2027-01-08 return moon
    """
  stdout = """
    History up to 2027-01-08
    LINE  ENTRY                                      OUTCOME
    1     2027-01-04 checkout moon to ann for news   ok: 3 reels out, due 2027-02-01
    2     2027-01-05 return moon/1                   ok: 2 reels out, due 2027-02-01
    3     2027-01-05 return moon/1,2                 refused: part 1 is already back
    4     2027-01-06 handover moon from ann to bob   ok: 2 reels out, due 2027-02-01
    5     2027-01-06 confirm moon/2 by bob for arts  ok: 2 reels out, due 2027-02-01
    6     2027-01-06 cancel moon                     refused: no handover of part 2 is waiting
    7     2027-01-07 return moon                     ok: all back
    8     2027-01-08 return moon                     refused: the set isn't on loan

    """
  stderr = "reels: 3 entries were refused; the history says why\n"
  expect_run("history catalog log --on 2027-01-08", catalog, log, CommandResult { stdout, stderr })
}

test "shortening a period doesn't lose a reel that's out" with scenarios {
  catalog = """
    period film rare 28 days 1 renewal
    {sets_and_borrowers}
    period film rare 14 days 1 renewal from 2026-12-01
    """
  log = """
    2026-10-01 checkout moon to ann for news
    2026-10-25 renew moon
    2026-11-10 checkout flood to ann for news
    2026-11-20 return moon
    2026-12-01 checkout moon to bob for arts
    """
  stdout = """
    Chase list on 2027-01-04
    REELS  HOLDER  PRODUCTION  DUE         STATUS
    flood  ann     news        2026-12-08  final notice, 27 days late, lost in 3 days
    moon   bob     arts        2026-12-15  final notice, 20 days late, lost in 10 days

    """
  expect_run("chase catalog log --on 2027-01-04", catalog, log, CommandResult { stdout })
}

test "a loan keeps its period and renewals through renewals and handovers" with scenarios {
  catalog = """
    period film rare 28 days 1 renewal
    {sets_and_borrowers}
    period film rare 3 days 0 renewals from 2027-02-01
    period film rare 7 days 2 renewals from 2027-01-01
    """
  log = """
    2026-12-31 checkout moon to ann for news
    2027-01-01 checkout flood to bob for arts
    2027-01-08 renew flood
    2027-01-15 renew flood
    2027-01-16 handover moon from ann to bob
    2027-01-16 confirm moon by bob for arts
    2027-01-17 renew moon
    2027-01-18 renew moon
    2027-02-01 return moon
    2027-02-01 checkout moon to ann for news
    2027-02-02 renew moon
    """
  stdout = """
    History up to 2027-03-01
    LINE  ENTRY                                      OUTCOME
    1     2026-12-31 checkout moon to ann for news   ok: 3 reels out, due 2027-01-28
    2     2027-01-01 checkout flood to bob for arts  ok: 1 reel out, due 2027-01-08
    3     2027-01-08 renew flood                     ok: 1 reel out, due 2027-01-15
    4     2027-01-15 renew flood                     ok: 1 reel out, due 2027-01-22
    5     2027-01-16 handover moon from ann to bob   ok: 3 reels out, due 2027-01-28
    6     2027-01-16 confirm moon by bob for arts    ok: 3 reels out, due 2027-01-28
    7     2027-01-17 renew moon                      ok: 3 reels out, due 2027-02-25
    8     2027-01-18 renew moon                      refused: it has had its 1 renewal
    9     2027-02-01 return moon                     ok: all back
    10    2027-02-01 checkout moon to ann for news   ok: 3 reels out, due 2027-02-04
    11    2027-02-02 renew moon                      refused: its format and rarity allow no renewals

    """
  stderr = "reels: 2 entries were refused; the history says why\n"
  expect_run("history catalog log --on 2027-03-01", catalog, log, CommandResult { stdout, stderr })
}

test "a second period from the same date is a mistake, even before that date" with scenarios {
  expect_mistake(
    [
      "period film rare 14 days 1 renewal from 2027-06-01",
      "period film rare 7 days 1 renewal from 2027-06-01",
    ],
    "line 7: rare film already has a period from 2027-06-01",
  )
}

test "a loan keeps the policy from the day of its checkout" with scenarios {
  catalog = """
    period film rare 28 days 1 renewal
    {sets_and_borrowers}
    policy lost 10 from 2027-01-01
    policy final-notice 5 from 2027-01-01
    policy recall-notice 0 from 2027-01-01
    """
  log = """
    2026-12-31 checkout moon to ann for news
    2027-01-01 checkout flood to bob for arts
    2027-01-10 recall moon
    2027-01-10 recall flood
    """
  stdout = """
    Chase list on 2027-01-20
    REELS  HOLDER  PRODUCTION  DUE         STATUS
    flood  bob     arts        2027-01-10  RECALLED; lost, 10 days late
    moon   ann     news        2027-01-12  RECALLED; overdue, 8 days late, lost in 22 days

    """
  expect_run("chase catalog log --on 2027-01-20", catalog, log, CommandResult { stdout })
}

test "late-sets goes by the day of the entry" with scenarios {
  catalog = """
    period film rare 28 days 1 renewal
    {sets_and_borrowers}
    policy late-sets 1 from 2027-02-10
    """
  log = """
    2027-01-04 checkout moon to ann for news
    2027-02-09 checkout flood to ann for news
    2027-02-09 return flood
    2027-02-10 checkout flood to ann for news
    """
  stdout = """
    History up to 2027-02-10
    LINE  ENTRY                                      OUTCOME
    1     2027-01-04 checkout moon to ann for news   ok: 3 reels out, due 2027-02-01
    2     2027-02-09 checkout flood to ann for news  ok: 1 reel out, due 2027-03-09
    3     2027-02-09 return flood                    ok: all back
    4     2027-02-10 checkout flood to ann for news  refused: production news is blocked (1 set is late)

    """
  stderr = "reels: 1 entry was refused; the history says why\n"
  expect_run("history catalog log --on 2027-02-10", catalog, log, CommandResult { stdout, stderr })
}

test "a final notice has to come before a loss, even after the report's date" with scenarios {
  expect_mistake(
    ["policy lost 10 from 2027-06-01"],
    "line 6: from 2027-06-01, final-notice (14) has to be less than lost (10)",
  )
}

test "a borrower's line can't end with a date" with scenarios {
  expect_mistake(
    ["borrower cat on news arts", "borrower dev on sport", "borrower eve on news from 2027-01-01"],
    "line 8: only a period, a set or a policy can start from a date",
  )
}

test "a renewal is refused while anyone waits" with scenarios {
  catalog = """
    period film rare 14 days 1 renewal
    {sets_and_borrowers}
    borrower cat on news arts
    borrower dev on sport
    """
  log = """
    2027-01-04 checkout moon to ann for news
    2027-01-04 checkout flood to dev for sport
    2027-01-05 renew moon
    2027-01-06 reserve moon by bob for arts
    2027-01-06 reserve moon by cat for news
    2027-01-06 reserve flood by cat for news
    2027-01-07 withdraw flood by cat
    """
  stdout = """
    Renewals if asked for on 2027-01-08
    SET    DUE         RENEWABLE
    flood  2027-01-18  yes, until 2027-02-01
    moon   2027-02-01  no: it has had its 1 renewal; bob is waiting for it

    """
  expect_run("renewals catalog log --on 2027-01-08", catalog, log, CommandResult { stdout })
}

test "a set that's recalled for someone is kept for them once it's back" with scenarios {
  catalog = """
    period film rare 14 days 1 renewal
    {sets_and_borrowers}
    borrower cat on news arts
    borrower dev on sport
    """
  log = """
    2027-01-04 checkout moon to ann for news
    2027-01-05 reserve moon by cat for news
    2027-01-05 renew moon
    2027-01-06 recall moon by bob for arts
    2027-01-07 return moon/1,2
    2027-01-08 return moon
    2027-01-08 checkout moon to ann for news
    2027-01-11 checkout moon to bob for arts
    """
  stdout = """
    History up to 2027-01-11
    LINE  ENTRY                                     OUTCOME
    1     2027-01-04 checkout moon to ann for news  ok: 3 reels out, due 2027-01-18
    2     2027-01-05 reserve moon by cat for news   ok: 3 reels out, due 2027-01-18; 1 waiting
    3     2027-01-05 renew moon                     refused: cat is waiting for it
    4     2027-01-06 recall moon by bob for arts    ok: 3 reels out, due 2027-01-08; 2 waiting
    5     2027-01-07 return moon/1,2                ok: 1 reel out, due 2027-01-08; 2 waiting
    6     2027-01-08 return moon                    ok: all back; kept for bob until 2027-01-11
    7     2027-01-08 checkout moon to ann for news  refused: it's kept for bob until 2027-01-11
    8     2027-01-11 checkout moon to bob for arts  ok: 3 reels out, due 2027-01-25; 1 waiting

    """
  stderr = "reels: 2 entries were refused; the history says why\n"
  expect_run("history catalog log --on 2027-01-11", catalog, log, CommandResult { stdout, stderr })
}

test "each refusal about a queue gives its reason" with scenarios {
  catalog = """
    period film rare 14 days 1 renewal
    {sets_and_borrowers}
    borrower cat on news arts
    borrower dev on sport
    """
  log = """
    2027-01-04 checkout flood to dev for sport
    2027-01-04 checkout moon to ann for news
    2027-01-04 recall flood
    2027-01-05 reserve moon by ann for news
    2027-01-05 reserve moon by dev for sport
    2027-01-05 reserve moon by dev for sport
    2027-01-05 withdraw moon by bob
    2027-01-07 recall moon by dev for sport
    2027-01-07 return moon/1
    2027-01-08 return moon
    2027-01-09 checkout moon to dev for sport
    2027-01-11 checkout moon to bob for arts
    2027-01-12 checkout moon to bob for arts
    """
  stdout = """
    History up to 2027-01-12
    LINE  ENTRY                                       OUTCOME
    1     2027-01-04 checkout flood to dev for sport  ok: 1 reel out, due 2027-01-18
    2     2027-01-04 checkout moon to ann for news    ok: 3 reels out, due 2027-01-18
    3     2027-01-04 recall flood                     ok: 1 reel out, due 2027-01-06
    4     2027-01-05 reserve moon by ann for news     refused: ann already has it
    5     2027-01-05 reserve moon by dev for sport    ok: 3 reels out, due 2027-01-18; 1 waiting
    6     2027-01-05 reserve moon by dev for sport    refused: dev is already waiting
    7     2027-01-05 withdraw moon by bob             refused: bob isn't waiting
    8     2027-01-07 recall moon by dev for sport     refused: dev is blocked (flood is recalled and late)
    9     2027-01-07 return moon/1                    ok: 2 reels out, due 2027-01-18; 1 waiting
    10    2027-01-08 return moon                      ok: all back; kept for dev until 2027-01-11
    11    2027-01-09 checkout moon to dev for sport   refused: dev is blocked (flood is recalled and late)
    12    2027-01-11 checkout moon to bob for arts    refused: it's kept for dev until 2027-01-11
    13    2027-01-12 checkout moon to bob for arts    ok: 3 reels out, due 2027-01-26

    """
  stderr = "reels: 6 entries were refused; the history says why\n"
  expect_run("history catalog log --on 2027-01-12", catalog, log, CommandResult { stdout, stderr })
}

test "a set on the shelf can be reserved, and an urgent reservation recalls its next loan"
    with scenarios {
  catalog = """
    period film rare 14 days 1 renewal
    {sets_and_borrowers}
    borrower cat on news arts
    borrower dev on sport
    """
  log = """
    2027-01-04 reserve moon by ann for news
    2027-01-05 recall moon
    2027-01-06 recall moon by cat for news
    2027-01-07 recall moon by bob for arts
    2027-01-07 checkout moon to cat for arts
    2027-01-08 withdraw moon by bob
    2027-01-08 renew moon
    2027-01-09 return moon
    2027-01-10 withdraw moon by ann
    """
  stdout = """
    History up to 2027-01-10
    LINE  ENTRY                                     OUTCOME
    1     2027-01-04 reserve moon by ann for news   ok: all back; kept for ann until 2027-01-07
    2     2027-01-05 recall moon                    refused: the set isn't on loan
    3     2027-01-06 recall moon by cat for news    ok: all back; kept for cat until 2027-01-09
    4     2027-01-07 recall moon by bob for arts    ok: all back; kept for cat until 2027-01-09
    5     2027-01-07 checkout moon to cat for arts  ok: 3 reels out, due 2027-01-09; 2 waiting
    6     2027-01-08 withdraw moon by bob           ok: 3 reels out, due 2027-01-09; 1 waiting
    7     2027-01-08 renew moon                     refused: it was recalled on 2027-01-07; ann is waiting for it
    8     2027-01-09 return moon                    ok: all back; kept for ann until 2027-01-12
    9     2027-01-10 withdraw moon by ann           ok: all back

    """
  stderr = "reels: 2 entries were refused; the history says why\n"
  expect_run("history catalog log --on 2027-01-10", catalog, log, CommandResult { stdout, stderr })
}

test "several turns can lapse between entries" with scenarios {
  catalog = """
    period film rare 14 days 1 renewal
    {sets_and_borrowers}
    borrower cat on news arts
    borrower dev on sport
    policy pickup 1 from 2027-01-10
    """
  log = """
    2027-01-04 checkout moon to ann for news
    2027-01-04 checkout flood to cat for arts
    2027-01-05 reserve moon by bob for arts
    2027-01-05 reserve moon by cat for news
    2027-01-06 reserve moon by dev for sport
    2027-01-06 reserve flood by bob for arts
    2027-01-08 return moon
    2027-01-09 reserve moon by ann for news
    """
  stdout = """
    Queue on 2027-01-14
    SET    PLACE  BORROWER  PRODUCTION  STATUS
    flood  1      bob       arts        waiting, due 2027-01-18
    moon   1      dev       sport       kept until 2027-01-15
    moon   2      ann       news        waiting

    """
  expect_run("queue catalog log --on 2027-01-14", catalog, log, CommandResult { stdout })
}

test "the queue says who is urgent and who is blocked" with scenarios {
  catalog = """
    period film rare 14 days 1 renewal
    {sets_and_borrowers}
    borrower cat on news arts
    borrower dev on sport
    """
  log = """
    2026-11-20 checkout flood to dev for sport
    2026-11-21 reserve flood by ann for news
    2026-12-01 checkout moon to ann for news
    2026-12-02 reserve moon by dev for sport
    2026-12-03 reserve moon by bob for arts
    2026-12-03 reserve moon by cat for news
    2027-01-06 recall moon by cat for arts
    """
  stdout = """
    Queue on 2027-01-08
    SET    PLACE  BORROWER  PRODUCTION  STATUS
    flood  1      ann       news        waiting, declared lost; blocked
    moon   1      cat       arts        URGENT; waiting, due 2026-12-15
    moon   2      dev       sport       waiting, due 2026-12-15; blocked
    moon   3      bob       arts        waiting, due 2026-12-15

    """
  expect_run("queue catalog log --on 2027-01-08", catalog, log, CommandResult { stdout })
}

test "the chase list names the first who wants a set" with scenarios {
  catalog = """
    period film rare 14 days 1 renewal
    {sets_and_borrowers}
    borrower cat on news arts
    borrower dev on sport
    """
  log = """
    2027-01-04 checkout moon to ann for news
    2027-01-04 checkout flood to dev for sport
    2027-01-05 reserve flood by bob for arts
    2027-01-05 reserve moon by bob for arts
    2027-01-05 handover moon/2,3 from ann to bob
    2027-01-05 confirm moon/2 by bob for arts
    2027-01-06 recall moon by cat for news
    """
  stdout = """
    Chase list on 2027-01-09
    REELS   HOLDER  PRODUCTION  DUE         STATUS
    moon/1  ann     news        2027-01-08  RECALLED; overdue, 1 day late, lost in 29 days; wanted by cat
    moon/2  bob     arts        2027-01-08  RECALLED; overdue, 1 day late, lost in 29 days; wanted by cat
    moon/3  ann     news        2027-01-08  RECALLED; overdue, 1 day late, lost in 29 days; bob hasn't confirmed; wanted by cat

    """
  expect_run("chase catalog log --on 2027-01-09", catalog, log, CommandResult { stdout })
}

test "a borrower's line can't end with an impossible date either" with scenarios {
  expect_mistake(
    ["borrower cat on news from 2027-02-30"],
    "line 6: only a period, a set or a policy can start from a date",
  )
}

test "a closure can't end before it begins" with scenarios {
  expect_mistake(
    ["closed 2026-12-28 to 2026-12-24 announced 2026-12-01"],
    "line 6: the last day, 2026-12-24, is before the first, 2026-12-28",
  )
}

test "a recall that would fall due in a closure is due on the next open day" with scenarios {
  catalog = """
    period film rare 14 days 2 renewals
    {sets_and_borrowers}
    closed 2026-12-24 to 2026-12-28 announced 2026-12-01
    """
  log = """
    2026-12-21 checkout moon to ann for news
    2026-12-23 recall moon
    2026-12-26 checkout flood to ann for news
    2026-12-26 recall flood by bob for arts
    2026-12-29 return moon
    """
  stdout = """
    History up to 2026-12-31
    LINE  ENTRY                                      OUTCOME
    1     2026-12-21 checkout moon to ann for news   ok: 3 reels out, due 2027-01-04
    2     2026-12-23 recall moon                     ok: 3 reels out, due 2026-12-29
    3     2026-12-26 checkout flood to ann for news  ok: 1 reel out, due 2027-01-09
    4     2026-12-26 recall flood by bob for arts    ok: 1 reel out, due 2026-12-29; 1 waiting
    5     2026-12-29 return moon                     ok: all back

    """
  expect_run("history catalog log --on 2026-12-31", catalog, log, CommandResult { stdout })
}

test "closures may touch, overlap and repeat, and a renewal starts from the moved date"
    with scenarios {
  catalog = """
    period film rare 14 days 2 renewals
    {sets_and_borrowers}
    closed 2027-01-14 to 2027-01-14 announced 2026-12-01
    closed 2026-12-29 to 2026-12-30 announced 2026-12-01
    closed 2026-12-24 to 2026-12-28 announced 2026-12-01
    closed 2026-12-26 to 2026-12-27 announced 2026-12-01
    closed 2026-12-24 to 2026-12-28 announced 2026-12-01
    """
  log = """
    2026-12-09 checkout flood to bob for arts
    2026-12-10 checkout moon to ann for news
    2026-12-31 renew moon
    2027-01-15 renew moon
    """
  stdout = """
    History up to 2027-01-31
    LINE  ENTRY                                      OUTCOME
    1     2026-12-09 checkout flood to bob for arts  ok: 1 reel out, due 2026-12-23
    2     2026-12-10 checkout moon to ann for news   ok: 3 reels out, due 2026-12-31
    3     2026-12-31 renew moon                      ok: 3 reels out, due 2027-01-15
    4     2027-01-15 renew moon                      ok: 3 reels out, due 2027-01-29

    """
  expect_run("history catalog log --on 2027-01-31", catalog, log, CommandResult { stdout })
}

test "an entry goes by the closures announced so far, and an announcement moves nothing"
    with scenarios {
  catalog = """
    period film rare 14 days 2 renewals
    {sets_and_borrowers}
    closed 2027-01-18 to 2027-01-20 announced 2027-01-05
    closed 2027-02-01 to 2027-02-01 announced 2027-01-10
    """
  log = """
    2027-01-04 checkout moon to ann for news
    2027-01-05 checkout flood to bob for arts
    2027-01-06 return moon/1
    2027-01-11 renew moon
    """
  stdout = """
    History up to 2027-01-31
    LINE  ENTRY                                      OUTCOME
    1     2027-01-04 checkout moon to ann for news   ok: 3 reels out, due 2027-01-18
    2     2027-01-05 checkout flood to bob for arts  ok: 1 reel out, due 2027-01-21
    3     2027-01-06 return moon/1                   ok: 2 reels out, due 2027-01-18
    4     2027-01-11 renew moon                      ok: 2 reels out, due 2027-02-02

    """
  expect_run("history catalog log --on 2027-01-31", catalog, log, CommandResult { stdout })
}

test "days late count from the moved date, closed or not" with scenarios {
  catalog = """
    period film rare 14 days 2 renewals
    {sets_and_borrowers}
    closed 2026-12-24 to 2026-12-28 announced 2026-12-01
    closed 2027-01-01 to 2027-01-03 announced 2026-12-01
    """
  log = """
    2026-12-11 checkout flood to bob for arts
    2026-12-21 checkout moon to ann for news
    2026-12-22 recall moon
    """
  stdout = """
    Chase list on 2027-01-04
    REELS  HOLDER  PRODUCTION  DUE         STATUS
    moon   ann     news        2026-12-29  RECALLED; overdue, 6 days late, lost in 24 days
    flood  bob     arts        2026-12-29  overdue, 6 days late, lost in 24 days

    """
  expect_run("chase catalog log --on 2027-01-04", catalog, log, CommandResult { stdout })
}

test "the renewals report shows the date that a renewal would really give" with scenarios {
  catalog = """
    period film rare 14 days 2 renewals
    {sets_and_borrowers}
    closed 2026-12-24 to 2026-12-28 announced 2026-12-01
    closed 2026-12-22 to 2026-12-22 announced 2026-12-09
    """
  log = """
    2026-11-24 checkout flood to bob for arts
    2026-11-27 checkout moon to ann for news
    """
  stdout = """
    Renewals if asked for on 2026-12-08
    SET    DUE         RENEWABLE
    flood  2026-12-08  yes, until 2026-12-22
    moon   2026-12-11  yes, until 2026-12-29

    """
  expect_run("renewals catalog log --on 2026-12-08", catalog, log, CommandResult { stdout })
}

test "a checkout that's recalled at once avoids a closure, and so does a turn" with scenarios {
  catalog = """
    period film rare 14 days 2 renewals
    {sets_and_borrowers}
    closed 2026-12-24 to 2026-12-28 announced 2026-12-01
    """
  log = """
    2026-12-22 recall moon by ann for news
    2026-12-22 recall moon by bob for arts
    2026-12-23 checkout moon to ann for news
    """
  stdout = """
    History up to 2026-12-31
    LINE  ENTRY                                     OUTCOME
    1     2026-12-22 recall moon by ann for news    ok: all back; kept for ann until 2026-12-29
    2     2026-12-22 recall moon by bob for arts    ok: all back; kept for ann until 2026-12-29
    3     2026-12-23 checkout moon to ann for news  ok: 3 reels out, due 2026-12-29; 1 waiting

    """
  expect_run("history catalog log --on 2026-12-31", catalog, log, CommandResult { stdout })
}

test "changing a set neither loses a reel that's back nor hides one that's late" with scenarios {
  catalog = """
    period film rare 14 days 1 renewal
    period film common 28 days 1 renewal
    set moon film rare parts 1 2 3
    set flood film common
    borrower ann on news
    borrower bob on arts
    set moon film rare parts 1 2 3 4 from 2027-04-01
    set flood film rare parts a b from 2027-03-02
    """
  log = """
    2027-01-04 checkout moon to ann for news
    2027-01-05 return moon/1
    2027-01-06 return moon/2,3
    2027-03-01 checkout flood to ann for news
    """
  stdout = """
    Chase list on 2027-04-01
    REELS  HOLDER  PRODUCTION  DUE         STATUS
    flood  ann     news        2027-03-29  overdue, 3 days late, lost in 27 days

    """
  expect_run("chase catalog log --on 2027-04-01", catalog, log, CommandResult { stdout })
}

test "a loan has the parts and the period of the day of its checkout" with scenarios {
  catalog = """
    period film rare 14 days 1 renewal
    period film common 28 days 1 renewal
    set moon film rare parts 1 2 3
    set flood film common
    borrower ann on news
    borrower bob on arts
    set moon film rare parts 4 5 from 2027-03-01
    set moon film common parts 1 2 4 5 from 2027-01-10
    period film common 21 days 1 renewal from 2027-01-20
    """
  log = """
    2027-01-04 checkout moon to ann for news
    2027-01-11 renew moon
    2027-01-12 return moon/4
    2027-01-12 return moon/1,2
    2027-01-13 checkout moon to bob for arts
    2027-01-14 return moon/3
    2027-01-20 checkout moon to bob for arts
    2027-02-01 return moon
    2027-03-01 checkout moon to ann for news
    """
  stdout = """
    History up to 2027-03-01
    LINE  ENTRY                                     OUTCOME
    1     2027-01-04 checkout moon to ann for news  ok: 3 reels out, due 2027-01-18
    2     2027-01-11 renew moon                     ok: 3 reels out, due 2027-02-01
    3     2027-01-12 return moon/4                  refused: part 4 is already back
    4     2027-01-12 return moon/1,2                ok: 1 reel out, due 2027-02-01
    5     2027-01-13 checkout moon to bob for arts  refused: the set is still outstanding
    6     2027-01-14 return moon/3                  ok: all back
    7     2027-01-20 checkout moon to bob for arts  ok: 4 reels out, due 2027-02-10
    8     2027-02-01 return moon                    ok: all back
    9     2027-03-01 checkout moon to ann for news  ok: 2 reels out, due 2027-03-15

    """
  stderr = "reels: 2 entries were refused; the history says why\n"
  expected = CommandResult { stdout, stderr }
  expect_run("history catalog log --on 2027-03-01", catalog, log, expected)
}

test "an entry can't name a part that its set only gets later" with scenarios {
  catalog = """
    period film rare 14 days 1 renewal
    period film common 28 days 1 renewal
    set moon film rare parts 1 2 3
    set flood film common
    borrower ann on news
    borrower bob on arts
    set moon film rare parts 1 2 3 4 from 2027-04-01
    """
  log = """
    2027-01-04 checkout moon to ann for news
    2027-01-05 return moon/4
    """
  expect_run("chase catalog log --on 2027-05-01", catalog, log, CommandResult {
    exit_code: 1,
    stderr: "reels: log: line 2: moon has no part called 4\n",
  })
}

test "a second line for a set from the same date is a mistake" with scenarios {
  expect_mistake(
    [
      "period film common 28 days 1 renewal",
      "set flood film rare from 2027-04-01",
      "set flood film common from 2027-04-01",
    ],
    "line 8: flood has already been given from 2027-04-01",
  )
}

test "a mistyped date isn't read as two parts" with scenarios {
  expect_mistake(
    ["set x film rare parts 1 2 from 2027-2-1"],
    "line 6: expected a date such as 2027-01-31, but found 2027-2-1",
  )
}

test "an end date isn't read as two productions" with scenarios {
  expect_mistake(
    ["borrower cat on news Until 2027-02-01"],
    "line 6: a part or a production can't be called Until",
  )
}

test "a log that's cut short gives its report, with a warning" with scenarios {
  with_tool(() => {
    write_file("catalog", "period film rare 14 days 1 renewal\n{sets_and_borrowers}\n")
    write_file("log", "2027-01-04 checkout moon to ann for news\n2027-01-05 return moon")
    expect run_command("chase catalog log --on 2027-01-25") == CommandResult {
      stdout: "Chase list on 2027-01-25: none\n",
      stderr: "reels: log: line 2: it has no line break, so the file may have been cut short\n",
    }
  })
}

// A file gives what it would with a line break added, after a warning if `cut_line` is given.
fn expect_warning_for(command: Str, file: Str, text: Str, cut_line: Int?) {
  with_tool(() => {
    write_file(file, "{text}\n")
    ended = run_command("{command} catalog log --on 2027-01-08")
    expect not ended.stderr.contains("no line break")

    warning = cut_line.map(
      number => "reels: {file}: line {number}: it has no line break, so the file may have been cut short\n"
    ) else ""
    write_file(file, text)
    expect run_command("{command} catalog log --on 2027-01-08")
      == CommandResult { ..ended, stderr: warning + ended.stderr }
  })
}

test "a cut inside any line of either file gets a warning, and changes nothing else" (
  in_log: Bool,
  position: u16,
) with scenarios {
  text = damaged(if in_log { example_log } else { example_catalog }, position, none)
  is_between_lines = text.is_empty() or text.ends_with("\n")
  cut_line = if is_between_lines { none } else { some(text.count("\n") + 1) }
  expect_warning_for("chase", if in_log { "log" } else { "catalog" }, text, cut_line)
}

test "each command warns of a last comment, even one that has half of a CR LF" with scenarios {
  command = each(commands)
  expect_warning_for(command, each("catalog", "log"), each("\n#", "\u{feff}\r\n# End\r"), 2)
}

test "a blank last line needs no line break" with scenarios {
  text = each("", "\u{feff}", "# End\n") + each("", " \t", "\r", "\u{a0}")
  expect_warning_for("chase", each("catalog", "log"), text, none)
}

test "a turn that would end in a closure lasts until the desk reopens" with scenarios {
  catalog = """
    period film rare 14 days 1 renewal
    period film common 28 days 1 renewal
    set moon film rare parts 1 2 3
    set flood film common
    borrower ann on news
    borrower bob on arts
    borrower cat on news
    closed 2026-12-24 to 2026-12-28 announced 2026-12-24
    closed 2027-01-01 to 2027-01-03 announced 2026-12-31
    """
  log = """
    2026-12-20 reserve moon by ann for news
    2026-12-20 reserve moon by bob for arts
    2026-12-20 reserve moon by cat for news
    2026-12-31 reserve flood by ann for news
    """
  stdout = """
    Queue on 2026-12-31
    SET    PLACE  BORROWER  PRODUCTION  STATUS
    flood  1      ann       news        kept until 2027-01-04
    moon   1      cat       news        kept until 2027-01-02

    """
  expect_run("queue catalog log --on 2026-12-31", catalog, log, CommandResult { stdout })
}
