// Mistakes in either file, which stop the command with exit code 1.
import server/scenarios { CommandResult }
import ../main { commands }
import ./helpers { expect_run, sets_and_borrowers }

// Every command refuses a catalog that has five sound lines, and then `added` from line 6.
fn expect_mistake(added: [Str], message: Str) {
  catalog = """
    period film rare 28 days 1 renewal
    {sets_and_borrowers}
    {added.join("\n")}
    """
  expected = CommandResult { exit_code: 1, stderr: "reels: catalog: {message}\n" }
  expect_run("{each(commands)} catalog log --on 2027-01-04", catalog, "", expected)
}

test "a second period from the same date is a mistake, even before that date" with scenarios {
  expect_mistake(
    [
      "period film rare 14 days 1 renewal from 2027-06-01",
      "period film rare 7 days 1 renewal from 2027-06-01",
    ],
    "line 7: rare film already has a period from 2027-06-01",
  )
}

test "a second line for a set from the same date is a mistake" with scenarios {
  expect_mistake(
    [
      "period film common 28 days 1 renewal",
      "set flood film rare from 2027-04-01",
      "set flood film common from 2027-04-01",
    ],
    "line 8: flood has already been given from 2027-04-01",
  )
}

test "a mistyped date isn't read as two parts" with scenarios {
  expect_mistake(
    ["set x film rare parts 1 2 from 2027-2-1"],
    "line 6: expected a date such as 2027-01-31, but found 2027-2-1",
  )
}

test "a final notice has to come before a loss, even after the report's date" with scenarios {
  expect_mistake(
    ["policy lost 10 from 2027-06-01"],
    "line 6: from 2027-06-01, final-notice (14) has to be less than lost (10)",
  )
}

test "a borrower can't be listed on a production twice" with scenarios {
  expect_mistake(["borrower cat on arts news arts"], "line 6: cat is listed on a production twice")
}

test "a borrower's line can't end with a date" with scenarios {
  expect_mistake(
    ["borrower cat on news arts", "borrower dev on sport", "borrower eve on news from 2027-01-01"],
    "line 8: only a period, a set or a policy can start from a date",
  )
}

test "a borrower's line can't end with an impossible date either" with scenarios {
  expect_mistake(
    ["borrower cat on news from 2027-02-30"],
    "line 6: only a period, a set or a policy can start from a date",
  )
}

test "an end date isn't read as two productions" with scenarios {
  expect_mistake(
    ["borrower cat on news Until 2027-02-01"],
    "line 6: a part or a production can't be called Until",
  )
}

test "a closure can't end before it begins" with scenarios {
  expect_mistake(
    ["closed 2026-12-28 to 2026-12-24 announced 2026-12-01"],
    "line 6: the last day, 2026-12-24, is before the first, 2026-12-28",
  )
}

test "an entry can't name a part that its set only gets later" with scenarios {
  catalog = """
    period film rare 14 days 1 renewal
    period film common 28 days 1 renewal
    set moon film rare parts 1 2 3
    set flood film common
    borrower ann on news
    borrower bob on arts
    set moon film rare parts 1 2 3 4 from 2027-04-01
    """
  log = """
    2027-01-04 checkout moon to ann for news
    2027-01-05 return moon/4
    """
  expect_run("chase catalog log --on 2027-05-01", catalog, log, CommandResult {
    exit_code: 1,
    stderr: "reels: log: line 2: moon has no part called 4\n",
  })
}

test "entries out of order are a mistake, even if one is after the report's date" with scenarios {
  catalog = "period film rare 14 days 1 renewal\n{sets_and_borrowers}"
  log = """
    2027-01-04 checkout moon to ann for news
    2072-01-05 return moon/1
    2027-01-06 return moon/2
    """
  stderr = "reels: log: line 3: 2027-01-06 is before 2072-01-05, which has already been logged\n"
  expect_run("chase catalog log --on 2027-01-19", catalog, log, CommandResult {
    exit_code: 1,
    stderr,
  })
}
