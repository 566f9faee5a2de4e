// Periods, policies and sets that change on a date.
import server/scenarios { CommandResult }
import ./helpers { expect_run, sets_and_borrowers }

test "shortening a period doesn't lose a reel that's out" with scenarios {
  catalog = """
    period film rare 28 days 1 renewal
    {sets_and_borrowers}
    period film rare 14 days 1 renewal from 2026-12-01
    """
  log = """
    2026-10-01 checkout moon to ann for news
    2026-10-25 renew moon
    2026-11-10 checkout flood to ann for news
    2026-11-20 return moon
    2026-12-01 checkout moon to bob for arts
    """
  stdout = """
    Chase list on 2027-01-04
    REELS  HOLDER  PRODUCTION  DUE         STATUS
    flood  ann     news        2026-12-08  final notice, 27 days late, lost in 3 days
    moon   bob     arts        2026-12-15  final notice, 20 days late, lost in 10 days

    """
  expect_run("chase catalog log --on 2027-01-04", catalog, log, CommandResult { stdout })
}

test "a loan keeps its period and renewals through renewals and handovers" with scenarios {
  catalog = """
    period film rare 28 days 1 renewal
    {sets_and_borrowers}
    period film rare 3 days 0 renewals from 2027-02-01
    period film rare 7 days 2 renewals from 2027-01-01
    """
  log = """
    2026-12-31 checkout moon to ann for news
    2027-01-01 checkout flood to bob for arts
    2027-01-08 renew flood
    2027-01-15 renew flood
    2027-01-16 handover moon from ann to bob
    2027-01-16 confirm moon by bob for arts
    2027-01-17 renew moon
    2027-01-18 renew moon
    2027-02-01 return moon
    2027-02-01 checkout moon to ann for news
    2027-02-02 renew moon
    """
  stdout = """
    History up to 2027-03-01
    LINE  ENTRY                                      OUTCOME
    1     2026-12-31 checkout moon to ann for news   ok: 3 reels out, due 2027-01-28
    2     2027-01-01 checkout flood to bob for arts  ok: 1 reel out, due 2027-01-08
    3     2027-01-08 renew flood                     ok: 1 reel out, due 2027-01-15
    4     2027-01-15 renew flood                     ok: 1 reel out, due 2027-01-22
    5     2027-01-16 handover moon from ann to bob   ok: 3 reels out, due 2027-01-28
    6     2027-01-16 confirm moon by bob for arts    ok: 3 reels out, due 2027-01-28
    7     2027-01-17 renew moon                      ok: 3 reels out, due 2027-02-25
    8     2027-01-18 renew moon                      refused: it has had its 1 renewal
    9     2027-02-01 return moon                     ok: all back
    10    2027-02-01 checkout moon to ann for news   ok: 3 reels out, due 2027-02-04
    11    2027-02-02 renew moon                      refused: its format and rarity allow no renewals

    """
  stderr = "reels: 2 entries were refused; the history says why\n"
  expect_run("history catalog log --on 2027-03-01", catalog, log, CommandResult { stdout, stderr })
}

test "a loan keeps the policy from the day of its checkout" with scenarios {
  catalog = """
    period film rare 28 days 1 renewal
    {sets_and_borrowers}
    policy lost 10 from 2027-01-01
    policy final-notice 5 from 2027-01-01
    policy recall-notice 0 from 2027-01-01
    """
  log = """
    2026-12-31 checkout moon to ann for news
    2027-01-01 checkout flood to bob for arts
    2027-01-10 recall moon
    2027-01-10 recall flood
    """
  stdout = """
    Chase list on 2027-01-20
    REELS  HOLDER  PRODUCTION  DUE         STATUS
    flood  bob     arts        2027-01-10  RECALLED; lost, 10 days late
    moon   ann     news        2027-01-12  RECALLED; overdue, 8 days late, lost in 22 days

    """
  expect_run("chase catalog log --on 2027-01-20", catalog, log, CommandResult { stdout })
}

test "late-sets goes by the day of the entry" with scenarios {
  catalog = """
    period film rare 28 days 1 renewal
    {sets_and_borrowers}
    policy late-sets 1 from 2027-02-10
    """
  log = """
    2027-01-04 checkout moon to ann for news
    2027-02-09 checkout flood to ann for news
    2027-02-09 return flood
    2027-02-10 checkout flood to ann for news
    """
  stdout = """
    History up to 2027-02-10
    LINE  ENTRY                                      OUTCOME
    1     2027-01-04 checkout moon to ann for news   ok: 3 reels out, due 2027-02-01
    2     2027-02-09 checkout flood to ann for news  ok: 1 reel out, due 2027-03-09
    3     2027-02-09 return flood                    ok: all back
    4     2027-02-10 checkout flood to ann for news  refused: production news is blocked (1 set is late)

    """
  stderr = "reels: 1 entry was refused; the history says why\n"
  expect_run("history catalog log --on 2027-02-10", catalog, log, CommandResult { stdout, stderr })
}

test "changing a set neither loses a reel that's back nor hides one that's late" with scenarios {
  catalog = """
    period film rare 14 days 1 renewal
    period film common 28 days 1 renewal
    set moon film rare parts 1 2 3
    set flood film common
    borrower ann on news
    borrower bob on arts
    set moon film rare parts 1 2 3 4 from 2027-04-01
    set flood film rare parts a b from 2027-03-02
    """
  log = """
    2027-01-04 checkout moon to ann for news
    2027-01-05 return moon/1
    2027-01-06 return moon/2,3
    2027-03-01 checkout flood to ann for news
    """
  stdout = """
    Chase list on 2027-04-01
    REELS  HOLDER  PRODUCTION  DUE         STATUS
    flood  ann     news        2027-03-29  overdue, 3 days late, lost in 27 days

    """
  expect_run("chase catalog log --on 2027-04-01", catalog, log, CommandResult { stdout })
}

test "a loan has the parts and the period of the day of its checkout" with scenarios {
  catalog = """
    period film rare 14 days 1 renewal
    period film common 28 days 1 renewal
    set moon film rare parts 1 2 3
    set flood film common
    borrower ann on news
    borrower bob on arts
    set moon film rare parts 4 5 from 2027-03-01
    set moon film common parts 1 2 4 5 from 2027-01-10
    period film common 21 days 1 renewal from 2027-01-20
    """
  log = """
    2027-01-04 checkout moon to ann for news
    2027-01-11 renew moon
    2027-01-12 return moon/4
    2027-01-12 return moon/1,2
    2027-01-13 checkout moon to bob for arts
    2027-01-14 return moon/3
    2027-01-20 checkout moon to bob for arts
    2027-02-01 return moon
    2027-03-01 checkout moon to ann for news
    """
  stdout = """
    History up to 2027-03-01
    LINE  ENTRY                                     OUTCOME
    1     2027-01-04 checkout moon to ann for news  ok: 3 reels out, due 2027-01-18
    2     2027-01-11 renew moon                     ok: 3 reels out, due 2027-02-01
    3     2027-01-12 return moon/4                  refused: part 4 is already back
    4     2027-01-12 return moon/1,2                ok: 1 reel out, due 2027-02-01
    5     2027-01-13 checkout moon to bob for arts  refused: the set is still outstanding
    6     2027-01-14 return moon/3                  ok: all back
    7     2027-01-20 checkout moon to bob for arts  ok: 4 reels out, due 2027-02-10
    8     2027-02-01 return moon                    ok: all back
    9     2027-03-01 checkout moon to ann for news  ok: 2 reels out, due 2027-03-15

    """
  stderr = "reels: 2 entries were refused; the history says why\n"
  expected = CommandResult { stdout, stderr }
  expect_run("history catalog log --on 2027-03-01", catalog, log, expected)
}
