// Due dates and turns around the days on which the desk is closed.
import server/scenarios { CommandResult }
import ./helpers { expect_run, sets_and_borrowers }

test "a recall that would fall due in a closure is due on the next open day" with scenarios {
  catalog = """
    period film rare 14 days 2 renewals
    {sets_and_borrowers}
    closed 2026-12-24 to 2026-12-28 announced 2026-12-01
    """
  log = """
    2026-12-21 checkout moon to ann for news
    2026-12-23 recall moon
    2026-12-26 checkout flood to ann for news
    2026-12-26 recall flood by bob for arts
    2026-12-29 return moon
    """
  stdout = """
    History up to 2026-12-31
    LINE  ENTRY                                      OUTCOME
    1     2026-12-21 checkout moon to ann for news   ok: 3 reels out, due 2027-01-04
    2     2026-12-23 recall moon                     ok: 3 reels out, due 2026-12-29
    3     2026-12-26 checkout flood to ann for news  ok: 1 reel out, due 2027-01-09
    4     2026-12-26 recall flood by bob for arts    ok: 1 reel out, due 2026-12-29; 1 waiting
    5     2026-12-29 return moon                     ok: all back

    """
  expect_run("history catalog log --on 2026-12-31", catalog, log, CommandResult { stdout })
}

test "closures may touch, overlap and repeat, and a renewal starts from the moved date"
    with scenarios {
  catalog = """
    period film rare 14 days 2 renewals
    {sets_and_borrowers}
    closed 2027-01-14 to 2027-01-14 announced 2026-12-01
    closed 2026-12-29 to 2026-12-30 announced 2026-12-01
    closed 2026-12-24 to 2026-12-28 announced 2026-12-01
    closed 2026-12-26 to 2026-12-27 announced 2026-12-01
    closed 2026-12-24 to 2026-12-28 announced 2026-12-01
    """
  log = """
    2026-12-09 checkout flood to bob for arts
    2026-12-10 checkout moon to ann for news
    2026-12-31 renew moon
    2027-01-15 renew moon
    """
  stdout = """
    History up to 2027-01-31
    LINE  ENTRY                                      OUTCOME
    1     2026-12-09 checkout flood to bob for arts  ok: 1 reel out, due 2026-12-23
    2     2026-12-10 checkout moon to ann for news   ok: 3 reels out, due 2026-12-31
    3     2026-12-31 renew moon                      ok: 3 reels out, due 2027-01-15
    4     2027-01-15 renew moon                      ok: 3 reels out, due 2027-01-29

    """
  expect_run("history catalog log --on 2027-01-31", catalog, log, CommandResult { stdout })
}

test "an entry goes by the closures announced so far, and an announcement moves nothing"
    with scenarios {
  catalog = """
    period film rare 14 days 2 renewals
    {sets_and_borrowers}
    closed 2027-01-18 to 2027-01-20 announced 2027-01-05
    closed 2027-02-01 to 2027-02-01 announced 2027-01-10
    """
  log = """
    2027-01-04 checkout moon to ann for news
    2027-01-05 checkout flood to bob for arts
    2027-01-06 return moon/1
    2027-01-11 renew moon
    """
  stdout = """
    History up to 2027-01-31
    LINE  ENTRY                                      OUTCOME
    1     2027-01-04 checkout moon to ann for news   ok: 3 reels out, due 2027-01-18
    2     2027-01-05 checkout flood to bob for arts  ok: 1 reel out, due 2027-01-21
    3     2027-01-06 return moon/1                   ok: 2 reels out, due 2027-01-18
    4     2027-01-11 renew moon                      ok: 2 reels out, due 2027-02-02

    """
  expect_run("history catalog log --on 2027-01-31", catalog, log, CommandResult { stdout })
}

test "days late count from the moved date, closed or not" with scenarios {
  catalog = """
    period film rare 14 days 2 renewals
    {sets_and_borrowers}
    closed 2026-12-24 to 2026-12-28 announced 2026-12-01
    closed 2027-01-01 to 2027-01-03 announced 2026-12-01
    """
  log = """
    2026-12-11 checkout flood to bob for arts
    2026-12-21 checkout moon to ann for news
    2026-12-22 recall moon
    """
  stdout = """
    Chase list on 2027-01-04
    REELS  HOLDER  PRODUCTION  DUE         STATUS
    moon   ann     news        2026-12-29  RECALLED; overdue, 6 days late, lost in 24 days
    flood  bob     arts        2026-12-29  overdue, 6 days late, lost in 24 days

    """
  expect_run("chase catalog log --on 2027-01-04", catalog, log, CommandResult { stdout })
}

test "the renewals report shows the date that a renewal would really give" with scenarios {
  catalog = """
    period film rare 14 days 2 renewals
    {sets_and_borrowers}
    closed 2026-12-24 to 2026-12-28 announced 2026-12-01
    closed 2026-12-22 to 2026-12-22 announced 2026-12-09
    """
  log = """
    2026-11-24 checkout flood to bob for arts
    2026-11-27 checkout moon to ann for news
    """
  stdout = """
    Renewals if asked for on 2026-12-08
    SET    DUE         RENEWABLE
    flood  2026-12-08  yes, until 2026-12-22
    moon   2026-12-11  yes, until 2026-12-29

    """
  expect_run("renewals catalog log --on 2026-12-08", catalog, log, CommandResult { stdout })
}

test "a checkout that's recalled at once avoids a closure, and so does a turn" with scenarios {
  catalog = """
    period film rare 14 days 2 renewals
    {sets_and_borrowers}
    closed 2026-12-24 to 2026-12-28 announced 2026-12-01
    """
  log = """
    2026-12-22 recall moon by ann for news
    2026-12-22 recall moon by bob for arts
    2026-12-23 checkout moon to ann for news
    """
  stdout = """
    History up to 2026-12-31
    LINE  ENTRY                                     OUTCOME
    1     2026-12-22 recall moon by ann for news    ok: all back; kept for ann until 2026-12-29
    2     2026-12-22 recall moon by bob for arts    ok: all back; kept for ann until 2026-12-29
    3     2026-12-23 checkout moon to ann for news  ok: 3 reels out, due 2026-12-29; 1 waiting

    """
  expect_run("history catalog log --on 2026-12-31", catalog, log, CommandResult { stdout })
}

test "a turn that would end in a closure lasts until the desk reopens" with scenarios {
  catalog = """
    period film rare 14 days 1 renewal
    period film common 28 days 1 renewal
    set moon film rare parts 1 2 3
    set flood film common
    borrower ann on news
    borrower bob on arts
    borrower cat on news
    closed 2026-12-24 to 2026-12-28 announced 2026-12-24
    closed 2027-01-01 to 2027-01-03 announced 2026-12-31
    """
  log = """
    2026-12-20 reserve moon by ann for news
    2026-12-20 reserve moon by bob for arts
    2026-12-20 reserve moon by cat for news
    2026-12-31 reserve flood by ann for news
    """
  stdout = """
    Queue on 2026-12-31
    SET    PLACE  BORROWER  PRODUCTION  STATUS
    flood  1      ann       news        kept until 2027-01-04
    moon   1      cat       news        kept until 2027-01-02

    """
  expect_run("queue catalog log --on 2026-12-31", catalog, log, CommandResult { stdout })
}
