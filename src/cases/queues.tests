// Reservations, urgent or not, and turns to collect a set.
import server/scenarios { CommandResult }
import ./helpers { expect_run, sets_and_borrowers }

test "a renewal is refused while anyone waits" with scenarios {
  catalog = """
    period film rare 14 days 1 renewal
    {sets_and_borrowers}
    borrower cat on news arts
    borrower dev on sport
    """
  log = """
    2027-01-04 checkout moon to ann for news
    2027-01-04 checkout flood to dev for sport
    2027-01-05 renew moon
    2027-01-06 reserve moon by bob for arts
    2027-01-06 reserve moon by cat for news
    2027-01-06 reserve flood by cat for news
    2027-01-07 withdraw flood by cat
    """
  stdout = """
    Renewals if asked for on 2027-01-08
    SET    DUE         RENEWABLE
    flood  2027-01-18  yes, until 2027-02-01
    moon   2027-02-01  no: it has had its 1 renewal; bob is waiting for it

    """
  expect_run("renewals catalog log --on 2027-01-08", catalog, log, CommandResult { stdout })
}

test "a set that's recalled for someone is kept for them once it's back" with scenarios {
  catalog = """
    period film rare 14 days 1 renewal
    {sets_and_borrowers}
    borrower cat on news arts
    borrower dev on sport
    """
  log = """
    2027-01-04 checkout moon to ann for news
    2027-01-05 reserve moon by cat for news
    2027-01-05 renew moon
    2027-01-06 recall moon by bob for arts
    2027-01-07 return moon/1,2
    2027-01-08 return moon
    2027-01-08 checkout moon to ann for news
    2027-01-11 checkout moon to bob for arts
    """
  stdout = """
    History up to 2027-01-11
    LINE  ENTRY                                     OUTCOME
    1     2027-01-04 checkout moon to ann for news  ok: 3 reels out, due 2027-01-18
    2     2027-01-05 reserve moon by cat for news   ok: 3 reels out, due 2027-01-18; 1 waiting
    3     2027-01-05 renew moon                     refused: cat is waiting for it
    4     2027-01-06 recall moon by bob for arts    ok: 3 reels out, due 2027-01-08; 2 waiting
    5     2027-01-07 return moon/1,2                ok: 1 reel out, due 2027-01-08; 2 waiting
    6     2027-01-08 return moon                    ok: all back; kept for bob until 2027-01-11
    7     2027-01-08 checkout moon to ann for news  refused: it's kept for bob until 2027-01-11
    8     2027-01-11 checkout moon to bob for arts  ok: 3 reels out, due 2027-01-25; 1 waiting

    """
  stderr = "reels: 2 entries were refused; the history says why\n"
  expect_run("history catalog log --on 2027-01-11", catalog, log, CommandResult { stdout, stderr })
}

test "each refusal about a queue gives its reason" with scenarios {
  catalog = """
    period film rare 14 days 1 renewal
    {sets_and_borrowers}
    borrower cat on news arts
    borrower dev on sport
    """
  log = """
    2027-01-04 checkout flood to dev for sport
    2027-01-04 checkout moon to ann for news
    2027-01-04 recall flood
    2027-01-05 reserve moon by ann for news
    2027-01-05 reserve moon by dev for sport
    2027-01-05 reserve moon by dev for sport
    2027-01-05 withdraw moon by bob
    2027-01-07 recall moon by dev for sport
    2027-01-07 return moon/1
    2027-01-08 return moon
    2027-01-09 checkout moon to dev for sport
    2027-01-11 checkout moon to bob for arts
    2027-01-12 checkout moon to bob for arts
    """
  stdout = """
    History up to 2027-01-12
    LINE  ENTRY                                       OUTCOME
    1     2027-01-04 checkout flood to dev for sport  ok: 1 reel out, due 2027-01-18
    2     2027-01-04 checkout moon to ann for news    ok: 3 reels out, due 2027-01-18
    3     2027-01-04 recall flood                     ok: 1 reel out, due 2027-01-06
    4     2027-01-05 reserve moon by ann for news     refused: ann already has it
    5     2027-01-05 reserve moon by dev for sport    ok: 3 reels out, due 2027-01-18; 1 waiting
    6     2027-01-05 reserve moon by dev for sport    refused: dev is already waiting
    7     2027-01-05 withdraw moon by bob             refused: bob isn't waiting
    8     2027-01-07 recall moon by dev for sport     refused: dev is blocked (flood is recalled and late)
    9     2027-01-07 return moon/1                    ok: 2 reels out, due 2027-01-18; 1 waiting
    10    2027-01-08 return moon                      ok: all back; kept for dev until 2027-01-11
    11    2027-01-09 checkout moon to dev for sport   refused: dev is blocked (flood is recalled and late)
    12    2027-01-11 checkout moon to bob for arts    refused: it's kept for dev until 2027-01-11
    13    2027-01-12 checkout moon to bob for arts    ok: 3 reels out, due 2027-01-26

    """
  stderr = "reels: 6 entries were refused; the history says why\n"
  expect_run("history catalog log --on 2027-01-12", catalog, log, CommandResult { stdout, stderr })
}

test "a set on the shelf can be reserved, and an urgent reservation recalls its next loan"
    with scenarios {
  catalog = """
    period film rare 14 days 1 renewal
    {sets_and_borrowers}
    borrower cat on news arts
    borrower dev on sport
    """
  log = """
    2027-01-04 reserve moon by ann for news
    2027-01-05 recall moon
    2027-01-06 recall moon by cat for news
    2027-01-07 recall moon by bob for arts
    2027-01-07 checkout moon to cat for arts
    2027-01-08 withdraw moon by bob
    2027-01-08 renew moon
    2027-01-09 return moon
    2027-01-10 withdraw moon by ann
    """
  stdout = """
    History up to 2027-01-10
    LINE  ENTRY                                     OUTCOME
    1     2027-01-04 reserve moon by ann for news   ok: all back; kept for ann until 2027-01-07
    2     2027-01-05 recall moon                    refused: the set isn't on loan
    3     2027-01-06 recall moon by cat for news    ok: all back; kept for cat until 2027-01-09
    4     2027-01-07 recall moon by bob for arts    ok: all back; kept for cat until 2027-01-09
    5     2027-01-07 checkout moon to cat for arts  ok: 3 reels out, due 2027-01-09; 2 waiting
    6     2027-01-08 withdraw moon by bob           ok: 3 reels out, due 2027-01-09; 1 waiting
    7     2027-01-08 renew moon                     refused: it was recalled on 2027-01-07; ann is waiting for it
    8     2027-01-09 return moon                    ok: all back; kept for ann until 2027-01-12
    9     2027-01-10 withdraw moon by ann           ok: all back

    """
  stderr = "reels: 2 entries were refused; the history says why\n"
  expect_run("history catalog log --on 2027-01-10", catalog, log, CommandResult { stdout, stderr })
}

test "several turns can lapse between entries" with scenarios {
  catalog = """
    period film rare 14 days 1 renewal
    {sets_and_borrowers}
    borrower cat on news arts
    borrower dev on sport
    policy pickup 1 from 2027-01-10
    """
  log = """
    2027-01-04 checkout moon to ann for news
    2027-01-04 checkout flood to cat for arts
    2027-01-05 reserve moon by bob for arts
    2027-01-05 reserve moon by cat for news
    2027-01-06 reserve moon by dev for sport
    2027-01-06 reserve flood by bob for arts
    2027-01-08 return moon
    2027-01-09 reserve moon by ann for news
    """
  stdout = """
    Queue on 2027-01-14
    SET    PLACE  BORROWER  PRODUCTION  STATUS
    flood  1      bob       arts        waiting, due 2027-01-18
    moon   1      dev       sport       kept until 2027-01-15
    moon   2      ann       news        waiting

    """
  expect_run("queue catalog log --on 2027-01-14", catalog, log, CommandResult { stdout })
}

test "the queue says who is urgent and who is blocked" with scenarios {
  catalog = """
    period film rare 14 days 1 renewal
    {sets_and_borrowers}
    borrower cat on news arts
    borrower dev on sport
    """
  log = """
    2026-11-20 checkout flood to dev for sport
    2026-11-21 reserve flood by ann for news
    2026-12-01 checkout moon to ann for news
    2026-12-02 reserve moon by dev for sport
    2026-12-03 reserve moon by bob for arts
    2026-12-03 reserve moon by cat for news
    2027-01-06 recall moon by cat for arts
    """
  stdout = """
    Queue on 2027-01-08
    SET    PLACE  BORROWER  PRODUCTION  STATUS
    flood  1      ann       news        waiting, declared lost; blocked
    moon   1      cat       arts        URGENT; waiting, due 2026-12-15
    moon   2      dev       sport       waiting, due 2026-12-15; blocked
    moon   3      bob       arts        waiting, due 2026-12-15

    """
  expect_run("queue catalog log --on 2027-01-08", catalog, log, CommandResult { stdout })
}

test "the chase list names the first who wants a set" with scenarios {
  catalog = """
    period film rare 14 days 1 renewal
    {sets_and_borrowers}
    borrower cat on news arts
    borrower dev on sport
    """
  log = """
    2027-01-04 checkout moon to ann for news
    2027-01-04 checkout flood to dev for sport
    2027-01-05 reserve flood by bob for arts
    2027-01-05 reserve moon by bob for arts
    2027-01-05 handover moon/2,3 from ann to bob
    2027-01-05 confirm moon/2 by bob for arts
    2027-01-06 recall moon by cat for news
    """
  stdout = """
    Chase list on 2027-01-09
    REELS   HOLDER  PRODUCTION  DUE         STATUS
    moon/1  ann     news        2027-01-08  RECALLED; overdue, 1 day late, lost in 29 days; wanted by cat
    moon/2  bob     arts        2027-01-08  RECALLED; overdue, 1 day late, lost in 29 days; wanted by cat
    moon/3  ann     news        2027-01-08  RECALLED; overdue, 1 day late, lost in 29 days; bob hasn't confirmed; wanted by cat

    """
  expect_run("chase catalog log --on 2027-01-09", catalog, log, CommandResult { stdout })
}
