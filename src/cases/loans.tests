// Checkouts, handovers, returns and the blocks that follow from them.
import server/scenarios { CommandResult }
import ./helpers { expect_run, sets_and_borrowers }

const catalog_of_14_days = """
  period film rare 14 days 1 renewal
  set moon film rare parts 3 1 2
  set flood film rare
  set jazz film rare
  borrower ann on news
  borrower bob on arts
  borrower cat on news arts
  borrower dev on news
  """

test "a set's bare name means the parts that are still out" with scenarios {
  catalog = """
    period film rare 28 days 1 renewal
    {sets_and_borrowers}
    """
  log = """
    2027-01-04 checkout moon to ann for news
    2027-01-05 return moon/1
    2027-01-05 return moon/1,2
    2027-01-06 handover moon from ann to bob
    2027-01-06 confirm moon/2 by bob for arts
    2027-01-06 cancel moon
    2027-01-07 return moon
    2027-01-08 return moon
    """
  stdout = """
    History up to 2027-01-08
    LINE  ENTRY                                      OUTCOME
    1     2027-01-04 checkout moon to ann for news   ok: 3 reels out, due 2027-02-01
    2     2027-01-05 return moon/1                   ok: 2 reels out, due 2027-02-01
    3     2027-01-05 return moon/1,2                 refused: part 1 is already back
    4     2027-01-06 handover moon from ann to bob   ok: 2 reels out, due 2027-02-01
    5     2027-01-06 confirm moon/2 by bob for arts  ok: 2 reels out, due 2027-02-01
    6     2027-01-06 cancel moon                     refused: no handover of part 2 is waiting
    7     2027-01-07 return moon                     ok: all back
    8     2027-01-08 return moon                     refused: the set isn't on loan

    """
  stderr = "reels: 3 entries were refused; the history says why\n"
  expect_run("history catalog log --on 2027-01-08", catalog, log, CommandResult { stdout, stderr })
}

test "each refusal about a handover gives its reason" with scenarios {
  log = """
    2027-01-04 checkout moon to ann for news
    2027-01-05 handover moon/2 from ann to ann
    2027-01-05 handover moon/2 from ann to bob
    2027-01-05 handover moon/2 from bob to cat
    2027-01-05 confirm moon/2 by cat for arts
    2027-01-06 cancel moon/2
    2027-01-06 confirm moon/2 by bob for arts
    """
  stdout = """
    History up to 2027-01-06
    LINE  ENTRY                                       OUTCOME
    1     2027-01-04 checkout moon to ann for news    ok: 3 reels out, due 2027-01-18
    2     2027-01-05 handover moon/2 from ann to ann  refused: nobody can hand a reel to themselves
    3     2027-01-05 handover moon/2 from ann to bob  ok: 3 reels out, due 2027-01-18
    4     2027-01-05 handover moon/2 from bob to cat  refused: ann answers for part 2
    5     2027-01-05 confirm moon/2 by cat for arts   refused: part 2 is waiting for bob to confirm
    6     2027-01-06 cancel moon/2                    ok: 3 reels out, due 2027-01-18
    7     2027-01-06 confirm moon/2 by bob for arts   refused: no handover of part 2 is waiting

    """
  stderr = "reels: 4 entries were refused; the history says why\n"
  expect_run("history catalog log --on 2027-01-06", catalog_of_14_days, log, CommandResult {
    stdout,
    stderr,
  })
}

test "loans are listed by due date and then by set, with parts in the catalog's order"
    with scenarios {
  log = """
    2027-01-04 checkout moon to ann for news
    2027-02-03 checkout jazz to bob for arts
    2027-02-03 checkout flood to cat for arts
    2027-02-17 settle moon/1
    """
  stdout = """
    Reels out on 2027-02-17
    REELS     HOLDER  PRODUCTION  DUE         STATUS
    moon/3,2  ann     news        2027-01-18  lost, 30 days late
    moon/1    ann     news        2027-01-18  lost, 30 days late; settled
    flood     cat     arts        2027-02-17  on time
    jazz      bob     arts        2027-02-17  on time

    """
  expect_run("loans catalog log --on 2027-02-17", catalog_of_14_days, log, CommandResult { stdout })
}

test "a return after the report's date is left out, so the set is still chased" with scenarios {
  log = """
    2027-01-04 checkout moon to ann for news
    2027-01-20 return moon
    """
  stdout = """
    Chase list on 2027-01-19
    REELS  HOLDER  PRODUCTION  DUE         STATUS
    moon   ann     news        2027-01-18  overdue, 1 day late, lost in 29 days

    """
  stderr = "reels: left out 1 entry after 2027-01-19\n"
  expect_run("chase catalog log --on 2027-01-19", catalog_of_14_days, log, CommandResult {
    stdout,
    stderr,
  })
}

test "a lost set blocks its production, whose other borrowers may still borrow for another"
    with scenarios {
  log = """
    2027-01-04 checkout moon to ann for news
    """
  stdout = """
    Borrowers on 2027-02-17
    BORROWER  MAY BORROW
    ann       no: moon is declared lost
    bob       yes, for arts
    cat       yes, for arts
    dev       no: all of their productions are blocked
    
    Productions on 2027-02-17
    PRODUCTION  MAY BORROW
    arts        yes
    news        no: moon is declared lost

    """
  expect_run("borrowers catalog log --on 2027-02-17", catalog_of_14_days, log, CommandResult {
    stdout,
  })
}

test "someone who takes a set by handover is blocked by their own recall" with scenarios {
  log = """
    2027-01-04 checkout moon to ann for news
    2027-01-05 recall moon by bob for arts
    2027-01-06 handover moon from ann to bob
    2027-01-06 confirm moon by bob for arts
    2027-01-06 withdraw moon by bob
    """
  stdout = """
    Borrowers on 2027-01-08
    BORROWER  MAY BORROW
    ann       yes, for news
    bob       no: moon is recalled and late
    cat       yes, for news, arts
    dev       yes, for news
    
    Productions on 2027-01-08
    PRODUCTION  MAY BORROW
    arts        yes
    news        yes

    """
  expect_run("borrowers catalog log --on 2027-01-08", catalog_of_14_days, log, CommandResult {
    stdout,
  })
}

test "settling a loss lifts its blocks, and leaves the set outstanding" with scenarios {
  log = """
    2027-01-04 checkout moon to ann for news
    2027-01-05 return moon/1,2
    2027-02-16 settle moon
    2027-02-17 checkout flood to dev for news
    2027-02-17 settle moon
    2027-02-17 checkout flood to ann for news
    2027-02-17 checkout moon to bob for arts
    2027-02-18 return moon/3
    """
  stdout = """
    History up to 2027-02-18
    LINE  ENTRY                                      OUTCOME
    1     2027-01-04 checkout moon to ann for news   ok: 3 reels out, due 2027-01-18
    2     2027-01-05 return moon/1,2                 ok: 1 reel out, due 2027-01-18
    3     2027-02-16 settle moon                     refused: the set hasn't been declared lost
    4     2027-02-17 checkout flood to dev for news  refused: production news is blocked (moon is declared lost)
    5     2027-02-17 settle moon                     ok: 1 reel out, due 2027-01-18
    6     2027-02-17 checkout flood to ann for news  ok: 1 reel out, due 2027-03-03
    7     2027-02-17 checkout moon to bob for arts   refused: the set is still outstanding
    8     2027-02-18 return moon/3                   ok: all back

    """
  stderr = "reels: 3 entries were refused; the history says why\n"
  expect_run("history catalog log --on 2027-02-18", catalog_of_14_days, log, CommandResult {
    stdout,
    stderr,
  })
}
