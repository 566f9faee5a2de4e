// Checkouts, handovers, returns and the blocks that follow from them.
import server/scenarios { CommandResult }
import ./helpers { expect_run, sets_and_borrowers }

test "a set's bare name means the parts that are still out" with scenarios {
  catalog = """
    period film rare 28 days 1 renewal
    {sets_and_borrowers}
    """
  log = """
    2027-01-04 checkout moon to ann for news
    2027-01-05 return moon/1
    2027-01-05 return moon/1,2
    2027-01-06 handover moon from ann to bob
    2027-01-06 confirm moon/2 by bob for arts
    2027-01-06 cancel moon
    2027-01-07 return moon
    2027-01-08 return moon
    """
  stdout = """
    History up to 2027-01-08
    LINE  ENTRY                                      OUTCOME
    1     2027-01-04 checkout moon to ann for news   ok: 3 reels out, due 2027-02-01
    2     2027-01-05 return moon/1                   ok: 2 reels out, due 2027-02-01
    3     2027-01-05 return moon/1,2                 refused: part 1 is already back
    4     2027-01-06 handover moon from ann to bob   ok: 2 reels out, due 2027-02-01
    5     2027-01-06 confirm moon/2 by bob for arts  ok: 2 reels out, due 2027-02-01
    6     2027-01-06 cancel moon                     refused: no handover of part 2 is waiting
    7     2027-01-07 return moon                     ok: all back
    8     2027-01-08 return moon                     refused: the set isn't on loan

    """
  stderr = "reels: 3 entries were refused; the history says why\n"
  expect_run("history catalog log --on 2027-01-08", catalog, log, CommandResult { stdout, stderr })
}
