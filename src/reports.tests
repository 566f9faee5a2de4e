import ./catalog_file
import ./sample { day }

const example_catalog: [u8] = embed "../example/catalog.txt"
const example_log: [u8] = embed "../example/log.txt"

fn example_on(number: Int) -> replay.Replay {
  replay.run(
    catalog_file.parse(example_catalog.utf8_lossy()),
    log_file.parse(example_log.utf8_lossy()),
    day(number),
  )
}

test "the chase list" {
  expect chase(example_on(8).ledger) == """
    Chase list on 2027-01-08
    REELS            HOLDER  PRODUCTION  DUE         STATUS
    moon-landing/2   bob     arts        2027-01-06  RECALLED; overdue, 2 days late, lost in 28 days
    moon-landing/3   ann     news        2027-01-06  RECALLED; overdue, 2 days late, lost in 28 days; bob hasn't confirmed
    cup-final/sound  dev     sport       2026-11-30  lost, 39 days late
    great-flood      cat     news        2027-01-04  overdue, 4 days late, lost in 26 days; wanted by eve

    """
  expect chase(example_on(-31).ledger) == "Chase list on 2026-11-30: none\n"
}

test "the list of loans includes those that are on time" {
  expect loans(example_on(-17).ledger) == """
    Reels out on 2026-12-14
    REELS            HOLDER  PRODUCTION  DUE         STATUS
    cup-final/sound  dev     sport       2026-11-30  final notice, 14 days late, lost in 16 days
    moon-landing     ann     news        2026-12-28  on time
    great-flood      cat     news        2027-01-04  on time

    """
}

test "each loan's renewal is explained" {
  expect renewals(example_on(8).ledger) == """
    Renewals if asked for on 2027-01-08
    SET           DUE         RENEWABLE
    cup-final     2026-11-30  no: it's 39 days late; dev is blocked (cup-final is declared lost); production sport is blocked (cup-final is declared lost)
    election      2027-02-04  yes, until 2027-03-04
    great-flood   2027-01-04  no: it's 4 days late; eve is waiting for it
    jazz-hour     2027-01-15  no: bob is blocked (moon-landing is recalled and late)
    moon-landing  2027-01-06  no: it was recalled on 2027-01-04; it's 2 days late; it has had its 1 renewal; bob is blocked (moon-landing is recalled and late); ann is blocked (moon-landing is recalled and late)

    """
}

test "who may borrow more" {
  expect borrowers(example_on(8).ledger) == """
    Borrowers on 2027-01-08
    BORROWER  MAY BORROW
    ann       no: moon-landing is recalled and late
    bob       no: moon-landing is recalled and late
    cat       yes, for news
    dev       no: cup-final is declared lost
    eve       yes, for arts

    Productions on 2027-01-08
    PRODUCTION  MAY BORROW
    arts        yes
    news        yes
    sport       no: cup-final is declared lost

    """

  var ledger = sample.moon_with_ann()
  ledger.advance_to(day(40))
  expect borrowers(ledger).contains("cat       no: all of their productions are blocked\n")
}

test "who is waiting" {
  expect queue(example_on(5).ledger) == "Queue on 2027-01-05: none\n"
  expect queue(example_on(8).ledger) == """
    Queue on 2027-01-08
    SET          PLACE  BORROWER  PRODUCTION  STATUS
    great-flood  1      eve       arts        waiting, due 2027-01-04

    """
}

test "the history says what became of each entry" {
  example = example_on(8)
  rows = history(example.ledger, example.history).lines().map(row => row.words().list().join(" "))
  expect rows[9..12] == [
    "8 2026-12-28 renew moon-landing ok: 3 reels out, due 2027-01-11",
    "9 2027-01-04 recall moon-landing ok: 3 reels out, due 2027-01-06",
    "10 2027-01-05 renew moon-landing refused: it was recalled on 2027-01-04; it has had its 1 renewal",
  ]
}

// None of its policy is the default.
const strict_catalog = """
  period film rare 7 days 0 renewals
  period tape common 3000000 days 1 renewal
  set moon film rare parts 1 2
  set jazz film rare
  set epic tape common
  borrower ann on news
  borrower bob on arts
  borrower cat on news
  policy recall-notice 5
  policy final-notice 3
  policy lost 8
  policy late-sets 1
  """

test "the history gives each refusal's reason, by the catalog's own policy" {
  steps = [
    ("2027-01-01 recall moon", "refused: the set isn't on loan"),
    ("2027-01-01 checkout epic to bob for arts", "refused: it would be due after the year 9999"),
    ("2027-01-01 checkout moon to ann for news", "ok: 2 reels out, due 2027-01-08"),
    ("2027-01-01 checkout moon to bob for arts", "refused: the set is still outstanding"),
    ("2027-01-01 renew moon", "refused: its format and rarity allow no renewals"),
    ("2027-01-02 recall moon", "ok: 2 reels out, due 2027-01-07"),
    ("2027-01-02 return moon/1", "ok: 1 reel out, due 2027-01-07"),
    ("2027-01-02 return moon/1,2", "refused: part 1 is already back"),
    ("2027-01-03 handover moon/2 from ann to ann", "refused: nobody can hand a reel to themselves"),
    ("2027-01-03 handover moon/2 from cat to bob", "refused: ann answers for part 2"),
    ("2027-01-03 cancel moon/2", "refused: no handover of part 2 is waiting"),
    ("2027-01-03 handover moon/2 from ann to bob", "ok: 1 reel out, due 2027-01-07"),
    ("2027-01-03 confirm moon/2 by cat for news", "refused: part 2 is waiting for bob to confirm"),
    (
      "2027-01-08 checkout jazz to cat for news",
      "refused: production news is blocked (1 set is late)",
    ),
    (
      "2027-01-10 checkout jazz to ann for news",
      "refused: ann is blocked (moon is at final notice); production news is blocked (1 set is late)",
    ),
    ("2027-01-14 settle moon/2", "refused: the set hasn't been declared lost"),
    (
      "2027-01-15 confirm moon/2 by bob for arts",
      "refused: a reel that's been declared lost can only go back to the archive",
    ),
    ("2027-01-15 settle moon/2", "ok: 1 reel out, due 2027-01-07"),
    ("2027-01-15 checkout jazz to ann for news", "ok: 1 reel out, due 2027-01-22"),
  ]

  catalog = catalog_file.parse(strict_catalog)
  entries = log_file.parse(steps.map(step => step.0).join("\n"))
  expect replay.run(catalog, entries, day(15)).history.map(step => describe(step.outcome))
    == steps.map(step => copy step.1)
  expect chase(replay.run(catalog, entries, day(14)).ledger)
    .contains("RECALLED; final notice, 7 days late, lost in 1 day; bob hasn't confirmed\n")
}
