import ./catalog_file
import ./sample { day }

const example_catalog: [u8] = embed "../example/catalog.txt"
const example_log: [u8] = embed "../example/log.txt"

fn example_on(number: Int) -> replay.Replay {
  replay.run(
    catalog_file.parse(example_catalog.utf8_lossy()),
    log_file.parse(example_log.utf8_lossy()),
    day(number),
  )
}

test "the chase list" {
  expect chase(example_on(8).ledger) == """
    Chase list on 2027-01-08
    REELS            HOLDER  PRODUCTION  DUE         STATUS
    moon-landing/2   bob     arts        2027-01-06  RECALLED; overdue, 2 days late, lost in 28 days
    moon-landing/3   ann     news        2027-01-06  RECALLED; overdue, 2 days late, lost in 28 days; bob hasn't confirmed
    cup-final/sound  dev     sport       2026-11-30  lost, 39 days late
    great-flood      cat     news        2027-01-04  overdue, 4 days late, lost in 26 days

    """
  expect chase(example_on(-31).ledger) == "Chase list on 2026-11-30: none\n"
}

test "the list of loans includes those that are on time" {
  expect loans(example_on(-17).ledger) == """
    Reels out on 2026-12-14
    REELS            HOLDER  PRODUCTION  DUE         STATUS
    cup-final/sound  dev     sport       2026-11-30  final notice, 14 days late, lost in 16 days
    moon-landing     ann     news        2026-12-28  on time
    great-flood      cat     news        2027-01-04  on time

    """
}

test "each loan's renewal is explained" {
  expect renewals(example_on(8).ledger) == """
    Renewals if asked for on 2027-01-08
    SET           DUE         RENEWABLE
    cup-final     2026-11-30  no: it's 39 days late; dev is blocked (cup-final is declared lost); production sport is blocked (cup-final is declared lost)
    election      2027-02-04  yes, until 2027-03-04
    great-flood   2027-01-04  no: it's 4 days late
    jazz-hour     2027-01-15  no: bob is blocked (moon-landing is recalled and late)
    moon-landing  2027-01-06  no: it was recalled on 2027-01-04; it's 2 days late; it has had its 1 renewal; bob is blocked (moon-landing is recalled and late); ann is blocked (moon-landing is recalled and late)

    """
}

test "who may borrow more" {
  expect borrowers(example_on(8).ledger) == """
    Borrowers on 2027-01-08
    BORROWER  MAY BORROW
    ann       no: moon-landing is recalled and late
    bob       no: moon-landing is recalled and late
    cat       yes, for news
    dev       no: cup-final is declared lost
    eve       yes, for arts

    Productions on 2027-01-08
    PRODUCTION  MAY BORROW
    arts        yes
    news        yes
    sport       no: cup-final is declared lost

    """

  var ledger = sample.moon_with_ann()
  ledger.advance_to(day(40))
  expect borrowers(ledger).contains("cat       no: all of their productions are blocked\n")
}

test "the history says what became of each entry" {
  example = example_on(8)
  rows = history(example.ledger, example.history).lines().map(row => row.words().list().join(" "))
  expect rows[9..12] == [
    "8 2026-12-28 renew moon-landing ok: 3 reels out, due 2027-01-11",
    "9 2027-01-04 recall moon-landing ok: 3 reels out, due 2027-01-06",
    "10 2027-01-05 renew moon-landing refused: it was recalled on 2027-01-04; it has had its 1 renewal",
  ]
}
