test "a caller can go from the two files' text to each list and report" {
  archive = parse_catalog("""
    period film rare 14 days 1 renewal
    set moon film rare
    set jazz film rare
    borrower ann on news
    """)
  entries = parse_log("""
    2027-01-01 checkout moon to ann for news
    2027-01-10 checkout jazz to ann for news
    """)

  replayed = replay_log(archive, entries, Date { year: 2027, month: 1, day: 20 })
  state = replayed.ledger
  expect on_loan(state).map(holding => holding.set) == ["moon", "jazz"]
  expect to_chase(state).map(holding => holding.set) == ["moon"]
  expect chase_report(state).starts_with("Chase list on 2027-01-20\n")
  expect loans_report(state).starts_with("Reels out on 2027-01-20\n")
  expect renewals_report(state).starts_with("Renewals if asked for on 2027-01-20\n")
  expect borrowers_report(state).starts_with("Borrowers on 2027-01-20\n")
  expect queue_report(state) == "Queue on 2027-01-20: none\n"
  expect history_report(replayed).starts_with("History up to 2027-01-20\n")
}
