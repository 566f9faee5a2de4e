import ./sample { ann, day, new_ledger }

fn replay_of(log: Str, until: Int) -> Replay {
  run(new_ledger().catalog, log_file.parse(log), day(until))
}

const moon_log = """
  2027-01-04 checkout moon to ann for news
  2027-01-04 checkout moon to bob for arts
  2027-01-06 return moon/1
  2027-01-07 return moon/2,3
  """

test "a refused entry is recorded, and the replay goes on" {
  expect replay_of(moon_log, 7).history.map(step => step.outcome) == [
    :outstanding(day(14), 3, 0),
    :refused(:still_outstanding),
    :outstanding(day(14), 2, 0),
    :all_back,
  ]
}

test "entries after the date are counted, and not replayed" {
  replay = replay_of(moon_log, 5)
  expect replay.later_entries == 2
  expect replay.ledger.today == day(5)
  expect replay.ledger.holder_of("moon", "1") == ann
  expect replay_of(each(moon_log, ""), 3).ledger.loans.is_empty()
}

test "a mistyped year or name stops the replay" {
  expect replay_of("2072-01-04 recall moon\n2027-01-05 recall moon", 9) fails BadLine {
    number: 2,
    ..,
  }

  expect replay_of("2027-01-04 return mon", 9) fails BadLine {
    number: 1,
    problem: "the catalog has no set called mon",
  }
}
