import ./sample { ann, bob, day, moon_with_ann, new_ledger }

test "a checkout lends every part, for the set's period" {
  ledger = moon_with_ann()
  expect ledger.loans["moon"].due == day(10)
  expect ledger.holder_of("moon", each("1", "2", "3")) == ann
  expect ledger.holder_of("derby", "1") is none
}

test "a set stays outstanding until all of its parts are back" {
  var ledger = moon_with_ann()
  ledger.apply("moon", :bring_back(:only(["3", "1"])))
  expect ledger.loans["moon"].out.keys() == ["2"]
  expect ledger.apply("moon", :check_out(bob)) fails Refusal.still_outstanding

  ledger.apply("moon", :bring_back(:only(["2"])))
  expect ledger.loans.is_empty()
  ledger.apply("moon", :check_out(bob))
}

test "a return that names a part that's back is refused whole" {
  var ledger = moon_with_ann()
  ledger.apply("moon", :bring_back(:only(["2"])))
  expect ledger.apply("moon", :bring_back(:all)) fails Refusal.already_back("2")
  expect ledger.loans["moon"].out.keys() == ["1", "3"]
  expect ledger.apply("derby", :bring_back(:all)) fails Refusal.not_on_loan
}

test "every name has to be in the catalog" {
  var ledger = new_ledger()
  expect ledger.apply("mars", :check_out(ann)) fails Unknown.set("mars")
  expect ledger.apply("moon", :bring_back(:only(["4"]))) fails Unknown.part("moon", "4")
  expect ledger.apply("moon", :check_out(Holder { ..ann, borrower: "Ann" })) fails Unknown.borrower(
    "Ann"
  )
  expect ledger.apply("moon", :check_out(Holder {
    ..bob,
    production: "news",
  })) fails Unknown.production("bob", "news")
}

test "time doesn't run backward, or past the end of the calendar" {
  var ledger = new_ledger()
  expect ledger.advance_to(day(-1)) fails OutOfOrder { .. }
  ledger.advance_to(Date { year: 9999, month: 12, day: 22 })
  expect ledger.apply("moon", :check_out(ann)) fails Refusal.past_calendar
}
