import ./sample { ann, bob, cat, day, moon_with_ann, new_ledger }

test "a checkout lends every part, for the set's period" {
  ledger = moon_with_ann()
  expect ledger.loans["moon"].due == day(10)
  expect ledger.holder_of("moon", each("1", "2", "3")) == ann
  expect ledger.holder_of("derby", "1") is none
}

test "a set stays outstanding until all of its parts are back" {
  var ledger = moon_with_ann()
  ledger.apply("moon", :bring_back(:only(["3", "1"])))
  expect ledger.loans["moon"].out.keys() == ["2"]
  expect ledger.apply("moon", :check_out(bob)) fails Refusal.still_outstanding

  ledger.apply("moon", :bring_back(:only(["2"])))
  expect ledger.loans.is_empty()
  ledger.apply("moon", :check_out(bob))
}

test "a return that names a part that's back is refused whole" {
  var ledger = moon_with_ann()
  ledger.apply("moon", :bring_back(:only(["2"])))
  expect ledger.apply("moon", :bring_back(:all)) fails Refusal.already_back("2")
  expect ledger.loans["moon"].out.keys() == ["1", "3"]
  expect ledger.apply("derby", :bring_back(:all)) fails Refusal.not_on_loan
}

test "every name has to be in the catalog" {
  var ledger = new_ledger()
  expect ledger.apply("mars", :check_out(ann)) fails Unknown.set("mars")
  expect ledger.apply("moon", :bring_back(:only(["4"]))) fails Unknown.part("moon", "4")
  expect ledger.apply("moon", :check_out(Holder { ..ann, borrower: "Ann" })) fails Unknown.borrower(
    "Ann"
  )
  expect ledger.apply("moon", :check_out(Holder {
    ..bob,
    production: "news",
  })) fails Unknown.production("bob", "news")
}

test "time doesn't run backward, or past the end of the calendar" {
  var ledger = new_ledger()
  expect ledger.advance_to(day(-1)) fails OutOfOrder { .. }
  ledger.advance_to(Date { year: 9999, month: 12, day: 22 })
  expect ledger.apply("moon", :check_out(ann)) fails Refusal.past_calendar
}

test "the holder changes only when the recipient confirms" {
  var ledger = moon_with_ann()
  ledger.advance_to(day(4))
  ledger.apply("moon", :hand_over(:only(["1", "2"]), "ann", "bob"))
  expect ledger.holder_of("moon", "2") == ann
  expect ledger.apply("moon", :confirm(:only(["2"]), cat)) fails Refusal.offered_to("2", "bob")
  expect ledger.apply("moon", :confirm(:all, bob)) fails Refusal.not_offered("3")

  ledger.apply("moon", :confirm(:only(["2"]), bob))
  expect ledger.holder_of("moon", "2") == bob
  expect ledger.holder_of("moon", each("1", "3")) == ann
  expect ledger.loans["moon"].due == day(10)
}

test "only the holder can hand a reel over, and to one other person at a time" {
  var ledger = moon_with_ann()
  expect ledger.apply("moon", :hand_over(:all, "ann", "ann")) fails Refusal.handover_to_self
  expect ledger.apply("moon", :hand_over(:all, "ann", "zed")) fails Unknown.borrower("zed")
  ledger.apply("moon", :hand_over(:all, "ann", "bob"))
  expect ledger.apply("moon", :hand_over(:all, "bob", "cat")) fails Refusal.held_by("1", "ann")
  expect ledger.apply("moon", :hand_over(:all, "ann", "cat")) fails Refusal.offered_to("1", "bob")
}

test "a canceled handover can't be confirmed" {
  var ledger = moon_with_ann()
  expect ledger.apply("moon", :cancel_handover(:all)) fails Refusal.not_offered("1")
  ledger.apply("moon", :hand_over(:all, "ann", "bob"))
  ledger.apply("moon", :cancel_handover(:all))
  expect ledger.apply("moon", :confirm(:all, bob)) fails Refusal.not_offered("1")
}

test "a handover doesn't outlast its loan" {
  var ledger = moon_with_ann()
  ledger.apply("moon", :hand_over(:all, "ann", "bob"))
  ledger.apply("moon", :bring_back(:all))
  ledger.apply("moon", :check_out(cat))
  expect ledger.apply("moon", :confirm(:all, bob)) fails Refusal.not_offered("1")
}
