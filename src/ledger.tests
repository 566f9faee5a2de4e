import ./sample { ann, bob, cat, day, moon_with_ann, new_ledger }

test "a checkout lends every part, for the set's period" {
  ledger = moon_with_ann()
  expect ledger.loans["moon"].due == day(10)
  expect ledger.holder_of("moon", each("1", "2", "3")) == ann
  expect ledger.holder_of("derby", "1") is none
}

test "a set stays outstanding until all of its parts are back" {
  var ledger = moon_with_ann()
  ledger.apply("moon", :bring_back(:only(["3", "1"])))
  expect ledger.loans["moon"].out.keys() == ["2"]
  expect ledger.apply("moon", :check_out(bob)) fails Refusal.still_outstanding

  ledger.apply("moon", :bring_back(:only(["2"])))
  expect ledger.loans.is_empty()
  ledger.apply("moon", :check_out(bob))
}

test "a return that names a part that's back is refused whole" {
  var ledger = moon_with_ann()
  ledger.apply("moon", :bring_back(:only(["2"])))
  expect ledger.apply("moon", :bring_back(:only(["1", "2"]))) fails Refusal.already_back("2")
  expect ledger.loans["moon"].out.keys() == ["1", "3"]
  expect ledger.apply("derby", :bring_back(:all)) fails Refusal.not_on_loan
}

test "every name has to be in the catalog" {
  var ledger = new_ledger()
  expect ledger.apply("mars", :check_out(ann)) fails Unknown.set("mars")
  expect ledger.apply("moon", :bring_back(:only(["4"]))) fails Unknown.part("moon", "4")
  expect ledger.apply("moon", :check_out(Holder { ..ann, borrower: "Ann" })) fails Unknown.borrower(
    "Ann"
  )
  expect ledger.apply("moon", :check_out(Holder {
    ..bob,
    production: "news",
  })) fails Unknown.production("bob", "news")
}

test "time doesn't run backward, or past the end of the calendar" {
  var ledger = new_ledger()
  expect ledger.advance_to(day(-1)) fails OutOfOrder { .. }
  ledger.advance_to(Date { year: 9999, month: 12, day: 22 })
  expect ledger.apply("moon", :check_out(ann)) fails Refusal.past_calendar
}

test "the holder changes only when the recipient confirms" {
  var ledger = moon_with_ann()
  ledger.advance_to(day(4))
  ledger.apply("moon", :hand_over(:only(["1", "2"]), "ann", "bob"))
  expect ledger.holder_of("moon", "2") == ann
  expect ledger.apply("moon", :confirm(:only(["2"]), cat)) fails Refusal.offered_to("2", "bob")
  expect ledger.apply("moon", :confirm(:all, bob)) fails Refusal.not_offered("3")

  ledger.apply("moon", :confirm(:only(["2"]), bob))
  expect ledger.holder_of("moon", "2") == bob
  expect ledger.holder_of("moon", each("1", "3")) == ann
  expect ledger.loans["moon"].due == day(10)
}

test "only the holder can hand a reel over, and to one other person at a time" {
  var ledger = moon_with_ann()
  expect ledger.apply("moon", :hand_over(:all, "ann", "ann")) fails Refusal.handover_to_self
  expect ledger.apply("moon", :hand_over(:all, "ann", "zed")) fails Unknown.borrower("zed")
  ledger.apply("moon", :hand_over(:all, "ann", "bob"))
  expect ledger.apply("moon", :hand_over(:all, "bob", "cat")) fails Refusal.held_by("1", "ann")
  expect ledger.apply("moon", :hand_over(:all, "ann", "cat")) fails Refusal.offered_to("1", "bob")
}

test "a canceled handover can't be confirmed" {
  var ledger = moon_with_ann()
  expect ledger.apply("moon", :cancel_handover(:all)) fails Refusal.not_offered("1")
  ledger.apply("moon", :hand_over(:all, "ann", "bob"))
  ledger.apply("moon", :cancel_handover(:all))
  expect ledger.apply("moon", :confirm(:all, bob)) fails Refusal.not_offered("1")
}

test "a handover doesn't outlast its loan" {
  var ledger = moon_with_ann()
  ledger.apply("moon", :hand_over(:all, "ann", "bob"))
  ledger.apply("moon", :bring_back(:all))
  ledger.apply("moon", :check_out(cat))
  expect ledger.apply("moon", :confirm(:all, bob)) fails Refusal.not_offered("1")
}

test "a recall leaves two days, unless the set is due sooner" {
  (recalled, due) = each((0, 2), (7, 9), (8, 10), (9, 10), (10, 10), (50, 10))
  var ledger = moon_with_ann()
  ledger.advance_to(day(recalled))
  ledger.apply("moon", :recall)
  expect ledger.loans["moon"].due == day(due)

  ledger.advance_to(each(day(recalled + 1), Date { year: 9999, month: 12, day: 31 }))
  ledger.apply("moon", :recall)
  expect ledger.loans["moon"].due == day(due)
  expect ledger.loans["moon"].recalled_on == day(recalled)
}

test "a recall prevents renewal, whoever has the set, until its next loan" {
  var ledger = moon_with_ann()
  ledger.apply("moon", :recall)
  ledger.apply("moon", :hand_over(:all, "ann", "bob"))
  ledger.apply("moon", :confirm(:all, bob))
  expect ledger.apply("moon", :renew) fails Refusal.not_renewable([:recalled(_)])

  ledger.apply("moon", :bring_back(:all))
  expect ledger.renewal("moon") is none
  ledger.apply("moon", :check_out(cat))
  expect ledger.renewal("moon") == :granted(day(20))
}

test "a renewal adds a period to the due date, and can be had on that date" {
  var ledger = moon_with_ann()
  ledger.advance_to(day(each(0, 10)))
  ledger.apply("moon", :renew)
  expect ledger.loans["moon"].due == day(20)
}

test "a refused renewal gives every reason" {
  var ledger = moon_with_ann()
  ledger.apply("moon", :renew)
  ledger.apply("moon", :renew)
  ledger.advance_to(day(31))
  ledger.apply("moon", :recall)
  block = Block { party: :borrower("ann"), cause: :ignored_recall("moon") }
  expect ledger.renewal("moon")
    == :refused([:recalled(day(31)), :overdue(1), :no_renewals_left(2), :blocked(block)])
}

test "a renewal can't run past the end of the calendar" {
  var ledger = new_ledger()
  ledger.advance_to(Date { year: 9999, month: 12, day: 21 })
  ledger.apply("moon", :check_out(ann))
  expect ledger.renewal("moon") == :refused([:past_calendar])
}

test "a lost reel can be brought back, but not passed on" {
  var ledger = moon_with_ann()
  ledger.advance_to(day(39))
  ledger.apply("moon", :hand_over(:only(["1"]), "ann", "bob"))
  ledger.advance_to(day(40))
  expect ledger.apply("moon", :confirm(:only(["1"]), bob)) fails Refusal.declared_lost
  expect ledger.apply("moon", :hand_over(:only(["2"]), "ann", "bob")) fails Refusal.declared_lost
  ledger.apply("moon", :bring_back(:all))
  expect ledger.loans.is_empty()
}

test "only a loss can be settled, and its set stays outstanding" {
  var ledger = moon_with_ann()
  ledger.advance_to(day(39))
  expect ledger.apply("moon", :settle(:all)) fails Refusal.not_lost
  ledger.advance_to(day(40))
  ledger.apply("moon", :settle(:all))
  expect ledger.holder_of("moon", "1") == ann
  expect ledger.apply("moon", :check_out(bob)) fails Refusal.still_outstanding
}

test "a bare name covers a part that's settled, but not one that's back" {
  var ledger = moon_with_ann()
  ledger.advance_to(day(40))
  ledger.apply("moon", :bring_back(:only(["1"])))
  ledger.apply("moon", :settle(:only(["2"])))
  ledger.apply("moon", :settle(:all))
  expect ledger.loans["moon"].out.map((_, custody) => custody.is_settled) == [true, true]
  ledger.apply("moon", :bring_back(:all))
  expect ledger.loans.is_empty()
}

const end_of_calendar = Date { year: 9999, month: 12, day: 31 }

// It's day 0 in the sample archive, which has one closure.
fn ledger_closed(first: Date, last: Date, announced: Date) -> Ledger {
  var catalog = new_ledger().catalog
  catalog.add_closure(first, last, announced)
  Ledger(catalog, day(0))
}

test "a recall never makes a due date later, even one that has since been closed" {
  // The set is due on day 10. Only the first of these leaves an open day before that.
  (recalled, due) = each((5, 7), (6, 10), (8, 10), (10, 10), (11, 10))
  var ledger = ledger_closed(day(8), day(12), announced: day(1))
  ledger.apply("moon", :check_out(ann))
  ledger.advance_to(day(recalled))
  ledger.apply("moon", each(Action.recall, Action.recall_for(bob)))
  expect ledger.loans["moon"].due == day(due)
  expect ledger.loans["moon"].recalled_on == day(recalled)
}

test "a second recall doesn't move a due date out of a closure that was announced since" {
  var ledger = ledger_closed(day(2), day(4), announced: day(1))
  ledger.apply("moon", :check_out(ann))
  ledger.apply("moon", :recall)
  ledger.advance_to(day(1))
  ledger.apply("moon", :recall)
  expect ledger.loans["moon"].due == day(2)
}

test "with no open day left, nothing is lent or renewed, and a recall keeps the due date" {
  var ledger = ledger_closed(day(3), end_of_calendar, announced: day(1))
  ledger.apply("moon", :check_out(ann))
  ledger.advance_to(day(1))
  expect ledger.apply("jazz", :check_out(bob)) fails Refusal.past_calendar
  expect ledger.renewal("moon") == :refused([:past_calendar])
  expect ledger.apply("moon", :renew) fails Refusal.not_renewable([:past_calendar])
  ledger.apply("moon", :recall)
  expect ledger.loans["moon"].due == day(10)
}

test "a checkout needs an open day after its whole period, even if it's recalled at once" {
  var ledger = ledger_closed(day(10), end_of_calendar, announced: day(0))
  ledger.apply("moon", :recall_for(ann))
  ledger.apply("moon", :recall_for(bob))
  expect ledger.apply("moon", :check_out(ann)) fails Refusal.past_calendar
}
