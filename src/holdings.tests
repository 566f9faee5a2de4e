import ./sample { ann, bob, cat, day, moon_with_ann }

fn chased_sets(ledger: Ledger) -> List<Text> { to_chase(ledger).map(holding => holding.set) }

test "a set that's been split is listed once for each holder" {
  var ledger = moon_with_ann()
  ledger.apply("moon", :hand_over(:only(["2"]), "ann", "bob"))
  ledger.apply("moon", :confirm(:only(["2"]), bob))
  expect all(ledger).map(holding => (holding.parts.join(","), holding.custody.holder))
    == [("1,3", ann), ("2", bob)]
}

test "a reel is chased from the day after it's due until it's settled" {
  var ledger = moon_with_ann()
  ledger.advance_to(day(10))
  expect chased_sets(ledger) == []
  ledger.advance_to(day(each(11, 40)))
  expect chased_sets(ledger) == ["moon"]
  ledger.advance_to(day(40))
  ledger.apply("moon", :settle(:all))
  expect chased_sets(ledger) == []
}

test "recalls come first, then late reels, and then unconfirmed handovers" {
  var ledger = moon_with_ann()
  ledger.advance_to(day(12))
  for set in ["derby", "flood", "jazz"] { ledger.apply(set, :check_out(cat)) }
  ledger.apply("derby", :hand_over(:all, "cat", "bob"))
  ledger.apply("jazz", :recall)
  expect chased_sets(ledger) == ["jazz", "moon", "derby"]
}
