import ./ledger { Ledger }
import ./refusal { Block, Refusal }
import ./sample { ann, ann_for_arts, bob, cat, day, moon_with_ann }

fn causes(ledger: Ledger, party: Party) -> List<Cause> {
  ledger.blocks_on(party).map(block => block.cause)
}

test "a final notice blocks the borrower, and a loss blocks the production too" {
  var ledger = moon_with_ann()
  ledger.advance_to(day(23))
  expect causes(ledger, :borrower("ann")) == []

  ledger.advance_to(day(each(24, 39)))
  expect causes(ledger, :borrower("ann")) == [:final_notice("moon")]
  expect causes(ledger, :production("news")) == []
  expect ledger.apply("jazz", :check_out(ann_for_arts)) fails Refusal.blocked(_)

  ledger.advance_to(day(40))
  expect causes(ledger, :production("news")) == [:lost("moon")]
  expect ledger.apply("jazz", :check_out(cat)) fails Refusal.blocked(_)
  ledger.apply("jazz", :check_out(bob))
}

test "a recalled set blocks its holder on the first day that it's late" {
  var ledger = moon_with_ann()
  ledger.apply("moon", :recall)
  ledger.advance_to(day(2))
  expect causes(ledger, :borrower("ann")) == []
  ledger.advance_to(day(3))
  expect causes(ledger, :borrower("ann")) == [:ignored_recall("moon")]
}

test "three late sets block a production, but not its people's other work" {
  var ledger = moon_with_ann()
  ledger.apply("derby", :check_out(cat))
  ledger.advance_to(day(1))
  ledger.apply("jazz", :check_out(cat))
  ledger.advance_to(day(11))
  expect causes(ledger, :production("news")) == []

  ledger.advance_to(day(12))
  expect causes(ledger, :production("news")) == [:late_sets(3)]
  expect ledger.apply("flood", :check_out(ann)) fails Refusal.blocked(_)
  ledger.apply("flood", :check_out(ann_for_arts))
}

test "a block lifts when the last reel is brought back or settled" {
  var ledger = moon_with_ann()
  ledger.advance_to(day(40))
  ledger.apply("moon", :bring_back(:only(["1", "2"])))
  expect causes(ledger, :borrower("ann")) == [:lost("moon")]
  ledger.apply("moon", each(:bring_back(:only(["3"])), :settle(:only(["3"]))))
  ledger.apply("jazz", :check_out(ann))
}

test "a handover is no way around a block" {
  var ledger = moon_with_ann()
  ledger.advance_to(day(24))
  ledger.apply("jazz", :check_out(bob))
  ledger.apply("jazz", :hand_over(:all, "bob", "ann"))
  expect ledger.apply("jazz", :confirm(:all, ann_for_arts)) fails Refusal.blocked(_)
  expect ledger.holder_of("jazz", "1") == bob
}

test "a late reel's block passes to its recipient only once they confirm" {
  var ledger = moon_with_ann()
  ledger.advance_to(day(24))
  ledger.apply("moon", :hand_over(:all, "ann", "bob"))
  expect causes(ledger, :borrower("bob")) == []
  ledger.apply("moon", :confirm(:all, bob))
  expect causes(ledger, :borrower("bob")) == [:final_notice("moon")]
  expect causes(ledger, :borrower("ann")) == []
}

test "a set isn't renewed while the holder of any part is blocked" {
  var ledger = moon_with_ann()
  ledger.apply("moon", :hand_over(:only(["2", "3"]), "ann", "bob"))
  ledger.apply("moon", :confirm(:only(["2", "3"]), bob))
  ledger.apply("jazz", :check_out(bob))
  ledger.apply("jazz", :recall)
  ledger.advance_to(day(3))
  block = Block { party: :borrower("bob"), cause: :ignored_recall("jazz") }
  expect ledger.renewal("moon") == :refused([:blocked(block)])
  expect ledger.apply("moon", :renew) fails Refusal.not_renewable(_)
}
