import time { Date }
import ./ledger { Ledger }
import ./refusal { Refusal, Unknown }
import ./sample { ann, ann_for_arts, bob, cat, day, moon_with_ann, new_ledger }

fn moon_queue(ledger: Ledger) -> List<Text> {
  ledger.queues.of("moon").map(each => each.holder.borrower)
}

test "a reservation joins the back, whether the set is on the shelf, out or lost" {
  var ledger = new_ledger()
  if each(false, true) { ledger.apply("moon", :check_out(cat)) }
  ledger.advance_to(day(each(0, 40)))
  ledger.apply("moon", :reserve(bob))
  ledger.apply("moon", :reserve(ann_for_arts))
  expect moon_queue(ledger) == ["bob", "ann"]
}

test "the names in a reservation or a withdrawal have to be in the catalog" {
  var ledger = new_ledger()
  expect ledger.apply("mars", each(:reserve(bob), :withdraw("bob"))) fails Unknown.set("mars")
  expect ledger.apply("moon", :withdraw("zed")) fails Unknown.borrower("zed")
  stranger = Holder { ..bob, production: "news" }
  expect ledger.apply("moon", :reserve(stranger)) fails Unknown.production("bob", "news")
}

test "having the set comes before waiting for it, and that comes before a block" {
  var ledger = moon_with_ann()
  ledger.apply("moon", :reserve(bob))
  ledger.apply("moon", :reserve(cat))
  ledger.apply("moon", :hand_over(:only(["2"]), "ann", "bob"))
  ledger.apply("moon", :confirm(:only(["2"]), bob))
  ledger.advance_to(day(40))
  expect ledger.apply("moon", :reserve(ann_for_arts)) fails Refusal.already_has("ann")
  expect ledger.apply("moon", :reserve(bob)) fails Refusal.already_has("bob")
  expect ledger.apply("moon", :reserve(cat)) fails Refusal.already_waiting("cat")
  ledger.apply("moon", :withdraw("cat"))
  expect ledger.apply("moon", :reserve(cat)) fails Refusal.blocked(_)
  expect ledger.apply("moon", :withdraw("cat")) fails Refusal.not_waiting("cat")
  expect moon_queue(ledger) == ["bob"]
}

test "a set isn't renewed while anyone waits, and that reason comes last" {
  var ledger = new_ledger()
  ledger.advance_to(Date { year: 9999, month: 12, day: 1 })
  ledger.apply("moon", :check_out(ann))
  ledger.apply("moon", :reserve(cat))
  expect ledger.apply("moon", :renew) fails Refusal.not_renewable([:wanted_by("cat")])

  ledger.apply("moon", :withdraw("cat"))
  ledger.apply("moon", :renew)
  ledger.apply("moon", :renew)
  ledger.apply("moon", :reserve(bob))
  ledger.apply("moon", :reserve(cat))
  expect ledger.renewal("moon")
    == :refused([:no_renewals_left(2), :past_calendar, :wanted_by("bob")])
}
