import ./action { Action }
import ./catalog_file
import ./ledger { Ledger }
import ./refusal { Refusal, Unknown }
import ./sample { ann, ann_for_arts, bob, cat, day, moon_with_ann, new_ledger }

fn moon_queue(ledger: Ledger) -> List<Text> {
  ledger.queues.of("moon").map(each => each.holder.borrower)
}

test "a reservation joins the back, whether the set is on the shelf, out or lost" {
  var ledger = new_ledger()
  if each(false, true) { ledger.apply("moon", :check_out(cat)) }
  ledger.advance_to(day(each(0, 40)))
  ledger.apply("moon", :reserve(bob))
  ledger.apply("moon", :reserve(ann_for_arts))
  expect moon_queue(ledger) == ["bob", "ann"]
}

test "the names in a reservation or a withdrawal have to be in the catalog" {
  var ledger = new_ledger()
  expect ledger.apply("mars", each(:reserve(bob), :withdraw("bob"))) fails Unknown.set("mars")
  expect ledger.apply("moon", :withdraw("zed")) fails Unknown.borrower("zed")
  stranger = Holder { ..bob, production: "news" }
  expect ledger.apply(
    "moon",
    each(:reserve(stranger), :recall_for(stranger)),
  ) fails Unknown.production("bob", "news")
}

test "having the set comes before waiting for it, and that comes before a block" {
  var ledger = moon_with_ann()
  ledger.apply("moon", :reserve(bob))
  ledger.apply("moon", :reserve(cat))
  ledger.apply("moon", :hand_over(:only(["2"]), "ann", "bob"))
  ledger.apply("moon", :confirm(:only(["2"]), bob))
  ledger.advance_to(day(40))
  expect ledger.apply(
    "moon",
    each(:reserve(ann_for_arts), :recall_for(ann)),
  ) fails Refusal.already_has("ann")
  expect ledger.apply("moon", :reserve(bob)) fails Refusal.already_has("bob")
  expect ledger.apply("moon", :reserve(cat)) fails Refusal.already_waiting("cat")
  ledger.apply("moon", :withdraw("cat"))
  expect ledger.apply("moon", each(:reserve(cat), :recall_for(cat))) fails Refusal.blocked(_)
  expect ledger.apply("moon", :withdraw("cat")) fails Refusal.not_waiting("cat")
  expect moon_queue(ledger) == ["bob"]
}

test "a set isn't renewed while anyone waits, and that reason comes last" {
  var ledger = new_ledger()
  ledger.advance_to(Date { year: 9999, month: 12, day: 1 })
  ledger.apply("moon", :check_out(ann))
  ledger.apply("moon", :reserve(cat))
  expect ledger.apply("moon", :renew) fails Refusal.not_renewable([:wanted_by("cat")])

  ledger.apply("moon", :withdraw("cat"))
  ledger.apply("moon", :renew)
  ledger.apply("moon", :renew)
  ledger.apply("moon", :reserve(bob))
  ledger.apply("moon", :reserve(cat))
  expect ledger.renewal("moon")
    == :refused([:no_renewals_left(2), :past_calendar, :wanted_by("bob")])
}

fn moon_turn(ledger: Ledger) -> (Text, Date)? {
  ledger.queues.turns.get("moon").map(turn => (copy turn.borrower, turn.until))
}

// Moon has one part, and bob, cat and ann have just reserved it, in that order.
fn three_waiting(policy: Str, today: Date) -> Ledger {
  catalog = catalog_file.parse("""
    period film rare 10 days 2 renewals
    set moon film rare
    borrower ann on news
    borrower bob on arts
    borrower cat on news
    {policy}
    """)
  var ledger = Ledger(catalog, today)
  for holder in [bob, cat, ann] { ledger.apply("moon", :reserve(holder)) }
  ledger
}

test "a turn starts only once every part is back" {
  var ledger = moon_with_ann()
  ledger.apply("moon", :reserve(bob))
  ledger.apply("moon", :bring_back(:only(["1", "2"])))
  ledger.advance_to(day(50))
  ledger.apply("moon", :settle(:all))
  expect moon_turn(ledger) is none
  expect ledger.apply("moon", :check_out(bob)) fails Refusal.still_outstanding

  ledger.apply("moon", :bring_back(:all))
  expect moon_turn(ledger) == ("bob", day(53))
}

test "only the first in the queue can collect the set, for any of their productions" {
  var ledger = new_ledger()
  ledger.apply("moon", :reserve(ann))
  ledger.apply("moon", :reserve(bob))
  ledger.advance_to(day(each(0, 3)))
  expect ledger.apply("moon", :check_out(each(bob, cat))) fails Refusal.kept(_)
  ledger.apply("moon", :check_out(ann_for_arts))
  expect moon_queue(ledger) == ["bob"] and moon_turn(ledger) is none
}

test "a withdrawal starts a turn only if someone else becomes first" {
  var ledger = three_waiting("", day(0))
  ledger.advance_to(day(2))
  ledger.apply("moon", :withdraw("cat"))
  expect moon_turn(ledger) == ("bob", day(3))
  ledger.apply("moon", :withdraw("bob"))
  expect moon_turn(ledger) == ("ann", day(5))
}

test "turns lapse one after another, each with the pickup of its first day" {
  var ledger =
    three_waiting("policy pickup 0 from 2027-01-02\npolicy pickup 5 from 2027-01-05", day(0))
  (today, name, until) = each((3, "bob", 3), (4, "cat", 4), (5, "ann", 10), (10, "ann", 10))
  ledger.advance_to(day(today))
  expect moon_turn(ledger) == (name, day(until))
  ledger.advance_to(day(each(11, 1000)))
  expect ledger.queues.waiting.is_empty() and ledger.queues.turns.is_empty()
}

test "a turn ends with the calendar at the latest" {
  pickup = each(2, 3, Int.max_value())
  var ledger = three_waiting("policy pickup {pickup}", Date { year: 9999, month: 12, day: 29 })
  ledger.advance_to(end_of_calendar)
  expect moon_turn(ledger) == ("bob", end_of_calendar)
}

// These are days of the calendar's last month, so there may be no open one left.
type LastDays = Int where 1 <= it <= 31
type FewDays = Int where 0 <= it <= 12

fn last_december(number: Int) -> Date { end_of_calendar.with_day(number) }

test "each turn ends on the first open day that it can, however many days pass at once" (
  pickup: FewDays,
  drawn: List<(LastDays, FewDays, LastDays)>,
) {
  closures = drawn.map(((first, length, announced)) => (first, min(first + length, 31), announced))
  var lines = "policy pickup {pickup}"
  for (first, last, announced) in closures {
    lines += "\nclosed {last_december(first)} to {last_december(last)}"
    lines += " announced {last_december(announced)}"
  }

  reserved = three_waiting(lines, last_december(1))
  var waiting: List<Text> = ["bob", "cat", "ann"], start = 1
  for today in 1..=31 {
    var until = min(start + pickup, 31)
    while until < 31
        and closures.any(
          ((first, last, announced)) => announced <= start and first <= until <= last
        ) {
      until += 1
    }

    var ledger = copy reserved
    ledger.advance_to(last_december(today))
    expect moon_turn(ledger) == waiting.first().map(name => (copy name, last_december(until)))
    if today == until and not waiting.is_empty() {
      waiting.remove(0)
      start = today + 1
    }
  }
}

test "someone who's blocked keeps their turn, and a turn is a better reason than a block" {
  var ledger = moon_with_ann()
  ledger.apply("moon", :recall)
  ledger.apply("jazz", :reserve(ann))
  ledger.apply("derby", :reserve(bob))
  ledger.advance_to(day(3))
  expect ledger.apply("derby", :check_out(ann)) fails Refusal.kept(_)
  expect ledger.apply("jazz", :check_out(ann)) fails Refusal.blocked(_)
  expect ledger.apply("jazz", :check_out(bob)) fails Refusal.kept(_)
  ledger.apply("moon", :bring_back(:all))
  ledger.apply("jazz", :check_out(ann))
}

test "an urgent reservation replaces an ordinary one, and goes behind the urgent ones" {
  var ledger = new_ledger()
  for holder in [bob, ann] { ledger.apply("moon", :reserve(holder)) }
  for holder in [cat, ann_for_arts] { ledger.apply("moon", :recall_for(holder)) }
  expect ledger.queues.of("moon").map(each => (each.holder, each.is_urgent))
    == [(cat, true), (ann_for_arts, true), (bob, false)]
  again: Action = each(:reserve(cat), :recall_for(cat))
  expect ledger.apply("moon", again) fails Refusal.already_waiting("cat")
}

test "a turn isn't stretched by making its reservation urgent" {
  var ledger = three_waiting("", day(0))
  ledger.advance_to(day(3))
  ledger.apply("moon", :recall_for(bob))
  expect moon_turn(ledger) == ("bob", day(3))
}

test "someone who's overtaken gets a whole turn later" {
  var ledger = three_waiting("", day(0))
  ledger.advance_to(day(3))
  ledger.apply("moon", :recall_for(ann))
  expect moon_turn(ledger) == ("ann", day(6))
  ledger.advance_to(day(7))
  expect moon_turn(ledger) == ("bob", day(10))
}

test "a new loan is recalled at once only for someone else's urgent reservation" {
  (second, due) = each((Action.reserve(cat), 10), (Action.recall_for(cat), 2))
  var ledger = new_ledger()
  ledger.apply("moon", :recall_for(bob))
  ledger.apply("moon", second)
  ledger.apply("moon", :check_out(bob))
  ledger.apply("moon", :withdraw("cat"))
  expect ledger.loans["moon"].due == day(due)
}
