// Uses the library directly, with no files.
import reels { Catalog, Holder, Kind, Ledger, PolicySchedule, Terms }
import time { Date }

fn main() {
  rare_film = Kind { format: "film", rarity: "rare" }
  var catalog = Catalog()
  catalog.add_period(rare_film, Terms { days: 14, renewals: 1 })
  catalog.add_set("moon", rare_film, ["picture", "sound"])
  catalog.add_borrower("ann", ["news"])
  catalog.add_borrower("bob", ["arts"])

  // Both of these start after the first checkout, so that loan keeps its 14 days and its notice.
  next_day = Date { year: 2027, month: 1, day: 5 }
  catalog.add_period(rare_film, Terms { days: 7, renewals: 1 }, from: next_day)
  var policy = PolicySchedule()
  policy.add(:recall_notice(0), from: next_day)
  catalog.set_policy(policy)

  // The first loan keeps its two parts, and later ones have three.
  catalog.add_set("moon", rare_film, ["picture", "sound", "titles"], from: next_day)

  // Only the last checkout comes after this closure is announced.
  announced = Date { year: 2027, month: 1, day: 6 }
  catalog.add_closure(Date { ..announced, day: 12 }, Date { ..announced, day: 14 }, announced)

  var ledger = Ledger(catalog, Date { year: 2027, month: 1, day: 4 })
  ledger.apply("moon", :check_out(Holder { borrower: "ann", production: "news" }))
  ledger.apply("moon", :hand_over(:only(["sound"]), "ann", "bob"))
  ledger.apply("moon", :recall)

  ledger.advance_to(next_day)
  ledger.apply("moon", :renew) catch refusal { Console.print("Not renewed: {refusal}") }
  Console.print(reels.chase_report(ledger).trim_end())

  ledger.apply("moon", :bring_back(:all))
  ledger.apply("moon", :check_out(Holder { borrower: "bob", production: "arts" }))
  Console.print("Lent again until {ledger.loans["moon"].due}")
  Console.print("Its parts are {ledger.loans["moon"].out.keys().join(", ")}")
  ledger.apply("moon", :recall)
  Console.print("Recalled for {ledger.loans["moon"].due}")

  ledger.apply("moon", :reserve(Holder { borrower: "ann", production: "news" }))
  ledger.apply("moon", :bring_back(:all))
  Console.print("Now {ledger.queues.turns["moon"]}")

  ledger.advance_to(announced)
  ledger.apply("moon", :check_out(Holder { borrower: "ann", production: "news" }))
  Console.print("Due when the desk reopens, on {ledger.loans["moon"].due}")
}
