// Uses the library directly, with no files.
import reels { Catalog, Holder, Kind, Ledger, Terms }
import time { Date }

fn main() {
  rare_film = Kind { format: "film", rarity: "rare" }
  var catalog = Catalog()
  catalog.add_period(rare_film, Terms { days: 14, renewals: 1 })
  catalog.add_set("moon", rare_film, ["picture", "sound"])
  catalog.add_borrower("ann", ["news"])
  catalog.add_borrower("bob", ["arts"])

  var ledger = Ledger(catalog, Date { year: 2027, month: 1, day: 4 })
  ledger.apply("moon", :check_out(Holder { borrower: "ann", production: "news" }))
  ledger.apply("moon", :hand_over(:only(["sound"]), "ann", "bob"))
  ledger.apply("moon", :recall)

  ledger.advance_to(Date { year: 2027, month: 1, day: 5 })
  ledger.apply("moon", :renew) catch refusal { Console.print("Not renewed: {refusal}") }
  Console.print(reels.chase_report(ledger).trim_end())
}
