// A small archive that the tests share.
import time { Date }
import ./catalog { Catalog, Holder, Terms }
import ./ledger { Ledger }
import ./reel_set { Kind }

pub const ann = Holder { borrower: "ann", production: "news" }
pub const ann_for_arts = Holder { borrower: "ann", production: "arts" }
pub const bob = Holder { borrower: "bob", production: "arts" }
pub const cat = Holder { borrower: "cat", production: "news" }

// Day 1 is 2027-01-01.
pub fn day(number: Int) -> Date {
  Date { year: 2026, month: 12, day: 31 }.plus_days(number) else panic("that's in the calendar")
}

// It's day 0, and every set goes out for 10 days, with two renewals. Only moon has several parts.
pub fn new_ledger() -> Ledger {
  kind = Kind { format: "film", rarity: "rare" }
  var catalog = Catalog()
  catalog.add_period(kind, Terms { days: 10, renewals: 2 })
  catalog.add_set("moon", kind, ["1", "2", "3"])
  for set in ["derby", "jazz", "flood"] { catalog.add_set(set, kind, ["1"]) }
  catalog.add_borrower("ann", ["news", "arts"])
  catalog.add_borrower("bob", ["arts"])
  catalog.add_borrower("cat", ["news"])
  Ledger(catalog, day(0))
}

// Ann has just checked out moon, which is due on day 10.
pub fn moon_with_ann() -> Ledger {
  var ledger = new_ledger()
  ledger.apply("moon", :check_out(ann))
  ledger
}
