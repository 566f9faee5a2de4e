// Who has which reels, and which of them the librarians should chase.
import time { Date }
import ./catalog { PartNames }
import ./ledger { Ledger }
import ./loan { Custody }
import ./stage { Stage }

// Reels of one set that have the same holder and are in the same state.
pub data Holding {
  set: Text,
  parts: PartNames,
  custody: Custody,
  due: Date,
  days_late: Int,
  stage: Stage,
  is_recalled: Bool,
}

// Returns every reel that's out, by due date and then by set.
pub fn all(ledger: Ledger) -> List<Holding> {
  var holdings = List<Holding>()
  for set, loan in ledger.loans {
    for custody, parts in loan.out.keys().group_by(part => loan.out[part]) {
      holdings.push(Holding {
        set,
        parts,
        custody,
        due: loan.due,
        days_late: loan.days_late(ledger.today),
        stage: loan.stage(ledger.today, ledger.catalog.policy),
        is_recalled: loan.recalled_on is not none,
      })
    }
  }

  holdings.sorted_by(holding => (holding.due, holding.set[..]))
}

// Returns the reels that are recalled, late or waiting for a confirmation. Recalls come first,
// since someone needs them, and otherwise the longest overdue do.
pub fn to_chase(ledger: Ledger) -> List<Holding> {
  all(ledger)
    .filter(holding => holding.needs_chasing())
    .sorted_by(holding => not holding.is_recalled)
}

fn Holding.needs_chasing(self) -> Bool {
  not @custody.is_settled and (@is_recalled or @days_late > 0 or @custody.offered_to is not none)
}
