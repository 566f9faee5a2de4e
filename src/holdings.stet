// Who has which reels, and which of them the librarians should chase.
import time { Date }
import ./ledger { Ledger }
import ./loan { Custody, Loan }
import ./reel_set { PartNames }
import ./stage { Stage }

// Reels of one set that have the same holder and are in the same state.
pub data Holding {
  set: Text,
  parts: PartNames,
  custody: Custody,
  due: Date,
  days_late: Int,
  stage: Stage,
  is_recalled: Bool,
}

// Returns every reel that's out, by due date and then by set.
pub fn all(ledger: Ledger) -> List<Holding> {
  claim every set: Text {
    every part: Text {
      times_listed(result, set, part) == Int(ledger.holder_of(set, part) is not none)
    }
  }

  claim every holding in result { holding.is_true_of(ledger) }
  claim every later, holding in result {
    every earlier in result[..later] { earlier.due <= holding.due }
  }

  var holdings = List<Holding>()
  for set, loan in ledger.loans {
    invariant every holding in holdings { holding.is_true_of(ledger) }
    invariant every each: Text {
      every part: Text {
        times_listed(holdings, each, part)
          == Int(not _rest.has(each) and ledger.holder_of(each, part) is not none)
      }
    }

    holdings.append(holdings_of(ledger, set, loan))
  }

  holdings.sorted_by(holding => (holding.due, holding.set[..]))
}

// Returns one loan's reels, with those in the same custody together.
fn holdings_of(ledger: Ledger, set: Text, loan: Loan) -> List<Holding> {
  proved require ledger.loans.has(set) and identical(ledger.loans[set], loan)
  claim every each: Text {
    every part: Text {
      times_listed(result, each, part) == Int(each == set and loan.out.has(part))
    }
  }

  claim every holding in result { holding.is_true_of(ledger) }

  groups = loan.out.keys().group_by(part => loan.out[part])
  prove every _, custody in loan.out { groups.has(custody) }
  var holdings = List<Holding>()
  for custody, parts in groups {
    invariant every holding in holdings { holding.is_true_of(ledger) }
    invariant every each: Text {
      every part: Text {
        times_listed(holdings, each, part)
          == Int(each == set and loan.out.get(part) is some(its) and not _rest.has(its))
      }
    }

    prove identical(parts, loan.out.keys().filter(part => loan.out[part] == custody))
    prove parts.all_distinct(part => part)
    prove every part in parts { loan.out.get(part) == custody }
    prove every part, its in loan.out {
      if its == custody { parts.has(part) }
    }

    prove every part: Text { parts.has(part) == (loan.out.get(part) == custody) }
    holdings.push(Holding {
      set,
      parts,
      custody,
      due: loan.due,
      days_late: loan.days_late(ledger.today),
      stage: loan.stage(ledger.today),
      is_recalled: loan.recalled_on is not none,
    })
  }

  holdings
}

// Returns the reels that are recalled, late or waiting for a confirmation. Recalls come first,
// since someone needs them, and otherwise the longest overdue do.
pub fn to_chase(ledger: Ledger) -> List<Holding> {
  // Each reel that should be chased is listed once, under its holder, and no other is listed.
  claim every set: Text {
    every part: Text {
      times_listed(result, set, part) == Int(should_be_chased(ledger, set, part))
    }
  }

  claim every holding in result { holding.is_true_of(ledger) }
  claim every later, holding in result {
    every earlier in result[..later] {
      if earlier.is_recalled == holding.is_recalled {
        earlier.due <= holding.due
      } else {
        earlier.is_recalled
      }
    }
  }

  holdings = all(ledger)

  // Without this, whether the first claim's proof is found depends on unrelated code.
  prove every holding in holdings {
    every part in holding.parts {
      holding.needs_chasing() == should_be_chased(ledger, holding.set, part)
    }
  }

  holdings.filter(holding => holding.needs_chasing()).sorted_by(holding => not holding.is_recalled)
}

fn Holding.needs_chasing(self) -> Bool {
  not @custody.is_settled and (@is_recalled or @days_late > 0 or @custody.offered_to is not none)
}

spec fn should_be_chased(ledger: Ledger, set: Text, part: Text) -> Bool {
  ledger.loans.get(set) is some(loan)
    and loan.out.get(part) is some(custody)
    and not custody.is_settled
    and (loan.recalled_on is not none
      or loan.due < ledger.today
      or ledger.recipient_of(set, part) is not none)
}

spec fn times_listed(holdings: [Holding], set: Text, part: Text) -> Int {
  holdings.count(holding => holding.set == set and holding.parts.has(part))
}

// The holding names no reel twice, and all that it says of each one agrees with the ledger.
spec fn Holding.is_true_of(self, ledger: Ledger) -> Bool {
  ledger.loans.get(@set) is some(loan)
    and @due == loan.due
    and @days_late == time.days_between(loan.due, ledger.today)
    and @stage == Stage.after(@days_late, loan.policy)
    and @is_recalled == (loan.recalled_on is not none)
    and @parts.all_distinct(part => part)
    and every part in @parts { loan.out.get(part) == @custody }
}
