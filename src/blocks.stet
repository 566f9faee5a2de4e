// Who may not borrow more, and why. A block isn't stored. It's worked out from the loans, so it
// lifts as soon as its cause has gone.
import time { Date }
import ./catalog { Policy }
import ./loan { Loan }
import ./party { Party }
import ./refusal { Block, Cause }

// Returns every block on a party. If there are none, it may borrow.
pub fn find(party: Party, loans: Map<Text, Loan>, today: Date, policy: Policy) -> List<Block> {
  claim result.is_empty() == not is_blocked(party, loans, today, policy)

  // Nobody is blocked unless they answer for a late reel.
  claim result.is_empty() or any _, loan in loans { is_late_with(party, loan, today) }

  late = late_sets(party, loans, today)
  var causes = late.filter_map(set => cause_from(party, set, loans[set], today, policy))
  prove causes.is_empty()
    == every set in late { not is_enough_to_block(party, loans[set], today, policy) }
  if party is :production(_) and late.size >= policy.late_sets {
    causes.push(:late_sets(late.size))
  }

  causes.map(cause => Block { party, cause })
}

// Returns the late sets that count against a party, in order of name.
fn late_sets(party: Party, loans: Map<Text, Loan>, today: Date) -> List<Text> {
  claim every set: Text {
    result.has(set) == (loans.has(set) and is_late_with(party, loans[set], today))
  }

  claim result.size == loans.keys().count(set => is_late_with(party, loans[set], today))

  loans.keys()
    .filter(set => loans[set].days_late(today) > 0 and loans[set].counts_against(party))
    .sorted()
}

// Says how one loan that a party answers for is enough to block it.
fn cause_from(party: Party, set: Str, loan: Loan, today: Date, policy: Policy) -> Cause? {
  claim (result is not none) == is_enough_to_block(party, loan, today, policy)

  match (party, loan.stage(today, policy)) {
    (_, :lost) => :lost(set)
    (:borrower(_), :final_notice) => :final_notice(set)
    (:borrower(_), :overdue) if loan.recalled_on is not none => :ignored_recall(set)
    else => none
  }
}

// The rule itself, which the claims here and on the ledger refer to.
pub spec fn is_blocked(party: Party, loans: Map<Text, Loan>, today: Date, policy: Policy) -> Bool {
  late_count = loans.keys().count(set => is_late_with(party, loans[set], today))
  party is :production(_) and late_count >= policy.late_sets or any _, loan in loans {
    is_late_with(party, loan, today) and is_enough_to_block(party, loan, today, policy)
  }
}

spec fn is_late_with(party: Party, loan: Loan, today: Date) -> Bool {
  loan.counts_against(party) and time.days_between(loan.due, today) > 0
}

spec fn is_enough_to_block(party: Party, loan: Loan, today: Date, policy: Policy) -> Bool {
  time.days_between(loan.due, today) >= match party {
    :borrower(_) => if loan.recalled_on is none { policy.final_notice } else { 1 }
    :production(_) => policy.lost
  }
}
