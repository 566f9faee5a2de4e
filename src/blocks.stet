// Who may not borrow more, and why. Blocks follow from the loans, so one lifts as soon as its cause
// has gone. late_loans.stet has the index that finds a party's blocks quickly.
import time { Date }
import ./loan { Loan }
import ./numbers { Positive }
import ./party { Party }
import ./refusal { Cause }

// The rule: a party is blocked by any one loan that's late enough, and a production is also blocked
// while it has `late_limit` late sets.
pub spec fn is_blocked(
  party: Party,
  loans: Map<Text, Loan>,
  today: Date,
  late_limit: Positive,
) -> Bool {
  late_count = loans.keys().count(set => is_late_with(party, loans[set], today))
  party is :production(_) and late_count >= late_limit or any _, loan in loans {
    is_late_with(party, loan, today) and is_enough_to_block(party, loan, today)
  }
}

pub spec fn is_late_with(party: Party, loan: Loan, today: Date) -> Bool {
  loan.counts_against(party) and time.days_between(loan.due, today) > 0
}

pub spec fn is_enough_to_block(party: Party, loan: Loan, today: Date) -> Bool {
  time.days_between(loan.due, today) >= match party {
    :borrower(_) => if loan.recalled_on is none { loan.policy.final_notice } else { 1 }
    :production(_) => loan.policy.lost
  }
}

// Says how one loan that a party answers for is enough to block it.
pub fn cause_from_loan(party: Party, set: Str, loan: Loan, today: Date) -> Cause? {
  claim (result is not none) == is_enough_to_block(party, loan, today)

  match (party, loan.stage(today)) {
    (_, :lost) => :lost(set)
    (:borrower(_), :final_notice) => :final_notice(set)
    (:borrower(_), :overdue) if loan.recalled_on is not none => :ignored_recall(set)
    else => none
  }
}

// Says whether a party has so many late sets that together they block it.
pub fn cause_from_count(party: Party, late_count: Int, late_limit: Positive) -> Cause? {
  if party is :production(_) and late_count >= late_limit { :late_sets(late_count) } else { none }
}
