// Who may not borrow more, and why. A block isn't stored. It's worked out from the loans, so it
// lifts as soon as its cause has gone.
import time { Date }
import ./catalog { Positive }
import ./loan { Loan }
import ./party { Party }
import ./refusal { Block, Cause }

// Returns every block on a party. If there are none, it may borrow. Only `candidates` are looked
// at, so they have to include every set that counts against it. `late_limit` is today's number of
// late sets that blocks a production.
pub fn find(
  party: Party,
  candidates: Set<Text>,
  loans: Map<Text, Loan>,
  today: Date,
  late_limit: Positive,
) -> List<Block> {
  proved require misses_none(party, candidates, loans)
  claim result.is_empty() == not is_blocked(party, loans, today, late_limit)

  // Nobody is blocked unless they answer for a late reel.
  claim result.is_empty() or any _, loan in loans { is_late_with(party, loan, today) }

  late = late_sets(party, candidates, loans, today)
  var causes = late.filter_map(set => cause_from(party, set, loans[set], today))
  prove causes.is_empty() == every set in late { not is_enough_to_block(party, loans[set], today) }
  if party is :production(_) and late.size >= late_limit { causes.push(:late_sets(late.size)) }

  causes.map(cause => Block { party, cause })
}

// Returns the late sets that count against a party, in order of name.
fn late_sets(
  party: Party,
  candidates: Set<Text>,
  loans: Map<Text, Loan>,
  today: Date,
) -> List<Text> {
  proved require misses_none(party, candidates, loans)
  claim every set: Text {
    result.has(set) == (loans.has(set) and is_late_with(party, loans[set], today))
  }

  claim result.size == loans.keys().count(set => is_late_with(party, loans[set], today))

  late = candidates.keys().filter(
    set => loans.get(set) is some(loan) and loan.days_late(today) > 0 and loan.counts_against(party)
  )

  prove every set in loans.keys() {
    if is_late_with(party, loans[set], today) { candidates.keys().has(set) }
  }

  prove every set in candidates.keys() {
    if loans.has(set) and is_late_with(party, loans[set], today) { late.has(set) }
  }

  prove every set in loans.keys() {
    if is_late_with(party, loans[set], today) { late.has(set) }
  }

  proof same_names_same_size(
    late,
    loans.keys().filter(set => is_late_with(party, loans[set], today)),
  )
  late.sorted()
}

// Says how one loan that a party answers for is enough to block it.
fn cause_from(party: Party, set: Str, loan: Loan, today: Date) -> Cause? {
  claim (result is not none) == is_enough_to_block(party, loan, today)

  match (party, loan.stage(today)) {
    (_, :lost) => :lost(set)
    (:borrower(_), :final_notice) => :final_notice(set)
    (:borrower(_), :overdue) if loan.recalled_on is not none => :ignored_recall(set)
    else => none
  }
}

// The rule itself, which the claims here and on the ledger refer to.
pub spec fn is_blocked(
  party: Party,
  loans: Map<Text, Loan>,
  today: Date,
  late_limit: Positive,
) -> Bool {
  late_count = loans.keys().count(set => is_late_with(party, loans[set], today))
  party is :production(_) and late_count >= late_limit or any _, loan in loans {
    is_late_with(party, loan, today) and is_enough_to_block(party, loan, today)
  }
}

spec fn is_late_with(party: Party, loan: Loan, today: Date) -> Bool {
  loan.counts_against(party) and time.days_between(loan.due, today) > 0
}

spec fn is_enough_to_block(party: Party, loan: Loan, today: Date) -> Bool {
  time.days_between(loan.due, today) >= match party {
    :borrower(_) => if loan.recalled_on is none { loan.policy.final_notice } else { 1 }
    :production(_) => loan.policy.lost
  }
}

spec fn misses_none(party: Party, candidates: Set<Text>, loans: Map<Text, Loan>) -> Bool {
  every set, loan in loans {
    if loan.counts_against(party) { candidates.has(set) }
  }
}

proof fn same_names_same_size(a: [Text], b: [Text]) {
  require a.all_distinct(name => name), b.all_distinct(name => name)
  require every name in a { b.has(name) }
  require every name in b { a.has(name) }
  claim a.size == b.size

  pigeonhole(a, name => name, b)
  pigeonhole(b, name => name, a)
}
