// Who may not borrow more, and why. Blocks follow from the loans, so one lifts as soon as its cause
// has gone.
import sorted { SortedMap }
import time { Date }
import ./loan { Loan }
import ./numbers { Positive }
import ./party { Party }
import ./party_index { PartyIndex }
import ./refusal { Block, Cause }

// The loans that are late on one day, by party. Looking for a block only visits the loans that
// cause one, however many others a party has.
pub type LateLoans {
  late: PartyIndex = PartyIndex(),  // the late sets that count against each party
  blocking: PartyIndex = PartyIndex(),  // those that are enough to block it
  next_stages: SortedMap<(Date, Text), ()> = SortedMap.new(),  // when each set is to be filed again
}
  claim @next_stages.is_valid()

pub fn LateLoans.new() -> LateLoans { LateLoans {} }

// Files a loan as it stands today.
pub fn LateLoans.add(edit self, set: Text, loan: Loan, today: Date) {
  proved require @lacks(set)
  claim @has_filed(set, loan, today)
  claim every other: Text { other == set or @agrees_on(old self, other) }

  if loan.next_stage_on(today) is some(date) { _ = @next_stages.put((date, set), ()) }
  if loan.days_late(today) <= 0 { return }

  parties = loan.answerable_parties().keys()
  @late.add(set, parties)
  @blocking.add(set, parties.filter(party => cause_from(party, set, loan, today) is not none))
}

pub fn LateLoans.remove(edit self, set: Text, loan: Loan, today: Date) {
  proved require @has_filed(set, loan, today)
  claim @lacks(set)
  claim every other: Text { other == set or @agrees_on(old self, other) }

  if loan.next_stage_on(today) is some(date) { _ = @next_stages.remove((date, set)) }
  if loan.days_late(today) <= 0 { return }

  parties = loan.answerable_parties().keys()
  @late.remove(set, parties)
  @blocking.remove(set, parties)
}

// Files each loan again if it reaches another stage after `today`, and by `date`.
pub fn LateLoans.advance(edit self, today: Date, date: Date, loans: Map<Text, Loan>) {
  proved require @follows(loans, today) and today <= date
  claim @follows(loans, date)

  while @next_stages.first() is some(next) and next.key.0 <= date {
    invariant every each: Text {
      if loans.get(each) is some(loan) {
        @has_filed(each, loan, today) or @has_filed(each, loan, date)
      } else {
        @lacks(each)
      }
    }

    set = next.key.1
    @remove(set, loans[set], today)
    @add(set, loans[set], date)
  }
}

// Returns every block on a party. If there are none, it may borrow. `late_limit` is today's number
// of late sets that blocks a production.
pub fn find(
  party: Party,
  index: LateLoans,
  loans: Map<Text, Loan>,
  today: Date,
  late_limit: Positive,
) -> List<Block> {
  proved require index.follows(loans, today)
  claim result.is_empty() == not is_blocked(party, loans, today, late_limit)

  // Nobody is blocked unless they answer for a late reel.
  claim result.is_empty() or any _, loan in loans { is_late_with(party, loan, today) }

  blocking = index.blocking.sets_of(party).keys().sorted()
  var causes = blocking.filter_map(set => cause_from(party, set, loans[set], today))
  prove every set: Text { blocking.has(set) == index.blocking.lists(party, set) }
  prove every set: Text {
    blocking.has(set)
      == (loans.has(set)
        and is_late_with(party, loans[set], today)
        and is_enough_to_block(party, loans[set], today))
  }

  prove causes.is_empty() == blocking.is_empty()
  prove causes.is_empty() == not any _, loan in loans {
    is_late_with(party, loan, today) and is_enough_to_block(party, loan, today)
  }

  late = index.late.sets_of(party)
  proof late_sets_are_counted(party, late, loans, today)
  if party is :production(_) and late.size >= late_limit { causes.push(:late_sets(late.size)) }

  causes.map(cause => Block { party, cause })
}

// Says how one loan that a party answers for is enough to block it.
fn cause_from(party: Party, set: Str, loan: Loan, today: Date) -> Cause? {
  claim (result is not none) == is_enough_to_block(party, loan, today)

  match (party, loan.stage(today)) {
    (_, :lost) => :lost(set)
    (:borrower(_), :final_notice) => :final_notice(set)
    (:borrower(_), :overdue) if loan.recalled_on is not none => :ignored_recall(set)
    else => none
  }
}

// The rule itself, which the claims here and on the ledger refer to.
pub spec fn is_blocked(
  party: Party,
  loans: Map<Text, Loan>,
  today: Date,
  late_limit: Positive,
) -> Bool {
  late_count = loans.keys().count(set => is_late_with(party, loans[set], today))
  party is :production(_) and late_count >= late_limit or any _, loan in loans {
    is_late_with(party, loan, today) and is_enough_to_block(party, loan, today)
  }
}

spec fn is_late_with(party: Party, loan: Loan, today: Date) -> Bool {
  loan.counts_against(party) and time.days_between(loan.due, today) > 0
}

spec fn is_enough_to_block(party: Party, loan: Loan, today: Date) -> Bool {
  time.days_between(loan.due, today) >= match party {
    :borrower(_) => if loan.recalled_on is none { loan.policy.final_notice } else { 1 }
    :production(_) => loan.policy.lost
  }
}

// Each loan is filed as it stands today, and nothing else is.
pub spec fn LateLoans.follows(self, loans: Map<Text, Loan>, today: Date) -> Bool {
  every set: Text {
    if loans.get(set) is some(loan) { @has_filed(set, loan, today) } else { @lacks(set) }
  }
}

spec fn LateLoans.has_filed(self, set: Text, loan: Loan, today: Date) -> Bool {
  (every party: Party {
    @late.lists(party, set) == is_late_with(party, loan, today)
      and @blocking.lists(party, set)
        == (is_late_with(party, loan, today) and is_enough_to_block(party, loan, today))
  })
    and every date: Date {
      @next_stages.has((date, set)) == (loan.next_stage_on(today) == date)
    }
}

spec fn LateLoans.lacks(self, set: Text) -> Bool {
  (every party: Party {
    not @late.lists(party, set) and not @blocking.lists(party, set)
  }) and every date: Date { not @next_stages.has((date, set)) }
}

spec fn LateLoans.agrees_on(self, other: LateLoans, set: Text) -> Bool {
  (every party: Party {
    @late.lists(party, set) == other.late.lists(party, set)
      and @blocking.lists(party, set) == other.blocking.lists(party, set)
  })
    and every date: Date {
      @next_stages.has((date, set)) == other.next_stages.has((date, set))
    }
}

proof fn late_sets_are_counted(party: Party, late: Set<Text>, loans: Map<Text, Loan>, today: Date) {
  require every set: Text {
    late.has(set) == (loans.has(set) and is_late_with(party, loans[set], today))
  }

  claim late.size == loans.keys().count(set => is_late_with(party, loans[set], today))

  found = loans.keys().filter(set => is_late_with(party, loans[set], today))
  prove every set in late.keys() {
    loans.keys().has(set) and is_late_with(party, loans[set], today)
  }

  prove every set in found { late.has(set) }
  same_names_same_size(late.keys(), found)
}

proof fn same_names_same_size(a: [Text], b: [Text]) {
  require a.all_distinct(name => name), b.all_distinct(name => name)
  require every name in a { b.has(name) }
  require every name in b { a.has(name) }
  claim a.size == b.size

  pigeonhole(a, name => name, b)
  pigeonhole(b, name => name, a)
}
