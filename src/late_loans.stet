// An index of the loans that are late on one day, by party. With it, looking for a block only
// visits the loans that cause one, however many others a party has.
part proofs/late_loans

import sorted { SortedMap }
import time { Date }
import ./blocks { cause_from_count, cause_from_loan, is_blocked, is_enough_to_block, is_late_with }
import ./loan { Loan }
import ./numbers { Positive }
import ./party { Party }
import ./party_index { PartyIndex }
import ./refusal { Block, Cause }

pub type LateLoans {
  counted: PartyIndex = PartyIndex(),  // the late sets that count against each party
  blocking: PartyIndex = PartyIndex(),  // those that are enough to block it
  next_stages: SortedMap<(Date, Text), ()> = SortedMap.new(),  // when each set is to be filed again
}
  claim @next_stages.is_valid()

pub fn LateLoans.new() -> LateLoans { LateLoans {} }

// Files a loan as it stands today.
pub fn LateLoans.add(edit self, set: Text, loan: Loan, today: Date) {
  proved require @lacks(set)
  claim @has_filed(set, loan, today)
  claim every other: Text { other == set or @agrees_on(old self, other) }

  if loan.next_stage_on(today) is some(date) { _ = @next_stages.put((date, set), ()) }
  if loan.days_late(today) <= 0 { return }

  parties = loan.answerable_parties().keys()
  @counted.add(set, parties)
  @blocking.add(set, parties.filter(party => cause_from_loan(party, set, loan, today) is not none))
}

pub fn LateLoans.remove(edit self, set: Text, loan: Loan, today: Date) {
  proved require @has_filed(set, loan, today)
  claim @lacks(set)
  claim every other: Text { other == set or @agrees_on(old self, other) }

  if loan.next_stage_on(today) is some(date) { _ = @next_stages.remove((date, set)) }
  if loan.days_late(today) <= 0 { return }

  parties = loan.answerable_parties().keys()
  @counted.remove(set, parties)
  @blocking.remove(set, parties)
}

// Files each loan again if it reaches another stage after `today`, and by `date`.
pub fn LateLoans.advance(edit self, today: Date, date: Date, loans: Map<Text, Loan>) {
  proved require @follows(loans, today) and today <= date
  claim @follows(loans, date)

  while @next_stages.first() is some(next) and next.key.0 <= date {
    invariant every each: Text {
      if loans.get(each) is some(loan) {
        @has_filed(each, loan, today) or @has_filed(each, loan, date)
      } else {
        @lacks(each)
      }
    }

    set = next.key.1
    @remove(set, loans[set], today)
    @add(set, loans[set], date)
  }
}

// Returns every block on a party. If there are none, it may borrow. `late_limit` is today's number
// of late sets that blocks a production.
pub fn LateLoans.blocks_on(
  self,
  party: Party,
  loans: Map<Text, Loan>,
  today: Date,
  late_limit: Positive,
) -> List<Block> {
  proved require @follows(loans, today)
  claim result.is_empty() == not is_blocked(party, loans, today, late_limit)

  // Nobody is blocked unless they answer for a late reel.
  claim result.is_empty() or any _, loan in loans { is_late_with(party, loan, today) }

  var causes = @causes_from_loans(party, loans, today)
  late_count = @counted.sets_of(party).size
  proof late_sets_are_counted(party, @counted.sets_of(party), loans, today)
  if cause_from_count(party, late_count, late_limit) is some(cause) { causes.push(cause) }
  causes.map(cause => Block { party, cause })
}

// Returns a cause for each loan that's enough to block a party, in order of set.
fn LateLoans.causes_from_loans(
  self,
  party: Party,
  loans: Map<Text, Loan>,
  today: Date,
) -> List<Cause> {
  proved require @follows(loans, today)
  claim result.is_empty() == not any _, loan in loans {
    is_late_with(party, loan, today) and is_enough_to_block(party, loan, today)
  }

  sets = @blocking.sets_of(party).keys().sorted()
  proof blocking_sets_are_listed(self, party, sets, loans, today)
  sets.filter_map(set => cause_from_loan(party, set, loans[set], today))
}

// Each loan is filed as it stands today, and nothing else is.
pub spec fn LateLoans.follows(self, loans: Map<Text, Loan>, today: Date) -> Bool {
  every set: Text {
    if loans.get(set) is some(loan) { @has_filed(set, loan, today) } else { @lacks(set) }
  }
}

spec fn LateLoans.has_filed(self, set: Text, loan: Loan, today: Date) -> Bool {
  (every party: Party {
    @counted.lists(party, set) == is_late_with(party, loan, today)
      and @blocking.lists(party, set)
        == (is_late_with(party, loan, today) and is_enough_to_block(party, loan, today))
  })
    and every date: Date {
      @next_stages.has((date, set)) == (loan.next_stage_on(today) == date)
    }
}

spec fn LateLoans.lacks(self, set: Text) -> Bool {
  (every party: Party {
    not @counted.lists(party, set) and not @blocking.lists(party, set)
  }) and every date: Date { not @next_stages.has((date, set)) }
}

spec fn LateLoans.agrees_on(self, other: LateLoans, set: Text) -> Bool {
  (every party: Party {
    @counted.lists(party, set) == other.counted.lists(party, set)
      and @blocking.lists(party, set) == other.blocking.lists(party, set)
  })
    and every date: Date {
      @next_stages.has((date, set)) == other.next_stages.has((date, set))
    }
}
