// One loan of one set. Its reels share a due date, and each has its own holder.
import time { Date }
import ./catalog { Holder, ReelSet, Terms }
import ./refusal { Refusal }

// The state of a reel that's out.
pub data Custody {
  holder: Holder,
  offered_to: Text? = none,  // the borrower who has yet to confirm a handover
}

pub type Loan {
  pub readonly terms: Terms,
  pub readonly due: Date,
  pub readonly out: Map<Text, Custody>,  // by part, for the parts that aren't back yet
}

pub fn Loan.new(set: ReelSet, holder: Holder, today: Date) -> Loan {
  claim if succeeds { time.days_between(today, result.due) == set.terms.days }
  claim if succeeds {
    every part: Text {
      result.out.get(part) == if set.parts.has(part) { some(Custody { holder }) } else { none }
    }
  }

  due = days_after(today, set.terms.days) else fail Refusal.past_calendar
  var out = Map<Text, Custody>()
  for part in set.parts { out[part] = Custody { holder } }
  Loan { terms: set.terms, due, out }
}

// Returns none if the part isn't out.
pub fn Loan.holder_of(self, part: Str) -> Holder? { @out.get(part)?.holder }

pub fn Loan.hand_over(edit self, parts: [Text], giver: Str, recipient: Str) {
  claim if succeeds {
    @is_update_of(old self, parts, was => Custody { ..was, offered_to: recipient })
  }

  claim if succeeds {
    every part in parts { (old self).holder_of(part)?.borrower == giver }
  }

  if giver == recipient { fail Refusal.handover_to_self }
  for part in parts {
    custody = @custody_of(part)
    if custody.holder.borrower != giver { fail Refusal.held_by(part, custody.holder.borrower) }
    if custody.offered_to is some(other) { fail Refusal.offered_to(part, other) }
  }

  @update(parts, custody => Custody { ..custody, offered_to: recipient })
}

pub fn Loan.confirm(edit self, parts: [Text], recipient: Holder) {
  claim if succeeds {
    @is_update_of(old self, parts, _ => Custody { holder: recipient })
  }

  claim succeeds
    == parts.all(part => (old @out).get(part) is some(was) and was.offered_to == recipient.borrower)

  for part in parts {
    expected = @custody_of(part).offered_to else fail Refusal.not_offered(part)
    if expected != recipient.borrower { fail Refusal.offered_to(part, expected) }
  }

  @update(parts, _ => Custody { holder: recipient })
}

pub fn Loan.cancel_handover(edit self, parts: [Text]) {
  claim if succeeds {
    @is_update_of(old self, parts, was => Custody { ..was, offered_to: none })
  }

  for part in parts {
    if @custody_of(part).offered_to is none { fail Refusal.not_offered(part) }
  }

  @update(parts, custody => Custody { ..custody, offered_to: none })
}

pub fn Loan.take_back(edit self, parts: [Text]) {
  claim succeeds == parts.all(part => (old @out).has(part))
  claim if succeeds {
    every part: Text {
      @out.get(part) == if parts.has(part) { none } else { (old @out).get(part) }
    }
  }

  for part in parts { _ = @custody_of(part) }
  @out.retain((part, _) => not parts.has(part))
}

fn Loan.update(edit self, parts: [Text], change: pure fn(Custody) -> Custody) {
  claim @is_update_of(old self, parts, change)

  for part, edit custody in @out {
    if parts.has(part) { custody = change(custody) }
  }
}

// The change has been made to each of these parts, and everything else is as it was.
spec fn Loan.is_update_of(
  self,
  before: Loan,
  parts: [Text],
  change: pure fn(Custody) -> Custody,
) -> Bool {
  identical(self, Loan { ..before, out: @out }) and every part: Text {
    @out.get(part)
      == before.out.get(part).map(was => if parts.has(part) { change(was) } else { was })
  }
}

fn Loan.custody_of(self, part: Str) -> read Custody {
  @out.get(part) else fail Refusal.already_back(part)
}

// Returns none if that's past the end of the calendar.
fn days_after(date: Date, days: Int) -> Date? {
  claim if result is some(later) { time.days_between(date, later) == days }

  proof time.date_round_trip_from_day(date.day_number() + days)
  date.plus_days(days)
}
