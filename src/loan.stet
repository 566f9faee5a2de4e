// One loan of one set. Its reels share a due date, and each has its own holder.
import time { Date }
import ./catalog { Holder, ReelSet, Terms }
import ./refusal { Refusal }

// The state of a reel that's out.
pub data Custody { holder: Holder }

pub type Loan {
  pub readonly terms: Terms,
  pub readonly due: Date,
  pub readonly out: Map<Text, Custody>,  // by part, for the parts that aren't back yet
}

pub fn Loan.new(set: ReelSet, holder: Holder, today: Date) -> Loan {
  claim if succeeds { time.days_between(today, result.due) == set.terms.days }
  claim if succeeds {
    every part: Text {
      result.holder_of(part) == if set.parts.has(part) { some(holder) } else { none }
    }
  }

  due = days_after(today, set.terms.days) else fail Refusal.past_calendar
  var out = Map<Text, Custody>()
  for part in set.parts { out[part] = Custody { holder } }
  Loan { terms: set.terms, due, out }
}

// Returns none if the part isn't out.
pub fn Loan.holder_of(self, part: Str) -> Holder? { @out.get(part)?.holder }

pub fn Loan.take_back(edit self, parts: [Text]) {
  claim succeeds == parts.all(part => (old @out).has(part))
  claim if succeeds {
    every part: Text {
      @out.get(part) == if parts.has(part) { none } else { (old @out).get(part) }
    }
  }

  for part in parts { _ = @custody_of(part) }
  @out.retain((part, _) => not parts.has(part))
}

fn Loan.custody_of(self, part: Str) -> read Custody {
  @out.get(part) else fail Refusal.already_back(part)
}

// Returns none if that's past the end of the calendar.
fn days_after(date: Date, days: Int) -> Date? {
  claim if result is some(later) { time.days_between(date, later) == days }

  proof time.date_round_trip_from_day(date.day_number() + days)
  date.plus_days(days)
}
