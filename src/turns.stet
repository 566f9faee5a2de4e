// How long a set on the shelf is kept for the first in its queue.
import time { Date }
import ./catalog { Catalog }
import ./closures { ClosedDays }

// A set is kept for this borrower through this day.
pub data Turn { borrower: Text, until: Date }

Turn is Shown {
  fn text(self) -> Text { "kept for {@borrower} until {@until}" }
}

pub const end_of_calendar = Date { year: 9999, month: 12, day: 31 }

// Returns the last day of a turn that starts on `start`. This is the only function here that runs.
pub fn last_day(start: Date, catalog: Catalog, closed: ClosedDays) -> Date {
  proved require closed.follows(catalog.closures, start)
  claim is_whole_turn(start, result, catalog)
  claim result == search_day_by_day(start, start, catalog)

  // No turn ends while the desk is known to be shut, unless it never opens again.
  claim if catalog.is_closed(result, start) {
    every day: Date { day < result or catalog.is_closed(day, start) }
  }

  closed.open_day_after(start, catalog.policy_on(start).pickup) else end_of_calendar
}

// The rule: a turn lasts until the first day that it may end on, or else until there are no more
// days. It doesn't use `end_of_calendar`, so that a slip in that constant would fail the proof.
pub spec fn is_whole_turn(start: Date, until: Date, catalog: Catalog) -> Bool {
  (may_end_on(start, until, catalog) or until.plus_days(1) is none)
    and every day: Date { day >= until or not may_end_on(start, day, catalog) }
}

// The day is at least `pickup` days after the turn's start, and is open by the closures that were
// announced by that start.
spec fn may_end_on(start: Date, day: Date, catalog: Catalog) -> Bool {
  time.days_between(start, day) >= catalog.policy_on(start).pickup
    and not catalog.is_closed(day, start)
}

// Finds a turn's last day by trying each one from `first`. The rule can only judge a date that it's
// given, and `kept_until_after` needs the date itself, to start the next turn from.
spec fn search_day_by_day(start: Date, first: Date, catalog: Catalog) -> Date {
  opaque

  decreases time.days_between(first, end_of_calendar)
  claim result >= first and (may_end_on(start, result, catalog) or result.plus_days(1) is none)
  claim every day: Date {
    if first <= day < result { not may_end_on(start, day, catalog) }
  }

  if may_end_on(start, first, catalog) { return first }
  next = first.plus_days(1) else return first
  search_day_by_day(start, next, catalog)
}

// The day that a set is kept until once that many turns in a row have lapsed, if the first of them
// ended on `first`. Each turn starts on the day after the last one ends.
pub spec fn kept_until_after(first: Date, lapses: Int, catalog: Catalog) -> Date {
  if lapses <= 0 { return first }
  previous = kept_until_after(first, lapses - 1, catalog)
  start = previous.plus_days(1) else return previous
  search_day_by_day(start, start, catalog)
}
