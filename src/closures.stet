// The days on which the desk is closed.
import time { Date, DayNumber }

// The desk is closed on both `first` and `last`, and on every day between them.
pub data Closure { first: Date, last: Date, announced: Date } where first <= last

// Closed days in a row, by their day numbers.
data Run { first: DayNumber, last: DayNumber } where first <= last

// The days that have been announced as closed so far. Closures that touch or overlap are joined, so
// one search finds the next open day, however many there are and however long they last.
pub type ClosedDays {
  runs: List<Run> = [],        // in order, with an open day between any two
  unannounced: List<Closure>,  // with the next to be announced last
}

pub fn ClosedDays.new(closures: [Closure], today: Date) -> ClosedDays {
  var closed = ClosedDays { unannounced: closures.sorted_by(each => -each.announced.day_number()) }
  closed.advance_to(today)
  closed
}

// Takes in the closures that are announced on or before a date.
pub fn ClosedDays.advance_to(edit self, date: Date) {
  while @unannounced.last() is some(next) and next.announced <= date {
    @add(next)
    _ = @unannounced.pop()
  }
}

fn ClosedDays.add(edit self, closure: Closure) {
  var joined = Run { first: closure.first.day_number(), last: closure.last.day_number() }
  start = @runs.partition_point(run => run.last + 1 < joined.first)
  end = @runs.partition_point(run => run.first <= joined.last + 1)
  if start < end {
    joined = Run {
      first: min(joined.first, @runs[start].first),
      last: max(joined.last, @runs[end - 1].last),
    }
  }

  @runs.remove_range(start, end)
  @runs.insert(start, joined)
}

// Returns the first open day that's at least `days` after `start`, or none if the calendar has no
// such day.
pub fn ClosedDays.open_day_after(self, start: Date, days: Int) -> Date? {
  date = try start.plus_days(days)
  number = date.day_number()
  run = @runs.get(@runs.partition_point(each => each.last < number)) else return date
  if number < run.first { date } else { Date.from_day_number(run.last).plus_days(1) }
}
