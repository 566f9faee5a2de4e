// The days on which the desk is closed.
import time { Date, DayNumber }
import ./numbers { Count }

// The desk is closed on both `first` and `last`, and on every day between them.
pub data Closure { first: Date, last: Date, announced: Date } where first <= last

// One of the closures that were announced on or before `today` covers the day.
pub spec fn is_closed(closures: [Closure], day: Date, today: Date) -> Bool {
  any closure in closures {
    closure.announced <= today and closure.first <= day <= closure.last
  }
}

// Closed days in a row, by their day numbers.
data Run { first: DayNumber, last: DayNumber } where first <= last

// The days that have been announced as closed so far. Closures that touch or overlap are joined, so
// one search finds the next open day, however many there are and however long they last.
pub type ClosedDays {
  runs: List<Run> = [],                     // in order, with an open day between any two
  pub readonly unannounced: List<Closure>,  // with the next to be announced last
}
  claim every later in 0..@runs.size {
    every earlier in 0..later { @runs[earlier].last + 1 < @runs[later].first }
  }
  claim every later in 0..@unannounced.size {
    every earlier in 0..later {
      @unannounced[earlier].announced >= @unannounced[later].announced
    }
  }

pub fn ClosedDays.new(closures: [Closure], today: Date) -> ClosedDays {
  claim result.follows(closures, today)

  // Those that are announced together are taken in by date, so that few runs have to move along.
  unannounced = closures.sorted_by(each => (-each.announced.day_number(), -each.first.day_number()))
  var closed = ClosedDays { unannounced }
  closed.advance_to(today)
  closed
}

pub fn ClosedDays.next_announcement(self) -> Date? {
  claim every closure in @unannounced { result is some(next) and next <= closure.announced }
  claim if result is some(next) {
    any closure in @unannounced { closure.announced == next }
  }

  // The closed days stay the same until then.
  claim every closures: List<Closure> {
    every today: Date {
      every later: Date {
        if @follows(closures, today)
            and today <= later
            and not (result is some(next) and next <= later) {
          @follows(closures, later)
        }
      }
    }
  }

  @unannounced.last()?.announced
}

// Takes in the closures that are announced on or before a date.
pub fn ClosedDays.advance_to(edit self, date: Date) {
  claim every day: Date {
    @has(day) == ((old self).has(day) or is_closed(old @unannounced, day, date))
  }

  claim every closure: Closure {
    @unannounced.has(closure) == ((old @unannounced).has(closure) and closure.announced > date)
  }

  claim every closures: List<Closure> {
    every today: Date {
      if today <= date and (old self).follows(closures, today) { @follows(closures, date) }
    }
  }

  while @unannounced.last() is some(next) and next.announced <= date {
    invariant @unannounced == (old @unannounced)[..@unannounced.size]
    invariant every at in @unannounced.size..(old @unannounced).size {
      (old @unannounced)[at].announced <= date
    }

    @add(next)
    _ = @unannounced.pop()
  }
}

fn ClosedDays.add(edit self, closure: Closure) {
  claim every day: Date {
    @has(day) == ((old self).has(day) or closure.first <= day <= closure.last)
  }

  claim @unannounced == old @unannounced

  var joined = Run { first: closure.first.day_number(), last: closure.last.day_number() }
  start = @runs.partition_point(run => run.last + 1 < joined.first)
  end = @runs.partition_point(run => run.first <= joined.last + 1)
  if start < end {
    joined = Run {
      first: min(joined.first, @runs[start].first),
      last: max(joined.last, @runs[end - 1].last),
    }
  }

  @runs.remove_range(start, end)
  @runs.insert(start, joined)
}

// Returns the first open day that's at least `days` after `start`, or none if the calendar has no
// such day.
pub fn ClosedDays.open_day_after(self, start: Date, days: Count) -> Date? {
  claim (result is not none) == @has_open_day(start, days)
  claim if result is some(due) { @is_first_open(start, days, due) }

  date = try start.plus_days(days)
  number = date.day_number()
  run = @runs.get(@runs.partition_point(each => each.last < number)) else return date
  if number < run.first { date } else { Date.from_day_number(run.last).plus_days(1) }
}

pub spec fn ClosedDays.has(self, day: Date) -> Bool {
  any run in @runs { run.first <= day.day_number() <= run.last }
}

// It has the days that were closed as of `today`, and the closures that are still to come.
pub spec fn ClosedDays.follows(self, closures: [Closure], today: Date) -> Bool {
  (every day: Date { @has(day) == is_closed(closures, day, today) }) and every closure: Closure {
    @unannounced.has(closure) == (closures.has(closure) and closure.announced > today)
  }
}

// Some open day is at least `days` after `start`.
pub spec fn ClosedDays.has_open_day(self, start: Date, days: Int) -> Bool {
  any day: Date { time.days_between(start, day) >= days and not @has(day) }
}

// No open day before `due` is at least `days` after `start`.
pub spec fn ClosedDays.skips_no_open_day(self, start: Date, days: Int, due: Date) -> Bool {
  every day: Date {
    if time.days_between(start, day) >= days and day < due { @has(day) }
  }
}

// `due` is the first open day that's at least `days` after `start`.
pub spec fn ClosedDays.is_first_open(self, start: Date, days: Int, due: Date) -> Bool {
  time.days_between(start, due) >= days and not @has(due) and @skips_no_open_day(start, days, due)
}
