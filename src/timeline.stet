// A value that changes on given dates, such as a borrowing period.
import time { Date }

data Change<T> { from: Date, value: T }

pub type Timeline<T> {
  pub readonly undated: T? = none,  // holds until the first change
  changes: List<Change<T>> = [],
}
  claim every later in 0..@changes.size {
    every earlier in 0..later { @changes[earlier].from < @changes[later].from }
  }

pub fn Timeline.new<T: Copy + Owned>() -> Timeline<T> {
  claim every from: Date? { not result.has(from) }
  claim every day: Date { result.on(day) is none }

  Timeline {}
}

// Returns the value that's in force on a day.
pub fn Timeline.on<T: Copy + Owned>(self, day: Date) -> read T? {
  claim if @is_latest(none, day) { identical(result, @undated) }
  claim every change in @changes {
    if @is_latest(change.from, day) { identical(result, some(change.value)) }
  }

  begun = @changes.partition_point(change => change.from <= day)
  if begun == 0 { @undated } else { @changes[begun - 1].value }
}

// Says whether the undated value, or one that has come into force by that day, meets a condition.
pub fn Timeline.any_up_to<T: Copy + Owned>(self, day: Date, condition: pure fn(T) -> Bool) -> Bool {
  claim result
    == (@undated is some(first) and condition(first) or any earlier: Date {
      earlier <= day and @on(earlier) is some(value) and condition(value)
    })

  if @undated is some(value) and condition(value) { return true }

  // The latest value is the likeliest to be asked about.
  begun = @changes.partition_point(change => change.from <= day)
  @changes[..begun].find_last_where(change => condition(change.value)) is not none
}

pub fn Timeline.dates(self) -> List<Date> { @changes.map(change => change.from) }

internal fn Timeline.changes_on<T: Copy + Owned>(self, date: Date) -> Bool {
  claim result == @has(date)

  @changes.get(@changes.partition_point(change => change.from < date))?.from == date
}

// Adds a value from a date, or else the undated one. Returns false if there already is one.
pub fn Timeline.add<T: Copy + Owned>(edit self, value: T, from: Date?) -> Bool {
  claim result == not (old self).has(from)
  claim if result { @is_with(old self, value, from) } else { identical(self, old self) }
  claim if from is not none { identical(@undated, old @undated) }

  date = from else {
    if @undated is not none { return false }
    @undated = value
    return true
  }

  at = @changes.partition_point(change => change.from < date)
  if @changes.get(at)?.from == date { return false }
  @changes.insert(at, Change { from: date, value })
  true
}

// The value is in force from its date until the next date, and every other day is as it was.
pub spec fn Timeline.is_with<T: Copy + Owned>(
  self,
  before: Timeline<T>,
  value: T,
  from: Date?,
) -> Bool {
  (every each: Date? { @has(each) == (each == from or before.has(each)) }) and every day: Date {
    identical(@on(day), if before.is_latest(from, day) { some(value) } else { before.on(day) })
  }
}

pub spec fn Timeline.has(self, from: Date?) -> Bool {
  if from is some(date) {
    any change in @changes { change.from == date }
  } else {
    @undated is not none
  }
}

// By that day, `from` has come and no later change has.
spec fn Timeline.is_latest(self, from: Date?, day: Date) -> Bool {
  if from is some(date) {
    date <= day and every change in @changes { not (date < change.from <= day) }
  } else {
    every change in @changes { day < change.from }
  }
}

pub proof fn holds_between_dates<T: Copy + Owned>(timeline: Timeline<T>, first: Date, last: Date) {
  require first <= last, every date in timeline.dates() { not (first < date <= last) }
  claim identical(timeline.on(first), timeline.on(last))
}
