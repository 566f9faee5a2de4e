// The policy on late reels and turns, and how it changes over time.
import time { Date }
import ./catalog_error { CatalogError }
import ./numbers { Count, Positive }
import ./timeline { Timeline }

// The numbers that are in force on one day.
pub data Policy {
  recall_notice: Count = 2,     // the days that a recall leaves for bringing a set back
  final_notice: Positive = 14,  // the days late at which the last warning is given
  lost: Positive = 30,          // the days late at which a reel is declared lost
  late_sets: Positive = 3,      // how many late sets block a production
  pickup: Count = 3,            // how many days after its start a turn to collect a set can end
} where final_notice < lost

// The part of the policy that a loan keeps from its checkout.
pub data LoanPolicy { recall_notice: Count, final_notice: Positive, lost: Positive }
  where final_notice < lost

pub fn Policy.for_loan(self) -> LoanPolicy {
  claim result.recall_notice == @recall_notice
  claim result.final_notice == @final_notice and result.lost == @lost

  LoanPolicy { recall_notice: @recall_notice, final_notice: @final_notice, lost: @lost }
}

pub type PolicyNumber =
  | recall_notice(Count)
  | final_notice(Positive)
  | lost(Positive)
  | late_sets(Positive)
  | pickup(Count)

// Each number has its own dates. They may be added in any order, so they're only compared once a
// catalog is given the whole schedule.
pub type PolicySchedule {
  defaults: Policy,
  recall_notice: Timeline<Count> = Timeline(),
  final_notice: Timeline<Positive> = Timeline(),
  lost: Timeline<Positive> = Timeline(),
  late_sets: Timeline<Positive> = Timeline(),
  pickup: Timeline<Count> = Timeline(),
}

// From this date, or from the start, a reel would be declared lost without a final notice.
pub data NoFinalNotice { from: Date?, final_notice: Int, lost: Int }

NoFinalNotice is Shown {
  fn text(self) -> Text {
    rule = "final-notice ({@final_notice}) has to be less than lost ({@lost})"
    if @from is some(date) { "from {date}, {rule}" } else { rule }
  }
}

pub fn PolicySchedule.new(defaults: Policy = Policy {}) -> PolicySchedule {
  PolicySchedule { defaults }
}

// A dated number holds from that day until its next date, and an undated one until its first.
pub fn PolicySchedule.add(edit self, number: PolicyNumber, from: Date? = none) fails CatalogError {
  spec was = old self
  claim if succeeds { @is_with(was, number, from) } else { identical(self, was) }
  claim succeeds == not was.has(number, from)

  // The past stays as it was.
  claim every day: Date {
    if from is some(date) and day < date and was.gives_notice(day) {
      @gives_notice(day) and @on(day) == was.on(day)
    }
  }

  is_new = match number {
    :recall_notice(days) => @recall_notice.add(days, from)
    :final_notice(days) => @final_notice.add(days, from)
    :lost(days) => @lost.add(days, from)
    :late_sets(count) => @late_sets.add(count, from)
    :pickup(days) => @pickup.add(days, from)
  }

  if not is_new { fail CatalogError.repeated_policy(from) }
}

internal fn PolicySchedule.on(self, day: Date) -> Policy {
  proved require @gives_notice(day)

  Policy {
    recall_notice: @recall_notice.on(day) else @defaults.recall_notice,
    final_notice: @final_notice.on(day) else @defaults.final_notice,
    lost: @lost.on(day) else @defaults.lost,
    late_sets: @late_sets.on(day) else @defaults.late_sets,
    pickup: @pickup.on(day) else @defaults.pickup,
  }
}

// Fails for the first day that has no final notice.
internal fn PolicySchedule.check(self) fails NoFinalNotice {
  claim succeeds == @is_valid()

  @check_from(none, @final_notice.undated, @lost.undated)
  for date in (@final_notice.dates() + @lost.dates()).sorted() {
    @check_from(date, @final_notice.on(date), @lost.on(date))
  }

  prove every day: Date { @gives_notice(day) } by { other_days_follow(self, day) }
}

fn PolicySchedule.check_from(self, from: Date?, given_notice: Positive?, given_lost: Positive?) {
  final_notice = given_notice else @defaults.final_notice
  lost = given_lost else @defaults.lost
  if final_notice >= lost { fail NoFinalNotice { from, final_notice, lost } }
}

// The number has been added to its own timeline, and the others are as they were.
spec fn PolicySchedule.is_with(
  self,
  was: PolicySchedule,
  number: PolicyNumber,
  from: Date?,
) -> Bool {
  match number {
    :recall_notice(days) => @recall_notice.is_with(was.recall_notice, days, from)
      and identical(self, PolicySchedule { ..was, recall_notice: @recall_notice })
    :final_notice(days) => @final_notice.is_with(was.final_notice, days, from)
      and identical(self, PolicySchedule { ..was, final_notice: @final_notice })
    :lost(days) =>
      @lost.is_with(was.lost, days, from) and identical(self, PolicySchedule { ..was, lost: @lost })
    :late_sets(count) => @late_sets.is_with(was.late_sets, count, from)
      and identical(self, PolicySchedule { ..was, late_sets: @late_sets })
    :pickup(days) => @pickup.is_with(was.pickup, days, from)
      and identical(self, PolicySchedule { ..was, pickup: @pickup })
  }
}

spec fn PolicySchedule.has(self, number: PolicyNumber, from: Date?) -> Bool {
  match number {
    :recall_notice(_) => @recall_notice.has(from)
    :final_notice(_) => @final_notice.has(from)
    :lost(_) => @lost.has(from)
    :late_sets(_) => @late_sets.has(from)
    :pickup(_) => @pickup.has(from)
  }
}

pub spec fn PolicySchedule.is_valid(self) -> Bool {
  opaque
  @gives_notice_at_first() and every day: Date { @gives_notice(day) }
}

spec fn PolicySchedule.gives_notice_at_first(self) -> Bool {
  (@final_notice.undated else @defaults.final_notice) < (@lost.undated else @defaults.lost)
}

spec fn PolicySchedule.gives_notice(self, day: Date) -> Bool {
  (@final_notice.on(day) else @defaults.final_notice) < (@lost.on(day) else @defaults.lost)
}

// Any other day has the numbers of the last date before it.
proof fn other_days_follow(schedule: PolicySchedule, day: Date) {
  require schedule.gives_notice_at_first()
  require every date in schedule.final_notice.dates() { schedule.gives_notice(date) }
  require every date in schedule.lost.dates() { schedule.gives_notice(date) }
  claim schedule.gives_notice(day)

  if last_by(schedule.final_notice.dates() + schedule.lost.dates(), day) is some(last) {
    timeline.holds_between_dates(schedule.final_notice, last, day)
    timeline.holds_between_dates(schedule.lost, last, day)
  }
}

// The latest of the dates that isn't after the day.
spec fn last_by(dates: [Date], day: Date) -> Date? {
  claim if result is some(last) { dates.has(last) and last <= day }
  claim every date in dates { date > day or result is some(last) and date <= last }

  date = dates.last() else return none
  rest = last_by(dates[..dates.size - 1], day)
  if date > day or rest is some(other) and other > date { rest } else { date }
}
