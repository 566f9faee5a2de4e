// Who is waiting for each set, and whose turn it is to collect one that's on the shelf.
import time { Date }
import ./catalog { Catalog, Holder }
import ./closures { ClosedDays }

pub data Reservation { holder: Holder, is_urgent: Bool }

// A set is kept for this borrower through this day.
pub data Turn { borrower: Text, until: Date }

Turn is Shown {
  fn text(self) -> Text { "kept for {@borrower} until {@until}" }
}

pub type Queues {
  pub readonly waiting: Map<Text, List<Reservation>> = Map(),  // by set, if anyone waits for it
  pub readonly turns: Map<Text, Turn> = Map(),  // by set, if it's also on the shelf
  none_ends_before: Date = end_of_calendar,  // spares most days a look at every turn
}
  claim every _, turn in @turns { turn.until >= @none_ends_before }
  claim every _, queue in @waiting { not queue.is_empty() }
  claim every _, queue in @waiting { is_in_order(queue) }

// Nobody is in the queue twice, and the urgent reservations come first.
spec fn is_in_order(queue: [Reservation]) -> Bool {
  every later in 0..queue.size {
    every earlier in 0..later {
      queue[earlier].holder.borrower != queue[later].holder.borrower
        and (queue[earlier].is_urgent or not queue[later].is_urgent)
    }
  }
}

pub fn Queues.new() -> Queues { Queues {} }

const nobody = List<Reservation>()

// Returns a set's queue, from the front.
pub fn Queues.of(self, set: Str) -> read List<Reservation> { @waiting.get(set) else nobody }

// Returns the borrower at the front of a set's queue.
pub fn Queues.first_for(self, set: Str) -> Text? { @of(set).first()?.holder.borrower }

pub fn Queues.reservation_of(self, set: Str, borrower: Str) -> read Reservation? {
  @of(set).first_where(each => each.holder.borrower == borrower)
}

// An urgent reservation goes behind the other urgent ones, and replaces its borrower's ordinary
// one.
internal fn Queues.join(edit self, set: Str, reservation: Reservation) {
  proved require every each in @of(set) {
    each.holder.borrower != reservation.holder.borrower
      or reservation.is_urgent and not each.is_urgent
  }

  claim @of(set) == with_reservation((old self).of(set), reservation)
  claim @differs_only_in_queue(old self, set)

  edit queue = @waiting.get_or_insert(set, [])
  if reservation.is_urgent {
    queue.retain(each => each.holder.borrower != reservation.holder.borrower)
    place = queue.partition_point(each => each.is_urgent)
    proof urgent_ones_end_at(queue, place)
    queue.insert(place, reservation)
  } else {
    queue.push(reservation)
  }
}

internal fn Queues.leave(edit self, set: Str, borrower: Str) {
  claim @of(set) == without((old self).of(set), borrower)
  claim @differs_only_in_queue(old self, set)

  edit queue = @waiting.get(set) else return
  queue.retain(each => each.holder.borrower != borrower)
  if queue.is_empty() { @waiting.swap_remove(set) }
}

// Keeps a set that's on the shelf for the first in its queue. A turn that's theirs already goes on.
internal fn Queues.update_turn(
  edit self,
  set: Str,
  is_out: Bool,
  today: Date,
  catalog: Catalog,
  closed: ClosedDays,
) {
  proved require closed.follows(catalog.closures, today)
  claim identical(@waiting, old @waiting)
  claim every other: Text { other == set or @turns.get(other) == (old @turns).get(other) }
  claim @turns.get(set)?.borrower == if is_out { none } else { @first_for(set) }
  claim if @turns.get(set) is some(turn) {
    if (old @turns).get(set) is some(was) and was.borrower == turn.borrower {
      turn == was
    } else {
      is_whole_turn(today, turn.until, catalog)
    }
  }

  if not is_out and @first_for(set) is some(borrower) {
    if @turns.get(set)?.borrower != borrower {
      until = end_of_turn(today, catalog, closed)
      @turns[set] = Turn { borrower, until }
      @none_ends_before = min(@none_ends_before, until)
    }
  } else {
    @turns.swap_remove(set)
  }
}

// Drops each reservation whose whole turn is over before `date`. It takes in each announcement on
// its day, so that no turn that starts earlier goes by it.
internal fn Queues.advance(
  edit self,
  today: Date,
  date: Date,
  catalog: Catalog,
  edit closed: ClosedDays,
) {
  proved require today <= date and closed.follows(catalog.closures, today)
  proved require every set, turn in @turns {
    @first_for(set) == turn.borrower and turn.until >= today
  }

  claim every set: Text { @has_lapsed(old self, set, date, catalog) }
  claim closed.follows(catalog.closures, date)

  spec var lapsed_by = today
  spec var announced_by = today
  while closed.next_announcement() is some(announced) and announced <= date {
    invariant lapsed_by <= announced_by <= date and time.days_between(lapsed_by, announced_by) <= 1
    invariant closed.follows(catalog.closures, announced_by)
    invariant every set, turn in @turns {
      @first_for(set) == turn.borrower and turn.until >= lapsed_by
    }

    invariant every set: Text { @has_lapsed(old self, set, lapsed_by, catalog) }

    eve = announced.plus_days(-1) else panic("it's announced after today")
    prove announced > announced_by
    prove every start: Date {
      if lapsed_by < start <= eve { closed.follows(catalog.closures, start) }
    } by {
      closures.holds_until_announcement(closed, catalog.closures, announced_by, start)
    }

    spec before = self
    @lapse_before(eve, catalog, closed)
    prove every set: Text { @has_lapsed(old self, set, eve, catalog) } by {
      lapses_add_up(old self, before, self, set, lapsed_by, eve, catalog)
    }

    closed.advance_to(announced)
    spec lapsed_by = eve
    spec announced_by = announced
  }

  prove every start: Date {
    if lapsed_by < start <= date { closed.follows(catalog.closures, start) }
  } by {
    closures.holds_until_announcement(closed, catalog.closures, announced_by, start)
  }

  proof closures.holds_until_announcement(closed, catalog.closures, announced_by, date)
  spec before = self
  @lapse_before(date, catalog, closed)
  prove every set: Text { @has_lapsed(old self, set, date, catalog) } by {
    lapses_add_up(old self, before, self, set, lapsed_by, date, catalog)
  }
}

// Does that for a run of days on which nothing more is announced.
fn Queues.lapse_before(edit self, date: Date, catalog: Catalog, closed: ClosedDays) {
  proved require every _, turn in @turns { holds_after(closed, turn.until, date, catalog) }
  proved require every set, turn in @turns { @first_for(set) == turn.borrower }
  claim every set: Text { @has_lapsed(old self, set, date, catalog) }

  if date <= @none_ends_before { return }

  var ended = Set<Text>()
  for set, turn in @turns {
    invariant every each: Text {
      ended.has(each)
        == (not _rest.has(each) and @turns.get(each) is some(its) and its.until < date)
    }

    if turn.until < date { ended.add(set) }
  }

  for set in ended {
    invariant every each: Text {
      if ended.has(each) and not _rest.has(each) {
        @has_lapsed(old self, each, date, catalog)
      } else {
        @agrees_on(old self, each)
      }
    }

    @pass_turn_on(set, date, catalog, closed)
  }

  @none_ends_before = @turns.map((_, turn) => turn.until).min() else end_of_calendar
}

fn Queues.pass_turn_on(edit self, set: Str, date: Date, catalog: Catalog, closed: ClosedDays) {
  proved require @turns.has(set) and @waiting.has(set)
  proved require holds_after(closed, @turns[set].until, date, catalog)
  claim @has_lapsed(old self, set, date, catalog)
  claim every other: Text { other == set or @agrees_on(old self, other) }

  edit queue = @waiting[set]
  var lapsed = 0, until = @turns[set].until
  while lapsed < queue.size and until < date {
    invariant 0 <= lapsed <= queue.size
    invariant until >= @turns[set].until
    invariant until == end_after(@turns[set].until, lapsed, catalog)
    invariant every ahead in 0..lapsed { end_after(@turns[set].until, ahead, catalog) < date }

    lapsed += 1
    until = end_of_turn(until.plus_days(1) else panic("there's a later date"), catalog, closed)
  }

  queue.remove_range(0, lapsed)
  if queue.first() is some(next) {
    @turns[set] = Turn { borrower: next.holder.borrower, until }
  } else {
    @waiting.swap_remove(set)
    @turns.swap_remove(set)
  }
}

const end_of_calendar = Date { year: 9999, month: 12, day: 31 }

// Returns the last day of a turn that starts on `start`.
fn end_of_turn(start: Date, catalog: Catalog, closed: ClosedDays) -> Date {
  proved require closed.follows(catalog.closures, start)
  claim is_whole_turn(start, result, catalog)
  claim result == last_day_of_turn(start, catalog)

  // No turn ends while the desk is known to be shut, unless it never opens again.
  claim if catalog.is_closed(result, start) {
    every day: Date { day < result or catalog.is_closed(day, start) }
  }

  closed.open_day_after(start, catalog.policy_on(start).pickup) else end_of_calendar
}

// The turn ends on the first open day that's at least `pickup` days after its start, or else with
// the calendar. It goes by the closures that were announced by its start.
pub spec fn is_whole_turn(start: Date, until: Date, catalog: Catalog) -> Bool {
  pickup = catalog.policy_on(start).pickup
  may_end = time.days_between(start, until) >= pickup and not catalog.is_closed(until, start)
  (may_end or until == Date { year: 9999, month: 12, day: 31 }) and every day: Date {
    if time.days_between(start, day) >= pickup and day < until { catalog.is_closed(day, start) }
  }
}

// The last day of someone's turn, if the first turn ends on `first` and none of the reservations
// that are `ahead` of theirs is collected.
spec fn end_after(first: Date, ahead: Int, catalog: Catalog) -> Date {
  if ahead <= 0 { return first }
  previous = end_after(first, ahead - 1, catalog)
  start = previous.plus_days(1) else return previous
  last_day_of_turn(start, catalog)
}

spec fn last_day_of_turn(start: Date, catalog: Catalog) -> Date {
  opaque

  claim is_whole_turn(start, result, catalog)

  earliest = start.plus_days(catalog.policy_on(start).pickup)
    else Date { year: 9999, month: 12, day: 31 }
  open_or_last_day(earliest, start, catalog)
}

// The first day from `first` that's open as of `today`, or else the calendar's last.
spec fn open_or_last_day(first: Date, today: Date, catalog: Catalog) -> Date {
  decreases time.days_between(first, end_of_calendar)
  claim result >= first and (result == end_of_calendar or not catalog.is_closed(result, today))
  claim every day: Date {
    if first <= day < result { catalog.is_closed(day, today) }
  }

  if not catalog.is_closed(first, today) { return first }
  next = first.plus_days(1) else return first
  open_or_last_day(next, today, catalog)
}

// These are the closed days as of every day after `until`, through `date`.
spec fn holds_after(closed: ClosedDays, until: Date, date: Date, catalog: Catalog) -> Bool {
  every start: Date {
    if until < start <= date { closed.follows(catalog.closures, start) }
  }
}

// Just those whose whole turn was over before `date` have gone, and it's the next one's turn.
pub spec fn Queues.has_lapsed(
  self,
  before: Queues,
  set: Str,
  date: Date,
  catalog: Catalog,
) -> Bool {
  first = before.turns.get(set) else return @agrees_on(before, set)
  gone = before.of(set).size - @of(set).size
  gone >= 0
    and @of(set) == before.of(set)[gone..]
    and (every ahead in 0..gone { end_after(first.until, ahead, catalog) < date })
    and @turns.get(set)?.borrower == @first_for(set)
    and if @turns.get(set) is some(turn) {
      turn.until == end_after(first.until, gone, catalog) and turn.until >= date
    }
}

pub spec fn with_reservation(queue: [Reservation], reservation: Reservation) -> [Reservation] {
  if not reservation.is_urgent { return queue + [reservation] }
  others = without(queue, reservation.holder.borrower)
  others.filter(each => each.is_urgent) + [reservation] + others.filter(each => not each.is_urgent)
}

pub spec fn without(queue: [Reservation], borrower: Str) -> [Reservation] {
  queue.filter(each => each.holder.borrower != borrower)
}

pub spec fn Queues.agrees_on(self, other: Queues, set: Str) -> Bool {
  @waiting.get(set) == other.waiting.get(set) and @turns.get(set) == other.turns.get(set)
}

spec fn Queues.differs_only_in_queue(self, before: Queues, set: Str) -> Bool {
  identical(@turns, before.turns)
    and every other: Text { other == set or @agrees_on(before, other) }
}

// Letting days pass in two steps is the same as in one.
internal proof fn lapses_add_up(
  first: Queues,
  second: Queues,
  third: Queues,
  set: Text,
  earlier: Date,
  later: Date,
  catalog: Catalog,
) {
  require earlier <= later
  require second.has_lapsed(first, set, earlier, catalog)
  require third.has_lapsed(second, set, later, catalog)
  claim third.has_lapsed(first, set, later, catalog)

  if first.turns.get(set) is some(turn) and second.turns.get(set) is some(next) {
    gone = first.of(set).size - second.of(set).size
    more = second.of(set).size - third.of(set).size
    prove every ahead in gone..gone + more { end_after(turn.until, ahead, catalog) < later } by {
      turns_add_up(turn.until, gone, ahead - gone, catalog)
    }

    turns_add_up(turn.until, gone, more, catalog)
  }
}

proof fn turns_add_up(first: Date, gone: Int, more: Int, catalog: Catalog) {
  require gone >= 0 and more >= 0
  claim end_after(end_after(first, gone, catalog), more, catalog)
    == end_after(first, gone + more, catalog)

  if more > 0 { turns_add_up(first, gone, more - 1, catalog) }
}

proof fn urgent_ones_end_at(queue: [Reservation], place: Int) {
  require 0 <= place <= queue.size
  require every at, each in queue { each.is_urgent == (at < place) }
  claim queue.filter(each => each.is_urgent) == queue[..place]
  claim queue.filter(each => not each.is_urgent) == queue[place..]

  if not queue.is_empty() {
    urgent_ones_end_at(queue[..queue.size - 1], min(place, queue.size - 1))
  }
}
