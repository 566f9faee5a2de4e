// Who is waiting for each set, and whose turn it is to collect one that's on the shelf.
part proofs/queues

import time { Date }
import ./catalog { Catalog, Holder }
import ./closures { ClosedDays }
import ./turns { Turn, end_of_calendar, is_whole_turn, kept_until_after }

pub data Reservation { holder: Holder, is_urgent: Bool }

pub type Queues {
  pub readonly waiting: Map<Text, List<Reservation>> = Map(),  // by set, if anyone waits for it
  pub readonly turns: Map<Text, Turn> = Map(),  // by set, if it's also on the shelf
  none_ends_before: Date = end_of_calendar,  // spares most days a look at every turn
}
  claim every _, turn in @turns { turn.until >= @none_ends_before }
  claim every _, queue in @waiting { not queue.is_empty() }
  claim every _, queue in @waiting { is_in_order(queue) }

pub fn Queues.new() -> Queues { Queues {} }

const nobody = List<Reservation>()

// Returns a set's queue, from the front.
pub fn Queues.of(self, set: Str) -> read List<Reservation> { @waiting.get(set) else nobody }

// Returns the borrower at the front of a set's queue.
pub fn Queues.first_for(self, set: Str) -> Text? { @of(set).first()?.holder.borrower }

pub fn Queues.reservation_of(self, set: Str, borrower: Str) -> read Reservation? {
  @of(set).first_where(each => each.holder.borrower == borrower)
}

// An urgent reservation goes behind the other urgent ones, and replaces its borrower's ordinary
// one.
internal fn Queues.join(edit self, set: Str, reservation: Reservation) {
  proved require every each in @of(set) {
    each.holder.borrower != reservation.holder.borrower
      or reservation.is_urgent and not each.is_urgent
  }

  claim @of(set) == with_reservation((old self).of(set), reservation)
  claim @differs_only_in_queue(old self, set)

  edit queue = @waiting.get_or_insert(set, [])
  if reservation.is_urgent {
    queue.retain(each => each.holder.borrower != reservation.holder.borrower)
    place = queue.partition_point(each => each.is_urgent)
    proof urgent_ones_end_at(queue, place)
    queue.insert(place, reservation)
  } else {
    queue.push(reservation)
  }
}

internal fn Queues.leave(edit self, set: Str, borrower: Str) {
  claim @of(set) == without((old self).of(set), borrower)
  claim @differs_only_in_queue(old self, set)

  edit queue = @waiting.get(set) else return
  queue.retain(each => each.holder.borrower != borrower)
  if queue.is_empty() { @waiting.swap_remove(set) }
}

// Keeps a set that's on the shelf for the first in its queue. A turn that's theirs already goes on.
internal fn Queues.update_turn(
  edit self,
  set: Str,
  is_out: Bool,
  today: Date,
  catalog: Catalog,
  closed: ClosedDays,
) {
  proved require closed.follows(catalog.closures, today)
  claim identical(@waiting, old @waiting)
  claim every other: Text { other == set or @turns.get(other) == (old @turns).get(other) }
  claim @turns.get(set)?.borrower == if is_out { none } else { @first_for(set) }
  claim if @turns.get(set) is some(turn) {
    if (old @turns).get(set) is some(was) and was.borrower == turn.borrower {
      turn == was
    } else {
      is_whole_turn(today, turn.until, catalog)
    }
  }

  if not is_out and @first_for(set) is some(borrower) {
    if @turns.get(set)?.borrower != borrower {
      until = turns.last_day(today, catalog, closed)
      @turns[set] = Turn { borrower, until }
      @none_ends_before = min(@none_ends_before, until)
    }
  } else {
    @turns.swap_remove(set)
  }
}

// Moves both the queues and the `closed` days on from `today` to `date`. They have to move in step,
// since a turn that starts on the way goes by just the closures announced by its first day.
internal fn Queues.lapse_and_announce(
  edit self,
  today: Date,
  date: Date,
  catalog: Catalog,
  edit closed: ClosedDays,
) {
  proved require today <= date and closed.follows(catalog.closures, today)
  proved require every set, turn in @turns {
    @first_for(set) == turn.borrower and turn.until >= today
  }

  claim every set: Text { @has_lapsed(old self, set, date, catalog) }
  claim closed.follows(catalog.closures, date)

  spec var lapsed_by = today
  spec var announced_by = today
  while closed.next_announcement() is some(announced) and announced <= date {
    invariant lapsed_by <= announced_by <= date and time.days_between(lapsed_by, announced_by) <= 1
    invariant closed.follows(catalog.closures, announced_by)
    invariant every set, turn in @turns {
      @first_for(set) == turn.borrower and turn.until >= lapsed_by
    }

    invariant every set: Text { @has_lapsed(old self, set, lapsed_by, catalog) }

    eve = announced.plus_days(-1) else panic("it's announced after today")
    @lapse_before(eve, catalog, closed)
    closed.advance_to(announced)

    spec lapsed_by = eve
    spec announced_by = announced
  }

  @lapse_before(date, catalog, closed)
}

// Drops each reservation whose whole turn is over before `date`, and starts the next one's turn.
// All those turns go by `closed`, so nothing more may be announced by `date`.
fn Queues.lapse_before(edit self, date: Date, catalog: Catalog, closed: ClosedDays) {
  proved require every _, turn in @turns { holds_after(closed, turn.until, date, catalog) }
  proved require every set, turn in @turns { @first_for(set) == turn.borrower }
  claim every set: Text { @has_lapsed(old self, set, date, catalog) }

  // It carries on from any earlier lapses.
  claim every first: Queues {
    every earlier: Date {
      every set: Text {
        if earlier <= date and (old self).has_lapsed(first, set, earlier, catalog) {
          @has_lapsed(first, set, date, catalog)
        }
      }
    }
  } by {
    lapses_add_up(first, old self, self, set, earlier, date, catalog)
  }

  if date <= @none_ends_before { return }

  var ended = Set<Text>()
  for set, turn in @turns {
    invariant every each: Text {
      ended.has(each)
        == (not _rest.has(each) and @turns.get(each) is some(its) and its.until < date)
    }

    if turn.until < date { ended.add(set) }
  }

  for set in ended {
    invariant every each: Text {
      if ended.has(each) and not _rest.has(each) {
        @has_lapsed(old self, each, date, catalog)
      } else {
        @agrees_on(old self, each)
      }
    }

    @pass_turn_on(set, date, catalog, closed)
  }

  @none_ends_before = @turns.map((_, turn) => turn.until).min() else end_of_calendar
}

// Passes one set's turn down its queue, until it reaches `date` or nobody is left.
fn Queues.pass_turn_on(edit self, set: Str, date: Date, catalog: Catalog, closed: ClosedDays) {
  proved require @turns.has(set) and @waiting.has(set)
  proved require holds_after(closed, @turns[set].until, date, catalog)
  claim @has_lapsed(old self, set, date, catalog)
  claim every other: Text { other == set or @agrees_on(old self, other) }

  edit queue = @waiting[set]
  var lapsed = 0, until = @turns[set].until
  while lapsed < queue.size and until < date {
    invariant 0 <= lapsed <= queue.size
    invariant until >= @turns[set].until
    invariant until == kept_until_after(@turns[set].until, lapsed, catalog)
    invariant every ahead in 0..lapsed {
      kept_until_after(@turns[set].until, ahead, catalog) < date
    }

    lapsed += 1
    until = turns.last_day(until.plus_days(1) else panic("there's a later date"), catalog, closed)
  }

  queue.remove_range(0, lapsed)
  if queue.first() is some(next) {
    @turns[set] = Turn { borrower: next.holder.borrower, until }
  } else {
    @waiting.swap_remove(set)
    @turns.swap_remove(set)
  }
}

// Nobody is in the queue twice, and the urgent reservations come first.
spec fn is_in_order(queue: [Reservation]) -> Bool {
  every later in 0..queue.size {
    every earlier in 0..later {
      queue[earlier].holder.borrower != queue[later].holder.borrower
        and (queue[earlier].is_urgent or not queue[later].is_urgent)
    }
  }
}

// These are the closed days as of every day after `until`, through `date`.
spec fn holds_after(closed: ClosedDays, until: Date, date: Date, catalog: Catalog) -> Bool {
  every start: Date {
    if until < start <= date { closed.follows(catalog.closures, start) }
  }
}

// Just those whose whole turn was over before `date` have gone, and it's the next one's turn.
pub spec fn Queues.has_lapsed(
  self,
  before: Queues,
  set: Str,
  date: Date,
  catalog: Catalog,
) -> Bool {
  first = before.turns.get(set) else return @agrees_on(before, set)
  gone = before.of(set).size - @of(set).size
  gone >= 0
    and @of(set) == before.of(set)[gone..]
    and (every ahead in 0..gone { kept_until_after(first.until, ahead, catalog) < date })
    and @turns.get(set)?.borrower == @first_for(set)
    and if @turns.get(set) is some(turn) {
      turn.until == kept_until_after(first.until, gone, catalog) and turn.until >= date
    }
}

pub spec fn with_reservation(queue: [Reservation], reservation: Reservation) -> [Reservation] {
  if not reservation.is_urgent { return queue + [reservation] }
  others = without(queue, reservation.holder.borrower)
  others.filter(each => each.is_urgent) + [reservation] + others.filter(each => not each.is_urgent)
}

pub spec fn without(queue: [Reservation], borrower: Str) -> [Reservation] {
  queue.filter(each => each.holder.borrower != borrower)
}

pub spec fn Queues.agrees_on(self, other: Queues, set: Str) -> Bool {
  @waiting.get(set) == other.waiting.get(set) and @turns.get(set) == other.turns.get(set)
}

spec fn Queues.differs_only_in_queue(self, before: Queues, set: Str) -> Bool {
  identical(@turns, before.turns)
    and every other: Text { other == set or @agrees_on(before, other) }
}
