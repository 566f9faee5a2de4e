// Who is waiting for each set, and whose turn it is to collect one that's on the shelf.
import time { Date }
import ./catalog { Catalog, Holder }

pub data Reservation { holder: Holder, is_urgent: Bool }

// A set is kept for this borrower through this day.
pub data Turn { borrower: Text, until: Date }

Turn is Shown {
  fn text(self) -> Text { "kept for {@borrower} until {@until}" }
}

pub type Queues {
  pub readonly waiting: Map<Text, List<Reservation>> = Map(),  // by set, if anyone waits for it
  pub readonly turns: Map<Text, Turn> = Map(),                 // by set, if it's also on the shelf
}

pub fn Queues.new() -> Queues { Queues {} }

const nobody = List<Reservation>()

// Returns a set's queue, from the front.
pub fn Queues.of(self, set: Str) -> read List<Reservation> { @waiting.get(set) else nobody }

// Returns the borrower at the front of a set's queue.
pub fn Queues.first_for(self, set: Str) -> Text? { @of(set).first()?.holder.borrower }

pub fn Queues.reservation_of(self, set: Str, borrower: Str) -> read Reservation? {
  @of(set).first_where(each => each.holder.borrower == borrower)
}

// An urgent reservation goes behind the other urgent ones, and replaces its borrower's ordinary
// one.
internal fn Queues.join(edit self, set: Str, reservation: Reservation) {
  edit queue = @waiting.get_or_insert(set, [])
  if reservation.is_urgent {
    queue.retain(each => each.holder.borrower != reservation.holder.borrower)
    queue.insert(queue.partition_point(each => each.is_urgent), reservation)
  } else {
    queue.push(reservation)
  }
}

internal fn Queues.leave(edit self, set: Str, borrower: Str) {
  edit queue = @waiting.get(set) else return
  queue.retain(each => each.holder.borrower != borrower)
  if queue.is_empty() { @waiting.swap_remove(set) }
}

// Keeps a set that's on the shelf for the first in its queue. A turn that's theirs already goes on.
internal fn Queues.update_turn(edit self, set: Str, is_out: Bool, today: Date, catalog: Catalog) {
  if not is_out and @first_for(set) is some(borrower) {
    if @turns.get(set)?.borrower != borrower {
      @turns[set] = Turn { borrower, until: end_of_turn(today, catalog) }
    }
  } else {
    @turns.swap_remove(set)
  }
}

// Drops each reservation whose whole turn is over before `date`.
internal fn Queues.lapse_before(edit self, date: Date, catalog: Catalog) {
  ended = @turns.filter_map((set, turn) => if turn.until < date { some(copy set) } else { none })
  for set in ended { @pass_turn_on(set, date, catalog) }
}

fn Queues.pass_turn_on(edit self, set: Str, date: Date, catalog: Catalog) {
  edit queue = @waiting[set]
  var lapsed = 0, until = @turns[set].until
  while lapsed < queue.size and until < date {
    lapsed += 1
    until = end_of_turn(until.plus_days(1) else panic("there's a later date"), catalog)
  }

  queue.remove_range(0, lapsed)
  if queue.first() is some(next) {
    @turns[set] = Turn { borrower: next.holder.borrower, until }
  } else {
    @waiting.swap_remove(set)
    @turns.swap_remove(set)
  }
}

const end_of_calendar = Date { year: 9999, month: 12, day: 31 }

// Returns the last day of a turn that starts on `start`.
fn end_of_turn(start: Date, catalog: Catalog) -> Date {
  start.plus_days(catalog.policy_on(start).pickup) else end_of_calendar
}
