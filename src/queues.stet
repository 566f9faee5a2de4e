// Who is waiting for each set.
import ./catalog { Holder }

pub data Reservation { holder: Holder }

pub type Queues {
  pub readonly waiting: Map<Text, List<Reservation>> = Map(),  // by set, if anyone waits for it
}

pub fn Queues.new() -> Queues { Queues {} }

const nobody = List<Reservation>()

// Returns a set's queue, from the front.
pub fn Queues.of(self, set: Str) -> read List<Reservation> { @waiting.get(set) else nobody }

// Returns the borrower at the front of a set's queue.
pub fn Queues.first_for(self, set: Str) -> Text? { @of(set).first()?.holder.borrower }

pub fn Queues.reservation_of(self, set: Str, borrower: Str) -> read Reservation? {
  @of(set).first_where(each => each.holder.borrower == borrower)
}

internal fn Queues.join(edit self, set: Str, reservation: Reservation) {
  @waiting.get_or_insert(set, []).push(reservation)
}

internal fn Queues.leave(edit self, set: Str, borrower: Str) {
  edit queue = @waiting.get(set) else return
  queue.retain(each => each.holder.borrower != borrower)
  if queue.is_empty() { @waiting.swap_remove(set) }
}
