// Lemmas about lapses, and about the order of a queue.
part of queues

// Letting days pass in two steps is the same as in one.
proof fn lapses_add_up(
  first: Queues,
  second: Queues,
  third: Queues,
  set: Text,
  earlier: Date,
  later: Date,
  catalog: Catalog,
) {
  require earlier <= later
  require second.has_lapsed(first, set, earlier, catalog)
  require third.has_lapsed(second, set, later, catalog)
  claim third.has_lapsed(first, set, later, catalog)

  if first.turns.get(set) is some(turn) and second.turns.get(set) is some(next) {
    gone = first.of(set).size - second.of(set).size
    more = second.of(set).size - third.of(set).size
    prove every ahead in gone..gone + more {
      kept_until_after(turn.until, ahead, catalog) < later
    } by {
      turns_add_up(turn.until, gone, ahead - gone, catalog)
    }

    turns_add_up(turn.until, gone, more, catalog)
  }
}

proof fn turns_add_up(first: Date, gone: Int, more: Int, catalog: Catalog) {
  require gone >= 0 and more >= 0
  claim kept_until_after(kept_until_after(first, gone, catalog), more, catalog)
    == kept_until_after(first, gone + more, catalog)

  if more > 0 { turns_add_up(first, gone, more - 1, catalog) }
}

proof fn urgent_ones_end_at(queue: [Reservation], place: Int) {
  require 0 <= place <= queue.size
  require every at, each in queue { each.is_urgent == (at < place) }
  claim queue.filter(each => each.is_urgent) == queue[..place]
  claim queue.filter(each => not each.is_urgent) == queue[place..]

  if not queue.is_empty() {
    urgent_ones_end_at(queue[..queue.size - 1], min(place, queue.size - 1))
  }
}
