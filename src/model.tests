// A slow, flat model of the archive, written from the rules' words. It has one row for each reel,
// counts days as plain numbers, and calls nothing of the library's. model_ledger.tests and
// model_reports.tests compare the library with it.
import ./action { Action }
import ./catalog { Holder }

pub data Period { days: Int, renewals: Int }

// What one line says of a set. Its kind is a format and a rarity.
pub data Listing { kind: Text, parts: List<Text> }

// The numbers that the librarians supply.
pub data Rules {
  recall_notice: Int,
  final_notice: Int,
  lost: Int,
  late_sets: Int,
  pickup: Int,
  periods: Map<Text, Period>,       // by kind
  sets: Map<Text, Listing>,         // by name
  closures: List<(Int, Int)> = [],  // the first and last days of those that `on` has found
  changes: List<Change> = [],       // the dated lines, in any order
}

pub data Change { from: Int, line: Line }

pub type Line =
  | period(kind: Text, Period)
  | set(name: Text, Listing)
  | recall_notice(Int)
  | final_notice(Int)
  | lost(Int)
  | late_sets(Int)
  | pickup(Int)
  | closed(first: Int, last: Int)  // its date is its announcement

// Returns the words that begin the line, and say what it's about.
pub fn Line.subject(self) -> Text {
  match self {
    :period(kind, _) => "period {kind}"
    :set(name, _) => "set {name}"
    :recall_notice(_) => "policy recall-notice"
    :final_notice(_) => "policy final-notice"
    :lost(_) => "policy lost"
    :late_sets(_) => "policy late-sets"
    :pickup(_) => "policy pickup"
    :closed(_, _) => "closed"
  }
}

// Returns the numbers that are in force on a day.
pub fn Rules.on(self, today: Int) -> Rules {
  var rules = Rules { ..self, changes: [] }
  for change in @changes.filter(each => each.from <= today).sorted_by(each => each.from) {
    match change.line {
      :period(kind, period) => rules.periods[kind] = period
      :set(name, listing) => rules.sets[name] = listing
      :recall_notice(days) => rules.recall_notice = days
      :final_notice(days) => rules.final_notice = days
      :lost(days) => rules.lost = days
      :late_sets(count) => rules.late_sets = count
      :pickup(days) => rules.pickup = days
      :closed(first, last) => rules.closures.push((first, last))
    }
  }

  rules
}

// Returns every part that a set has had up to a day.
pub fn Rules.parts_so_far(self, set: Str, today: Int) -> List<Text> {
  var parts = @sets[set].parts
  for change in @changes {
    if change.from <= today and change.line is :set(name, listing) and name == set {
      for part in listing.parts { parts.push_unique(part) }
    }
  }

  parts
}

// Returns that day if it's open, or else the next one that is.
pub fn Rules.open_from(self, number: Int) -> Int {
  var open = number
  while @closures.any(((first, last)) => first <= open <= last) { open += 1 }
  open
}

// The numbers only change on the lines' dates, so no other day needs checking.
pub fn Rules.are_valid(self) -> Bool {
  @final_notice < @lost
    and @changes.map(change => @on(change.from)).all(rules => rules.final_notice < rules.lost)
}

pub data Reel {
  set: Text,
  part: Text,
  holder: Holder? = none,
  offered_to: Text? = none,
  due: Int = 0,
  renewals: Int = 0,
  recalled_on: Int? = none,
  is_settled: Bool = false,
  // What was in force on the day of its checkout.
  period: Period = Period { days: 0, renewals: 0 },
  recall_notice: Int = 0,
  final_notice: Int = 0,
  lost: Int = 0,
}

pub data Wish { set: Text, holder: Holder, is_urgent: Bool }

pub data Model {
  rules: Rules,
  today: Int = 0,
  reels: List<Reel>,                   // each set's, as they were when it last went out
  wishes: List<Wish> = [],             // for every set, in the order that they were made
  kept_until: Map<Text, Int> = Map(),  // by set
}

pub fn Model.new(rules: Rules) -> Model {
  var reels = List<Reel>()
  for set, listing in rules.sets { reels.append(listing.parts.map(part => Reel { set, part })) }
  Model { rules, reels }
}

pub fn Model.late_reels(self) -> List<Reel> {
  @reels.filter(reel => reel.holder is not none and not reel.is_settled and @today > reel.due)
}

pub fn Model.blocks_borrower(self, name: Str) -> Bool {
  @late_reels().any(
    reel => reel.holder?.borrower == name
      and (reel.recalled_on is not none or @today >= reel.due + reel.final_notice)
  )
}

pub fn Model.blocks_production(self, name: Str) -> Bool {
  late = @late_reels().filter(reel => reel.holder?.production == name)
  late.any(reel => @is_lost(reel))
    or Set.of(late.map(reel => reel.set)).size >= @rules.on(@today).late_sets
}

pub fn Model.is_lost(self, reel: Reel) -> Bool { @today >= reel.due + reel.lost }

fn Model.may_borrow(self, holder: Holder) -> Bool {
  not @blocks_borrower(holder.borrower) and not @blocks_production(holder.production)
}

pub fn Model.queue(self, set: Str) -> List<Wish> {
  wishes = @wishes.filter(wish => wish.set == set)
  wishes.filter(wish => wish.is_urgent) + wishes.filter(wish => not wish.is_urgent)
}

fn Model.wish_of(self, set: Str, name: Str) -> Wish? {
  @queue(set).first_where(wish => wish.holder.borrower == name)
}

fn Model.drop_wish(edit self, set: Str, name: Str) {
  @wishes.retain(wish => wish.set != set or wish.holder.borrower != name)
}

// The borrower for whom a set is on the shelf.
pub fn Model.kept_for(self, set: Str) -> Text? {
  if @reels.any(reel => reel.set == set and reel.holder is not none) { return none }
  @queue(set).first()?.holder.borrower
}

fn Model.start_turn(edit self, set: Str) {
  now = @rules.on(@today)
  @kept_until[set] = now.open_from(@today + now.pickup)
}

// Each morning, a turn that ended the night before passes to the next in the queue.
pub fn Model.advance_to(edit self, today: Int) {
  while @today < today {
    @today += 1
    for set in @rules.sets.keys() {
      if @kept_for(set) is some(name) and @kept_until[set] == @today - 1 {
        @drop_wish(set, name)
        @start_turn(set)
      }
    }
  }
}

fn Model.may_join(self, set: Str, taker: Holder) -> Bool {
  @may_borrow(taker)
    and not @reels.any(reel => reel.set == set and reel.holder?.borrower == taker.borrower)
}

fn is_about(reel: Reel, set: Str, action: Action) -> Bool {
  reel.set == set and match action {
    :check_out(_) => true
    :reserve(_) | :recall_for(_) | :withdraw(_) => false
    :renew | :recall => reel.holder is not none
    :hand_over(parts, _, _)
      | :confirm(parts, _)
      | :cancel_handover(parts)
      | :bring_back(parts)
      | :settle(parts) => if parts is :only(names) {
        names.has(reel.part)
      } else {
        reel.holder is not none
      }
  }
}

pub fn named_parts(action: Action) -> List<Text> {
  match action {
    :hand_over(:only(names), _, _)
      | :confirm(:only(names), _)
      | :cancel_handover(:only(names))
      | :bring_back(:only(names))
      | :settle(:only(names)) => names
    else => []
  }
}

pub fn Model.allows(self, set: Str, action: Action) -> Bool {
  reels = @reels.filter(reel => is_about(reel, set, action))
  if not named_parts(action).all(part => reels.any(reel => reel.part == part)) { return false }
  match action {
    :reserve(taker) => @may_join(set, taker) and @wish_of(set, taker.borrower) is none
    :recall_for(taker) => @may_join(set, taker) and @wish_of(set, taker.borrower)?.is_urgent != true
    :withdraw(name) => @wish_of(set, name) is not none
    :check_out(taker) if @kept_for(set) is some(name) and name != taker.borrower => false
    :renew if not @queue(set).is_empty() => false
    else => not reels.is_empty() and reels.all(reel => @allows_for(reel, action))
  }
}

fn Model.allows_for(self, reel: Reel, action: Action) -> Bool {
  holder = reel.holder else return action is :check_out(taker) and @may_borrow(taker)
  match action {
    :check_out(_) | :reserve(_) | :recall_for(_) | :withdraw(_) => false
    :hand_over(_, giver, recipient) => giver == holder.borrower
      and giver != recipient
      and reel.offered_to is none
      and not @is_lost(reel)
    :confirm(_, taker) =>
      reel.offered_to == taker.borrower and @may_borrow(taker) and not @is_lost(reel)
    :cancel_handover(_) => reel.offered_to is not none
    :renew => reel.recalled_on is none
      and @today <= reel.due
      and reel.renewals < reel.period.renewals
      and @may_borrow(holder)
    :recall | :bring_back(_) => true
    :settle(_) => @is_lost(reel)
  }
}

pub fn Model.apply(edit self, set: Str, action: Action) {
  was_kept_for = @kept_for(set)
  @change_reels(set, action)
  match action {
    :reserve(holder) => @wishes.push(Wish { set, holder, is_urgent: false })
    :recall_for(holder) => {
      @drop_wish(set, holder.borrower)
      @wishes.push(Wish { set, holder, is_urgent: true })
      @change_reels(set, :recall)
    }
    :withdraw(name) => @drop_wish(set, name)
    :check_out(taker) => {
      @drop_wish(set, taker.borrower)
      if @queue(set).any(wish => wish.is_urgent) { @change_reels(set, :recall) }
    }
    else => {}
  }

  if @kept_for(set) != was_kept_for { @start_turn(set) }
}

fn Model.change_reels(edit self, set: Str, action: Action) {
  now = @rules.on(@today)
  period = now.periods[now.sets[set].kind]
  if action is :check_out(_) {
    @reels.retain(reel => reel.set != set)
    @reels.append(now.sets[set].parts.map(part => Reel { set, part }))
  }

  for edit reel in @reels {
    if not is_about(reel, set, action) { continue }
    match action {
      :check_out(taker) => reel = Reel {
        ..reel,
        holder: taker,
        due: now.open_from(@today + period.days),
        period,
        recall_notice: now.recall_notice,
        final_notice: now.final_notice,
        lost: now.lost,
      }
      :hand_over(_, _, recipient) => reel.offered_to = recipient
      :confirm(_, taker) => reel = Reel { ..reel, holder: taker, offered_to: none }
      :cancel_handover(_) => reel.offered_to = none
      :renew => reel = Reel {
        ..reel,
        due: now.open_from(reel.due + reel.period.days),
        renewals: reel.renewals + 1,
      }
      :recall => reel = Reel {
        ..reel,
        due: min(reel.due, now.open_from(@today + reel.recall_notice)),
        recalled_on: reel.recalled_on else @today,
      }
      :bring_back(_) => reel = Reel { set: reel.set, part: reel.part }
      :settle(_) => reel.is_settled = true
      :reserve(_) | :recall_for(_) | :withdraw(_) => {}
    }
  }
}
