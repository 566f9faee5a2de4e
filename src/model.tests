// Compares the ledger with a slow, flat model that's written from the rules' words. The model has
// one row for each reel, counts days as plain numbers, and calls nothing of the library's.
import random
import ./catalog { Holder }
import ./catalog_file
import ./holdings
import ./ledger { Action, Ledger, Parts }
import ./log_file { Entry }
import ./queues { Turn }
import ./refusal { Refusal, Unknown }
import ./sample { ann, ann_for_arts, bob, cat, day, new_ledger }

pub data Period { days: Int, renewals: Int }

// What one line says of a set. Its kind is a format and a rarity.
pub data Listing { kind: Text, parts: List<Text> }

// The numbers that the librarians supply.
pub data Rules {
  recall_notice: Int,
  final_notice: Int,
  lost: Int,
  late_sets: Int,
  pickup: Int,
  periods: Map<Text, Period>,  // by kind
  sets: Map<Text, Listing> = undated_sets,
  closures: List<(Int, Int)> = [],  // the first and last days of those that `on` has found
  changes: List<Change> = [],       // the dated lines, in any order
}

pub data Change { from: Int, line: Line }

pub type Line =
  | period(kind: Text, Period)
  | set(name: Text, Listing)
  | recall_notice(Int)
  | final_notice(Int)
  | lost(Int)
  | late_sets(Int)
  | pickup(Int)
  | closed(first: Int, last: Int)  // its date is its announcement

// Returns the numbers that are in force on a day.
pub fn Rules.on(self, today: Int) -> Rules {
  var rules = Rules { ..self, changes: [] }
  for change in @changes.filter(each => each.from <= today).sorted_by(each => each.from) {
    match change.line {
      :period(kind, period) => rules.periods[kind] = period
      :set(name, listing) => rules.sets[name] = listing
      :recall_notice(days) => rules.recall_notice = days
      :final_notice(days) => rules.final_notice = days
      :lost(days) => rules.lost = days
      :late_sets(count) => rules.late_sets = count
      :pickup(days) => rules.pickup = days
      :closed(first, last) => rules.closures.push((first, last))
    }
  }

  rules
}

// Returns every part that a set has had up to a day.
pub fn Rules.parts_so_far(self, set: Str, today: Int) -> List<Text> {
  var parts = @sets[set].parts
  for change in @changes {
    if change.from <= today and change.line is :set(name, listing) and name == set {
      for part in listing.parts { parts.push_unique(part) }
    }
  }

  parts
}

// Returns that day if it's open, or else the next one that is.
pub fn Rules.open_from(self, number: Int) -> Int {
  var open = number
  while @closures.any(((first, last)) => first <= open <= last) { open += 1 }
  open
}

const set_names: List<Text> = ["moon", "derby", "jazz", "flood"]

// The numbers only change on the lines' dates, so no other day needs checking.
pub fn Rules.are_valid(self) -> Bool {
  @final_notice < @lost
    and @changes.map(change => @on(change.from)).all(rules => rules.final_notice < rules.lost)
}

const kinds: List<Text> = ["film rare", "film common", "tape rare", "tape common"]
const part_names: List<Text> = ["1", "2", "3", "4"]

// Any two sets share a format, a rarity or neither, so a period can only be found by both.
const undated_sets: Map<Text, Listing> = Map.of_pairs([
  ("moon", Listing { kind: "film rare", parts: ["1", "2", "3"] }),
  ("derby", Listing { kind: "film common", parts: ["1"] }),
  ("jazz", Listing { kind: "tape rare", parts: ["1"] }),
  ("flood", Listing { kind: "tape common", parts: ["1"] }),
])

// Those of the sample archive.
const usual_rules = Rules {
  recall_notice: 2,
  final_notice: 14,
  lost: 30,
  late_sets: 3,
  pickup: 3,
  periods: Map.of(kinds, kind => (kind, Period { days: 10, renewals: 2 })),
}

// Each number can be the least that the catalog allows, or more than its default.
fn random_undated_rules(edit rng: random.Rng) -> Rules {
  final_notice = 1 + rng.below(pick(edit rng, [3, 20]))
  Rules {
    recall_notice: rng.below(7),
    final_notice,
    lost: final_notice + 1 + rng.below(pick(edit rng, [3, 40])),
    late_sets: 1 + rng.below(4),
    pickup: rng.below(pick(edit rng, [3, 15])),
    periods: Map.of(kinds, kind => (kind, random_period(edit rng))),
  }
}

fn random_period(edit rng: random.Rng) -> Period {
  Period { days: 1 + rng.below(20), renewals: rng.below(4) }
}

fn random_line(edit rng: random.Rng) -> Line {
  other = random_undated_rules(edit rng)
  match rng.below(10) {
    0 => :recall_notice(other.recall_notice)
    1 => :final_notice(other.final_notice)
    2 => :lost(other.lost)
    3 => :late_sets(other.late_sets)
    4 | 5 => :pickup(other.pickup)
    else => :period(pick(edit rng, kinds), random_period(edit rng))
  }
}

// A set may gain parts, lose them, or have them in another order.
fn random_set_line(edit rng: random.Rng) -> Line {
  var parts = part_names
  rng.shuffle(edit parts)
  parts.truncate(1 + rng.below(parts.size))
  :set(pick(edit rng, set_names), Listing { kind: pick(edit rng, kinds), parts })
}

// The dates run from just before a log at this pace until about its end.
pub fn random_rules(edit rng: random.Rng, pace: Pace) -> Rules {
  var rules = random_undated_rules(edit rng)
  for _ in 0..rng.below(27) {
    from = rng.below(20 * (pace + 1)) - 2
    line = if rng.below(4) == 0 { random_set_line(edit rng) } else { random_line(edit rng) }
    if not rules.changes.any(
      other => other.from == from and other.line.subject() == line.subject()
    ) {
      rules.changes.push(Change { from, line })
      if not rules.are_valid() { _ = rules.changes.pop() }
    }
  }

  // A closure may be announced long before it begins, while it lasts, or once it's over.
  for _ in 0..rng.below(12) {
    first = rng.below(20 * (pace + 1))
    line = Line.closed(first, first + rng.below(pick(edit rng, [2, 20])))
    rules.changes.push(Change { from: first + 5 - rng.below(40), line })
  }

  rules
}

fn Line.subject(self) -> Text {
  match self {
    :period(kind, _) => "period {kind}"
    :set(name, _) => "set {name}"
    :recall_notice(_) => "policy recall-notice"
    :final_notice(_) => "policy final-notice"
    :lost(_) => "policy lost"
    :late_sets(_) => "policy late-sets"
    :pickup(_) => "policy pickup"
    :closed(_, _) => "closed"
  }
}

fn Line.text(self) -> Text {
  match self {
    :period(_, period) => "{@subject()} {period.days} days {period.renewals} renewals"
    :set(_, listing) if listing.parts == ["1"] => "{@subject()} {listing.kind}"
    :set(_, listing) => "{@subject()} {listing.kind} parts {listing.parts.join(" ")}"
    :closed(first, last) => "{@subject()} {day(first)} to {day(last)}"
    :recall_notice(number)
      | :final_notice(number)
      | :lost(number)
      | :late_sets(number)
      | :pickup(number) => "{@subject()} {number}"
  }
}

pub fn Rules.catalog_text(self) -> Text {
  var text = ""
  for kind, period in @periods { text += "{Line.period(kind, period).text()}\n" }
  for name, listing in @sets { text += "{Line.set(name, listing).text()}\n" }
  for change in @changes {
    keyword = if change.line is :closed(_, _) { "announced" } else { "from" }
    text += "{change.line.text()} {keyword} {day(change.from)}\n"
  }

  text + """
    borrower ann on news arts
    borrower bob on arts
    borrower cat on news
    policy recall-notice {@recall_notice}
    policy final-notice {@final_notice}
    policy lost {@lost}
    policy late-sets {@late_sets}
    policy pickup {@pickup}
    """
}

pub data Reel {
  set: Text,
  part: Text,
  holder: Holder? = none,
  offered_to: Text? = none,
  due: Int = 0,
  renewals: Int = 0,
  recalled_on: Int? = none,
  is_settled: Bool = false,
  // What was in force on the day of its checkout.
  period: Period = Period { days: 0, renewals: 0 },
  recall_notice: Int = 0,
  final_notice: Int = 0,
  lost: Int = 0,
}

pub data Wish { set: Text, holder: Holder, is_urgent: Bool }

pub data Model {
  rules: Rules,
  today: Int = 0,
  reels: List<Reel>,                   // each set's, as they were when it last went out
  wishes: List<Wish> = [],             // for every set, in the order that they were made
  kept_until: Map<Text, Int> = Map(),  // by set
}

pub fn Model.new(rules: Rules) -> Model {
  moon = ["1", "2", "3"].map(part => Reel { set: "moon", part })
  Model { rules, reels: moon + ["derby", "jazz", "flood"].map(set => Reel { set, part: "1" }) }
}

pub fn Model.late_reels(self) -> List<Reel> {
  @reels.filter(reel => reel.holder is not none and not reel.is_settled and @today > reel.due)
}

fn Model.blocks_borrower(self, name: Str) -> Bool {
  @late_reels().any(
    reel => reel.holder?.borrower == name
      and (reel.recalled_on is not none or @today >= reel.due + reel.final_notice)
  )
}

fn Model.blocks_production(self, name: Str) -> Bool {
  late = @late_reels().filter(reel => reel.holder?.production == name)
  late.any(reel => @is_lost(reel))
    or Set.of(late.map(reel => reel.set)).size >= @rules.on(@today).late_sets
}

pub fn Model.is_lost(self, reel: Reel) -> Bool { @today >= reel.due + reel.lost }

fn Model.may_borrow(self, holder: Holder) -> Bool {
  not @blocks_borrower(holder.borrower) and not @blocks_production(holder.production)
}

pub fn Model.queue(self, set: Str) -> List<Wish> {
  wishes = @wishes.filter(wish => wish.set == set)
  wishes.filter(wish => wish.is_urgent) + wishes.filter(wish => not wish.is_urgent)
}

fn Model.wish_of(self, set: Str, name: Str) -> Wish? {
  @queue(set).first_where(wish => wish.holder.borrower == name)
}

fn Model.drop_wish(edit self, set: Str, name: Str) {
  @wishes.retain(wish => wish.set != set or wish.holder.borrower != name)
}

// The borrower for whom a set is on the shelf.
pub fn Model.kept_for(self, set: Str) -> Text? {
  if @reels.any(reel => reel.set == set and reel.holder is not none) { return none }
  @queue(set).first()?.holder.borrower
}

fn Model.start_turn(edit self, set: Str) {
  now = @rules.on(@today)
  @kept_until[set] = now.open_from(@today + now.pickup)
}

// Each morning, a turn that ended the night before passes to the next in the queue.
pub fn Model.advance_to(edit self, today: Int) {
  while @today < today {
    @today += 1
    for set in set_names {
      if @kept_for(set) is some(name) and @kept_until[set] == @today - 1 {
        @drop_wish(set, name)
        @start_turn(set)
      }
    }
  }
}

fn Model.may_join(self, set: Str, taker: Holder) -> Bool {
  @may_borrow(taker)
    and not @reels.any(reel => reel.set == set and reel.holder?.borrower == taker.borrower)
}

fn is_about(reel: Reel, set: Str, action: Action) -> Bool {
  reel.set == set and match action {
    :check_out(_) => true
    :reserve(_) | :recall_for(_) | :withdraw(_) => false
    :renew | :recall => reel.holder is not none
    :hand_over(parts, _, _)
      | :confirm(parts, _)
      | :cancel_handover(parts)
      | :bring_back(parts)
      | :settle(parts) => if parts is :only(names) {
        names.has(reel.part)
      } else {
        reel.holder is not none
      }
  }
}

pub fn named_parts(action: Action) -> List<Text> {
  match action {
    :hand_over(:only(names), _, _)
      | :confirm(:only(names), _)
      | :cancel_handover(:only(names))
      | :bring_back(:only(names))
      | :settle(:only(names)) => names
    else => []
  }
}

pub fn Model.allows(self, set: Str, action: Action) -> Bool {
  reels = @reels.filter(reel => is_about(reel, set, action))
  if not named_parts(action).all(part => reels.any(reel => reel.part == part)) { return false }
  match action {
    :reserve(taker) => @may_join(set, taker) and @wish_of(set, taker.borrower) is none
    :recall_for(taker) => @may_join(set, taker) and @wish_of(set, taker.borrower)?.is_urgent != true
    :withdraw(name) => @wish_of(set, name) is not none
    :check_out(taker) if @kept_for(set) is some(name) and name != taker.borrower => false
    :renew if not @queue(set).is_empty() => false
    else => not reels.is_empty() and reels.all(reel => @allows_for(reel, action))
  }
}

fn Model.allows_for(self, reel: Reel, action: Action) -> Bool {
  holder = reel.holder else return action is :check_out(taker) and @may_borrow(taker)
  match action {
    :check_out(_) | :reserve(_) | :recall_for(_) | :withdraw(_) => false
    :hand_over(_, giver, recipient) => giver == holder.borrower
      and giver != recipient
      and reel.offered_to is none
      and not @is_lost(reel)
    :confirm(_, taker) =>
      reel.offered_to == taker.borrower and @may_borrow(taker) and not @is_lost(reel)
    :cancel_handover(_) => reel.offered_to is not none
    :renew => reel.recalled_on is none
      and @today <= reel.due
      and reel.renewals < reel.period.renewals
      and @may_borrow(holder)
    :recall | :bring_back(_) => true
    :settle(_) => @is_lost(reel)
  }
}

pub fn Model.apply(edit self, set: Str, action: Action) {
  was_kept_for = @kept_for(set)
  @change_reels(set, action)
  match action {
    :reserve(holder) => @wishes.push(Wish { set, holder, is_urgent: false })
    :recall_for(holder) => {
      @drop_wish(set, holder.borrower)
      @wishes.push(Wish { set, holder, is_urgent: true })
      @change_reels(set, :recall)
    }
    :withdraw(name) => @drop_wish(set, name)
    :check_out(taker) => {
      @drop_wish(set, taker.borrower)
      if @queue(set).any(wish => wish.is_urgent) { @change_reels(set, :recall) }
    }
    else => {}
  }

  if @kept_for(set) != was_kept_for { @start_turn(set) }
}

fn Model.change_reels(edit self, set: Str, action: Action) {
  now = @rules.on(@today)
  period = now.periods[now.sets[set].kind]
  if action is :check_out(_) {
    @reels.retain(reel => reel.set != set)
    @reels.append(now.sets[set].parts.map(part => Reel { set, part }))
  }

  for edit reel in @reels {
    if not is_about(reel, set, action) { continue }
    match action {
      :check_out(taker) => reel = Reel {
        ..reel,
        holder: taker,
        due: now.open_from(@today + period.days),
        period,
        recall_notice: now.recall_notice,
        final_notice: now.final_notice,
        lost: now.lost,
      }
      :hand_over(_, _, recipient) => reel.offered_to = recipient
      :confirm(_, taker) => reel = Reel { ..reel, holder: taker, offered_to: none }
      :cancel_handover(_) => reel.offered_to = none
      :renew => reel = Reel {
        ..reel,
        due: now.open_from(reel.due + reel.period.days),
        renewals: reel.renewals + 1,
      }
      :recall => reel = Reel {
        ..reel,
        due: min(reel.due, now.open_from(@today + reel.recall_notice)),
        recalled_on: reel.recalled_on else @today,
      }
      :bring_back(_) => reel = Reel { set: reel.set, part: reel.part }
      :settle(_) => reel.is_settled = true
      :reserve(_) | :recall_for(_) | :withdraw(_) => {}
    }
  }
}

fn expect_agreement(ledger: Ledger, model: Model) {
  chased = holdings.to_chase(ledger)
  for reel in model.reels {
    expect ledger.holder_of(reel.set, reel.part) == reel.holder
    expect ledger.recipient_of(reel.set, reel.part) == reel.offered_to
    expect (ledger.renewal(reel.set) is some(:granted(_))) == model.allows(reel.set, :renew)
    if reel.holder is not none { expect ledger.loans[reel.set].due == day(reel.due) }

    rows = chased.filter(row => row.set == reel.set and row.parts.has(reel.part))
    is_wanted =
      reel.recalled_on is not none or model.today > reel.due or reel.offered_to is not none
    if reel.holder is some(holder) and is_wanted and not reel.is_settled {
      expect rows.map(row => (row.custody.holder, row.days_late))
        == [(holder, model.today - reel.due)]
    } else {
      expect rows.is_empty()
    }
  }

  expect ledger.catalog.policy_on(ledger.today).pickup == model.rules.on(model.today).pickup
  for set in set_names {
    expect ledger.queues.of(set).map(each => (each.holder, each.is_urgent))
      == model.queue(set).map(wish => (wish.holder, wish.is_urgent))
    expect ledger.queues.turns.get(set)
      == model.kept_for(set).map(borrower => Turn { borrower, until: day(model.kept_until[set]) })
  }

  for holder in [ann, bob, cat] {
    expect ledger.blocks_on(:borrower(holder.borrower)).is_empty()
      != model.blocks_borrower(holder.borrower)
    expect ledger.blocks_on(:production(holder.production)).is_empty()
      != model.blocks_production(holder.production)
  }
}

fn pick<T: Copy>(edit rng: random.Rng, choices: [T]) -> T { choices[rng.below(choices.size)] }

fn random_action(edit rng: random.Rng, names: [Text]) -> Action {
  giver = pick(edit rng, [ann, bob, cat])
  taker = pick(edit rng, [ann, ann_for_arts, bob, cat])
  var choices: List<Parts> = [:all]
  for name in names { choices.push(:only([name])) }
  if names is [first, .., last] { choices.push(:only([last, first])) }
  parts = pick(edit rng, choices)
  actions: List<Action> = [
    :check_out(taker),
    :hand_over(parts, giver.borrower, taker.borrower),
    :confirm(parts, taker),
    :cancel_handover(parts),
    :renew,
    :recall,
    :bring_back(parts),
    :settle(parts),
  ]

  pick(edit rng, actions)
}

fn random_queue_action(edit rng: random.Rng) -> Action {
  taker = pick(edit rng, [ann, ann_for_arts, bob, cat])
  actions: List<Action> = [
    :reserve(taker),
    :reserve(taker),
    :recall_for(taker),
    :withdraw(taker.borrower),
  ]
  pick(edit rng, actions)
}

// At a slow pace loans are renewed and passed around, and at a fast one they're lost.
pub type Pace = Int where 1 <= it <= 12

// Returns entries in order of date, each with the number of its day. Many will be refused.
pub fn random_log(edit rng: random.Rng, rules: Rules, pace: Pace) -> List<(Int, Entry)> {
  var today = 0, log = List<(Int, Entry)>()

  // A queue prevents renewals, so only some sets get one, and their entries come on top of the
  // rest.
  wanted = set_names.filter(_ => rng.below(2) == 0)
  for _ in 0..300 {
    if rng.below(8) == 0 { today += 1 + rng.below(pace) }
    set = pick(edit rng, ["moon", "moon", "derby", "jazz", "flood"])
    var actions: List<Action> = [random_action(edit rng, rules.parts_so_far(set, today))]
    if wanted.has(set) and rng.below(3) == 0 { actions.push(random_queue_action(edit rng)) }
    for action in actions {
      log.push((today, Entry { line: log.size + 1, date: day(today), set, action }))
    }
  }

  log
}

fn compare_over_long_log(take ledger: Ledger, rules: Rules, edit rng: random.Rng, pace: Pace) {
  var model = Model(rules)
  for (today, entry) in random_log(edit rng, rules, pace) {
    model.advance_to(today)
    ledger.advance_to(entry.date)
    if model.allows(entry.set, entry.action) {
      model.apply(entry.set, entry.action)
      ledger.apply(entry.set, entry.action)
    } else {
      expect ledger.apply(entry.set, entry.action) fails Refusal(_)
    }

    known = rules.parts_so_far(entry.set, today)
    for part in part_names.filter(each => not known.has(each)) {
      expect ledger.apply(entry.set, :bring_back(:only([part]))) fails Unknown.part(_, _)
    }

    expect_agreement(ledger, model)
  }
}

test "the ledger agrees with the model over a long log" (seed: u32, pace: Pace) {
  var rng = random.new(seed)
  compare_over_long_log(new_ledger(), usual_rules, edit rng, pace)
}

test "it agrees under any policy, and with a period for each set" (seed: u32, pace: Pace) {
  var rng = random.new(seed)
  rules = random_rules(edit rng, pace)
  ledger = Ledger(catalog_file.parse(rules.catalog_text()), day(0))
  compare_over_long_log(ledger, rules, edit rng, pace)
}

// With so few dates and numbers, lines often clash or mend each other.
type Small = Int where 1 <= it <= 4

test "a catalog is refused just for a repeated date, or a day with no final notice" (
  final_notice: Small,
  lost: Small,
  lines: List<(Bool, Small, Small)>,
) {
  var rules = Rules { ..usual_rules, final_notice, lost }
  for (is_lost, days, from) in lines {
    rules.changes.push(Change {
      from,
      line: if is_lost { :lost(days) } else { :final_notice(days) },
    })

    subjects = Set.of(rules.changes.map(change => (change.from, change.line.subject())))
    each_day = List.filled_by(6, today => rules.on(today))
    if subjects.size == rules.changes.size and each_day.all(now => now.final_notice < now.lost) {
      expect catalog_file.parse(rules.catalog_text()) succeeds
    } else {
      expect catalog_file.parse(rules.catalog_text()) fails _
    }
  }
}
