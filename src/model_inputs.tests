// The rules and the logs that the model and the library are both given.
import random
import ./action { Action, Parts }
import ./log_file { Entry }
import ./model { Change, Line, Listing, Period, Rules }
import ./sample { ann, ann_for_arts, bob, cat, day }

const kinds: List<Text> = ["film rare", "film common", "tape rare", "tape common"]
pub const part_names: List<Text> = ["1", "2", "3", "4"]

// Any two sets share a format, a rarity or neither, so a period can only be found by both.
const undated_sets: Map<Text, Listing> = Map.of_pairs([
  ("moon", Listing { kind: "film rare", parts: ["1", "2", "3"] }),
  ("derby", Listing { kind: "film common", parts: ["1"] }),
  ("jazz", Listing { kind: "tape rare", parts: ["1"] }),
  ("flood", Listing { kind: "tape common", parts: ["1"] }),
])

// Those of the sample archive.
pub const usual_rules = Rules {
  recall_notice: 2,
  final_notice: 14,
  lost: 30,
  late_sets: 3,
  pickup: 3,
  periods: Map.of(kinds, kind => (kind, Period { days: 10, renewals: 2 })),
  sets: undated_sets,
}

// At a slow pace loans are renewed and passed around, and at a fast one they're lost.
pub type Pace = Int where 1 <= it <= 12

fn pick<T: Copy>(edit rng: random.Rng, choices: [T]) -> T { choices[rng.below(choices.size)] }

// Each number can be the least that the catalog allows, or more than its default.
fn random_undated_rules(edit rng: random.Rng) -> Rules {
  final_notice = 1 + rng.below(pick(edit rng, [3, 20]))
  Rules {
    recall_notice: rng.below(7),
    final_notice,
    lost: final_notice + 1 + rng.below(pick(edit rng, [3, 40])),
    late_sets: 1 + rng.below(4),
    pickup: rng.below(pick(edit rng, [3, 15])),
    periods: Map.of(kinds, kind => (kind, random_period(edit rng))),
    sets: undated_sets,
  }
}

fn random_period(edit rng: random.Rng) -> Period {
  Period { days: 1 + rng.below(20), renewals: rng.below(4) }
}

fn random_line(edit rng: random.Rng) -> Line {
  other = random_undated_rules(edit rng)
  match rng.below(10) {
    0 => :recall_notice(other.recall_notice)
    1 => :final_notice(other.final_notice)
    2 => :lost(other.lost)
    3 => :late_sets(other.late_sets)
    4 | 5 => :pickup(other.pickup)
    else => :period(pick(edit rng, kinds), random_period(edit rng))
  }
}

// A set may gain parts, lose them, or have them in another order.
fn random_set_line(edit rng: random.Rng) -> Line {
  var parts = part_names
  rng.shuffle(edit parts)
  parts.truncate(1 + rng.below(parts.size))
  :set(pick(edit rng, undated_sets.keys()), Listing { kind: pick(edit rng, kinds), parts })
}

// The dates run from just before a log at this pace until about its end.
pub fn random_rules(edit rng: random.Rng, pace: Pace) -> Rules {
  var rules = random_undated_rules(edit rng)
  for _ in 0..rng.below(27) {
    from = rng.below(20 * (pace + 1)) - 2
    line = if rng.below(4) == 0 { random_set_line(edit rng) } else { random_line(edit rng) }
    if not rules.changes.any(
      other => other.from == from and other.line.subject() == line.subject()
    ) {
      rules.changes.push(Change { from, line })
      if not rules.are_valid() { _ = rules.changes.pop() }
    }
  }

  // A closure may be announced long before it begins, while it lasts, or once it's over.
  for _ in 0..rng.below(12) {
    first = rng.below(20 * (pace + 1))
    line = Line.closed(first, first + rng.below(pick(edit rng, [2, 20])))
    rules.changes.push(Change { from: first + 5 - rng.below(40), line })
  }

  rules
}

fn random_action(edit rng: random.Rng, names: [Text]) -> Action {
  giver = pick(edit rng, [ann, bob, cat])
  taker = pick(edit rng, [ann, ann_for_arts, bob, cat])
  var choices: List<Parts> = [:all]
  for name in names { choices.push(:only([name])) }
  if names is [first, .., last] { choices.push(:only([last, first])) }
  parts = pick(edit rng, choices)
  actions: List<Action> = [
    :check_out(taker),
    :hand_over(parts, giver.borrower, taker.borrower),
    :confirm(parts, taker),
    :cancel_handover(parts),
    :renew,
    :recall,
    :bring_back(parts),
    :settle(parts),
  ]

  pick(edit rng, actions)
}

fn random_queue_action(edit rng: random.Rng) -> Action {
  taker = pick(edit rng, [ann, ann_for_arts, bob, cat])
  actions: List<Action> = [
    :reserve(taker),
    :reserve(taker),
    :recall_for(taker),
    :withdraw(taker.borrower),
  ]
  pick(edit rng, actions)
}

// Returns entries in order of date, each with the number of its day. Many will be refused.
pub fn random_log(edit rng: random.Rng, rules: Rules, pace: Pace) -> List<(Int, Entry)> {
  var today = 0, log = List<(Int, Entry)>()
  sets = rules.sets.keys()

  // A queue prevents renewals, so only some sets get one, and their entries come on top of the
  // rest.
  wanted = sets.filter(_ => rng.below(2) == 0)
  for _ in 0..300 {
    if rng.below(8) == 0 { today += 1 + rng.below(pace) }
    set = pick(edit rng, ["moon"] + sets)  // moon has the most parts, so it comes up twice as often
    var actions: List<Action> = [random_action(edit rng, rules.parts_so_far(set, today))]
    if wanted.has(set) and rng.below(3) == 0 { actions.push(random_queue_action(edit rng)) }
    for action in actions {
      log.push((today, Entry { line: log.size + 1, date: day(today), set, action }))
    }
  }

  log
}
