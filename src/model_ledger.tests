// Gives the ledger and the model the same entries, and compares them after each one.
import random
import ./catalog_file
import ./holdings
import ./ledger { Ledger }
import ./model { Model, Rules }
import ./model_catalog { catalog_text }
import ./model_inputs { Pace, part_names, random_log, random_rules, usual_rules }
import ./refusal { Refusal, Unknown }
import ./sample { ann, bob, cat, day, new_ledger }
import ./turns { Turn }

fn expect_agreement(ledger: Ledger, model: Model) {
  chased = holdings.to_chase(ledger)
  for reel in model.reels {
    expect ledger.holder_of(reel.set, reel.part) == reel.holder
    expect ledger.recipient_of(reel.set, reel.part) == reel.offered_to
    expect (ledger.renewal(reel.set) is some(:granted(_))) == model.allows(reel.set, :renew)
    if reel.holder is not none { expect ledger.loans[reel.set].due == day(reel.due) }

    rows = chased.filter(row => row.set == reel.set and row.parts.has(reel.part))
    is_wanted =
      reel.recalled_on is not none or model.today > reel.due or reel.offered_to is not none
    if reel.holder is some(holder) and is_wanted and not reel.is_settled {
      expect rows.map(row => (row.custody.holder, row.days_late))
        == [(holder, model.today - reel.due)]
    } else {
      expect rows.is_empty()
    }
  }

  expect ledger.catalog.policy_on(ledger.today).pickup == model.rules.on(model.today).pickup
  for set in model.rules.sets.keys() {
    expect ledger.queues.of(set).map(each => (each.holder, each.is_urgent))
      == model.queue(set).map(wish => (wish.holder, wish.is_urgent))
    expect ledger.queues.turns.get(set)
      == model.kept_for(set).map(borrower => Turn { borrower, until: day(model.kept_until[set]) })
  }

  for holder in [ann, bob, cat] {
    expect ledger.blocks_on(:borrower(holder.borrower)).is_empty()
      != model.blocks_borrower(holder.borrower)
    expect ledger.blocks_on(:production(holder.production)).is_empty()
      != model.blocks_production(holder.production)
  }
}

fn compare_over_long_log(take ledger: Ledger, rules: Rules, edit rng: random.Rng, pace: Pace) {
  var model = Model(rules)
  for (today, entry) in random_log(edit rng, rules, pace) {
    model.advance_to(today)
    ledger.advance_to(entry.date)
    if model.allows(entry.set, entry.action) {
      model.apply(entry.set, entry.action)
      ledger.apply(entry.set, entry.action)
    } else {
      expect ledger.apply(entry.set, entry.action) fails Refusal(_)
    }

    known = rules.parts_so_far(entry.set, today)
    for part in part_names.filter(each => not known.has(each)) {
      expect ledger.apply(entry.set, :bring_back(:only([part]))) fails Unknown.part(_, _)
    }

    expect_agreement(ledger, model)
  }
}

test "the ledger agrees with the model over a long log" (seed: u32, pace: Pace) {
  var rng = random.new(seed)
  compare_over_long_log(new_ledger(), usual_rules, edit rng, pace)
}

test "it agrees under any policy, and with a period for each set" (seed: u32, pace: Pace) {
  var rng = random.new(seed)
  rules = random_rules(edit rng, pace)
  ledger = Ledger(catalog_file.parse(catalog_text(rules)), day(0))
  compare_over_long_log(ledger, rules, edit rng, pace)
}
