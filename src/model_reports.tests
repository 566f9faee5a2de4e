// Works out from the model what each report should say, and compares that with a replay of the
// catalog's and the log's text.
import random
import ./catalog_file
import ./ledger { Ledger }
import ./log_file { Entry }
import ./model { Model, Reel, Rules, named_parts }
import ./model_catalog { catalog_text }
import ./model_inputs { Pace, random_log, random_rules }
import ./replay
import ./reports
import ./sample { day }

fn reels_out(model: Model) -> List<Reel> { model.reels.filter(reel => reel.holder is not none) }

fn sets_in(reels: [Reel]) -> List<Text> { Set.of(reels.map(reel => reel.set)).keys().sorted() }

fn status_of(model: Model, reel: Reel) -> Text {
  late = model.today - reel.due
  countdown = "lost in {(reel.lost - late).with_noun("day")}"
  var remarks = List<Text>()
  if reel.recalled_on is not none { remarks.push("RECALLED") }
  remarks.push(
    if late <= 0 {
      "on time"
    } else if late < reel.final_notice {
      "overdue, {late.with_noun("day")} late, {countdown}"
    } else if late < reel.lost {
      "final notice, {late.with_noun("day")} late, {countdown}"
    } else {
      "lost, {late.with_noun("day")} late"
    }
  )

  if reel.is_settled { remarks.push("settled") }
  if reel.offered_to is some(name) { remarks.push("{name} hasn't confirmed") }
  if model.queue(reel.set).first() is some(wish) {
    remarks.push("wanted by {wish.holder.borrower}")
  }

  remarks.join("; ")
}

// Reels of a set share a row if the rest of it would be the same.
fn holding_rows(model: Model, reels: [Reel]) -> List<Text> {
  var rows = List<Text>()
  for _, alike in reels.group_by(reel => Reel { ..reel, part: "" }) {
    reel = alike[0]
    holder = reel.holder else panic("the reel is out")
    is_whole = alike.size == model.reels.count(each => each.set == reel.set)
    name = if is_whole {
      "{reel.set}"
    } else {
      "{reel.set}/{alike.map(each => each.part).join(",")}"
    }

    rows.push(
      "{name} {holder.borrower} {holder.production} {day(reel.due)} {status_of(model, reel)}"
    )
  }

  rows
}

fn reels_by_due_date(model: Model) -> List<Reel> {
  reels_out(model).sorted_by(reel => (reel.due, reel.set[..]))
}

fn reels_to_chase(model: Model) -> List<Reel> {
  reels = reels_by_due_date(model).filter(reel => not reel.is_settled)
  reels.filter(reel => reel.recalled_on is not none) + reels.filter(
    reel => reel.recalled_on is none and (model.today > reel.due or reel.offered_to is not none)
  )
}

fn borrower_causes(model: Model, name: Str) -> List<Text> {
  var causes = List<Text>()
  for reel in model.late_reels().sorted_by(reel => reel.set[..]) {
    if reel.holder?.borrower != name { continue }
    if model.is_lost(reel) {
      causes.push_unique("{reel.set} is declared lost")
    } else if model.today >= reel.due + reel.final_notice {
      causes.push_unique("{reel.set} is at final notice")
    } else if reel.recalled_on is not none {
      causes.push_unique("{reel.set} is recalled and late")
    }
  }

  causes
}

fn production_causes(model: Model, name: Str) -> List<Text> {
  late = model.late_reels().filter(reel => reel.holder?.production == name)
  var causes =
    sets_in(late.filter(reel => model.is_lost(reel))).map(set => "{set} is declared lost")
  count = sets_in(late).size
  if count >= model.rules.on(model.today).late_sets {
    causes.push(count.with_noun("set is late", "sets are late"))
  }

  causes
}

fn renewal_row(model: Model, set: Str) -> Text {
  reels = reels_out(model).filter(reel => reel.set == set)
  reel = reels[0]
  period = reel.period
  if model.allows(set, :renew) {
    until = model.rules.on(model.today).open_from(reel.due + period.days)
    return "{set} {day(reel.due)} yes, until {day(until)}"
  }

  var reasons = List<Text>()
  if reel.recalled_on is some(number) { reasons.push("it was recalled on {day(number)}") }
  if model.today > reel.due {
    reasons.push("it's {(model.today - reel.due).with_noun("day")} late")
  }

  if period.renewals == 0 {
    reasons.push("its format and rarity allow no renewals")
  } else if reel.renewals == period.renewals {
    reasons.push("it has had its {period.renewals.with_noun("renewal")}")
  }

  for holder in reels.filter_map(each => each.holder) {
    for cause in borrower_causes(model, holder.borrower) {
      reasons.push_unique("{holder.borrower} is blocked ({cause})")
    }

    for cause in production_causes(model, holder.production) {
      reasons.push_unique("production {holder.production} is blocked ({cause})")
    }
  }

  if model.queue(set).first() is some(wish) {
    reasons.push("{wish.holder.borrower} is waiting for it")
  }

  "{set} {day(reel.due)} no: {reasons.join("; ")}"
}

fn borrower_row(model: Model, name: Str, productions: [Text]) -> Text {
  causes = borrower_causes(model, name)
  if not causes.is_empty() { return "{name} no: {causes.join("; ")}" }

  open = productions.filter(each => production_causes(model, each).is_empty())
  if open.is_empty() { return "{name} no: all of their productions are blocked" }
  "{name} yes, for {open.join(", ")}"
}

fn production_row(model: Model, name: Str) -> Text {
  causes = production_causes(model, name)
  if causes.is_empty() { "{name} yes" } else { "{name} no: {causes.join("; ")}" }
}

fn queue_rows(model: Model, set: Str) -> List<Text> {
  var rows = List<Text>()
  for wish in model.queue(set) {
    var remarks = List<Text>()
    if wish.is_urgent { remarks.push("URGENT") }
    remarks.push(
      if reels_out(model).filter(each => each.set == set) is [reel, ..] {
        if model.is_lost(reel) { "waiting, declared lost" } else { "waiting, due {day(reel.due)}" }
      } else if model.kept_for(set) == wish.holder.borrower {
        "kept until {day(model.kept_until[set])}"
      } else {
        "waiting"
      }
    )

    holder = wish.holder
    causes = borrower_causes(model, holder.borrower) + production_causes(model, holder.production)
    if not causes.is_empty() { remarks.push("blocked") }
    rows.push("{set} {rows.size + 1} {holder.borrower} {holder.production} {remarks.join("; ")}")
  }

  rows
}

// Applies an entry, and returns how the history should describe it, apart from a refusal's reason.
fn outcome_of(edit model: Model, entry: Entry) -> Text {
  if not model.allows(entry.set, entry.action) { return "refused" }

  model.apply(entry.set, entry.action)
  reels = reels_out(model).filter(reel => reel.set == entry.set)
  if model.kept_for(entry.set) is some(name) {
    return "ok: all back; kept for {name} until {day(model.kept_until[entry.set])}"
  }

  reel = reels.first() else return "ok: all back"
  queue = model.queue(entry.set)
  remark = if queue.is_empty() { "" } else { "; {queue.size} waiting" }
  "ok: {reels.size.with_noun("reel")} out, due {day(reel.due)}{remark}"
}

// Returns a table's rows, without its title, its headings or its padding.
fn rows_of(table: Str) -> List<Text> {
  lines = table.lines()
  lines[min(2, lines.size)..].map(line => line.words().list().join(" "))
}

fn without_reason(row: Text) -> Text {
  (start, reason) = row.cut_text(" refused: ")
  if reason is none { row } else { "{start} refused" }
}

fn expect_reports(ledger: Ledger, model: Model) {
  expect rows_of(reports.loans(ledger)) == holding_rows(model, reels_by_due_date(model))
  expect rows_of(reports.chase(ledger)) == holding_rows(model, reels_to_chase(model))
  expect rows_of(reports.renewals(ledger))
    == sets_in(reels_out(model)).map(set => renewal_row(model, set))
  expect rows_of(reports.queue(ledger))
    == sets_in(model.reels).flat_map(set => queue_rows(model, set))

  tables = reports.borrowers(ledger)
  (people, productions) = tables.cut_text("\n\n")
  expect rows_of(people) == [
    borrower_row(model, "ann", ["news", "arts"]),
    borrower_row(model, "bob", ["arts"]),
    borrower_row(model, "cat", ["news"]),
  ]

  expect rows_of(productions else "")
    == [production_row(model, "arts"), production_row(model, "news")]
}

test "every report agrees with the model, on any day and under any policy" (seed: u32, pace: Pace) {
  var rng = random.new(seed)
  rules = random_rules(edit rng, pace)
  log = random_log(edit rng, rules, pace)
  catalog = catalog_file.parse(catalog_text(rules))
  entries = log_file.parse(log.map(((_, entry)) => "{entry}").join("\n"))

  // The days run from before the first entry until every reel that's still out has been lost.
  var model = Model(rules), history = List<Text>(), until = -1
  while reels_out(model).any(reel => not model.is_lost(reel)) or history.size < log.size {
    for (today, entry) in log[history.size..].filter(((today, _)) => today <= until) {
      model.advance_to(today)
      history.push("{entry.line} {entry} {outcome_of(edit model, entry)}")
    }

    model.advance_to(until)
    replayed = replay.run(catalog, entries, day(until))
    expect_reports(replayed.ledger, model)
    expect replayed.later_entries == log.size - history.size
    rows = rows_of(reports.history(replayed.ledger, replayed.history))
    expect rows.map(without_reason) == history

    until += 1 + rng.below(8 * pace)
  }
}

fn all_reports(rules: Rules, entries: List<Entry>, until: Int) -> List<Text> {
  replayed = replay.run(catalog_file.parse(catalog_text(rules)), entries, day(until))
  ledger = replayed.ledger
  [
    reports.chase(ledger),
    reports.loans(ledger),
    reports.renewals(ledger),
    reports.borrowers(ledger),
    reports.queue(ledger),
    reports.history(ledger, replayed.history),
  ]
}

// Replays the whole log, and returns what became of the entries before a day.
fn steps_before(rules: Rules, entries: List<Entry>, number: Int) -> List<replay.Step> {
  last = entries[entries.size - 1].date
  replay.run(catalog_file.parse(catalog_text(rules)), entries, last).history
    .filter(step => step.entry.date < day(number))
}

// Leaves out the entries that would be mistakes, for naming a part that their set hasn't had.
fn entries_known_to(rules: Rules, log: [(Int, Entry)]) -> List<Entry> {
  log
    .filter(
      ((today, entry)) => named_parts(entry.action)
        .all(part => rules.parts_so_far(entry.set, today).has(part))
    )
    .map(((_, entry)) => entry)
}

test "a dated line changes no report and no outcome before its date" (seed: u32, pace: Pace) {
  var rng = random.new(seed)
  rules = random_rules(edit rng, pace)
  log = random_log(edit rng, rules, pace)
  for index, change in rules.changes {
    var without = copy rules
    without.changes.remove(index)
    if not without.are_valid() { continue }

    entries = entries_known_to(without, log)
    expect steps_before(rules, entries, change.from) == steps_before(without, entries, change.from)
    for until in [change.from - 1, change.from - 2 - rng.below(30)] {
      expect all_reports(rules, entries, until) == all_reports(without, entries, until)
    }
  }
}
