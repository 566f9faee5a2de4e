// The tables that the command prints.
import unicode
import ./holdings { Holding }
import ./ledger { Ledger }
import ./log_file
import ./party { Party }
import ./replay { Outcome, Step }

pub fn chase(ledger: Ledger) -> Text {
  rows = holdings.to_chase(ledger).map(holding => holding_row(ledger, holding))
  table("Chase list on {ledger.today}", holding_columns, rows)
}

pub fn loans(ledger: Ledger) -> Text {
  rows = holdings.all(ledger).map(holding => holding_row(ledger, holding))
  table("Reels out on {ledger.today}", holding_columns, rows)
}

pub fn renewals(ledger: Ledger) -> Text {
  rows = ledger.loans.keys().sorted().map(set => renewal_row(ledger, set))
  table("Renewals if asked for on {ledger.today}", ["SET", "DUE", "RENEWABLE"], rows)
}

pub fn borrowers(ledger: Ledger) -> Text {
  productions_of = ledger.catalog.productions_of
  people = productions_of.keys().sorted().map(name => borrower_row(ledger, name))
  names = Set.of(productions_of.values().flat_map(list => list)).keys().sorted()
  productions = names.map(name => production_row(ledger, name))
  table("Borrowers on {ledger.today}", ["BORROWER", "MAY BORROW"], people)
    + "\n"
    + table("Productions on {ledger.today}", ["PRODUCTION", "MAY BORROW"], productions)
}

pub fn queue(ledger: Ledger) -> Text {
  blocked = blocked_in_queues(ledger)
  var rows = List<List<Text>>()
  for set in ledger.queues.waiting.keys().sorted() {
    for ahead, reservation in ledger.queues.of(set) {
      holder = reservation.holder
      var text = queue_status(ledger, set, is_first: ahead == 0)
      if reservation.is_urgent { text = "URGENT; {text}" }
      if Party.both_of(holder).any(party => blocked.has(party)) { text += "; blocked" }
      rows.push([set, "{ahead + 1}", holder.borrower, holder.production, text])
    }
  }

  table("Queue on {ledger.today}", ["SET", "PLACE", "BORROWER", "PRODUCTION", "STATUS"], rows)
}

pub fn history(ledger: Ledger, steps: [Step]) -> Text {
  table("History up to {ledger.today}", ["LINE", "ENTRY", "OUTCOME"], steps.map(history_row))
}

const holding_columns: List<Text> = ["REELS", "HOLDER", "PRODUCTION", "DUE", "STATUS"]

fn holding_row(ledger: Ledger, holding: Holding) -> List<Text> {
  loan = ledger.loans[holding.set]
  lent =
    ledger.catalog.set_on(holding.set, loan.checked_out_on) else panic("the set is in the catalog")
  is_whole = holding.parts.size == lent.parts.size
  reels = log_file.reels_text(holding.set, if is_whole { :all } else { :only(holding.parts) })
  holder = holding.custody.holder
  [
    reels,
    holder.borrower,
    holder.production,
    "{holding.due}",
    status(holding, loan.policy.lost, ledger.queues.first_for(holding.set)),
  ]
}

fn status(holding: Holding, lost_after: Int, wanted_by: Text?) -> Text {
  var text = copy holding.stage.label
  if holding.days_late > 0 { text += ", {holding.days_late.with_noun("day")} late" }
  if holding.stage is :overdue | :final_notice {
    text += ", lost in {(lost_after - holding.days_late).with_noun("day")}"
  }

  if holding.is_recalled { text = "RECALLED; {text}" }
  if holding.custody.is_settled { text += "; settled" }
  if holding.custody.offered_to is some(recipient) { text += "; {recipient} hasn't confirmed" }
  if wanted_by is some(borrower) { text += "; wanted by {borrower}" }
  text
}

fn renewal_row(ledger: Ledger, set: Str) -> List<Text> {
  answer = match ledger.renewal(set) else panic("the set is on loan") {
    :granted(until) => "yes, until {until}"
    :refused(obstacles) => "no: " + obstacles.map(obstacle => "{obstacle}").join("; ")
  }

  [set, "{ledger.loans[set].due}", answer]
}

// Someone who isn't blocked can still only borrow for a production that isn't.
fn borrower_row(ledger: Ledger, name: Str) -> List<Text> {
  if why_blocked(ledger, :borrower(name)) is some(answer) { return [name, answer] }

  open = ledger.catalog.productions_of[name].filter(
    each => ledger.blocks_on(:production(each)).is_empty()
  )
  [
    name,
    if open.is_empty() {
      "no: all of their productions are blocked"
    } else {
      "yes, for {open.join(", ")}"
    },
  ]
}

fn production_row(ledger: Ledger, name: Str) -> List<Text> {
  [name, why_blocked(ledger, :production(name)) else "yes"]
}

fn why_blocked(ledger: Ledger, party: Party) -> Text? {
  causes = ledger.blocks_on(party).map(block => "{block.cause}")
  if causes.is_empty() { none } else { "no: " + causes.join("; ") }
}

// A party may be in many queues, so its loans are only looked through once.
fn blocked_in_queues(ledger: Ledger) -> Set<Party> {
  var parties = Set<Party>()
  for _, reservations in ledger.queues.waiting {
    for reservation in reservations { parties.extend(Party.both_of(reservation.holder)) }
  }

  parties.retain(party => not ledger.blocks_on(party).is_empty())
  parties
}

fn queue_status(ledger: Ledger, set: Str, is_first: Bool) -> Text {
  loan = ledger.loans.get(set) else {
    return if is_first { "kept until {ledger.queues.turns[set].until}" } else { "waiting" }
  }

  if loan.stage(ledger.today) is :lost {
    "waiting, declared lost"
  } else {
    "waiting, due {loan.due}"
  }
}

fn history_row(step: Step) -> List<Text> {
  ["{step.entry.line}", "{step.entry}", describe(step.outcome)]
}

fn describe(outcome: Outcome) -> Text {
  match outcome {
    :outstanding(due, parts_out, waiting) => {
      text = "ok: {parts_out.with_noun("reel")} out, due {due}"
      if waiting > 0 { "{text}; {waiting} waiting" } else { text }
    }
    :all_back => "ok: all back"
    :kept(turn) => "ok: all back; {turn}"
    :refused(refusal) => "refused: {refusal}"
  }
}

fn table(title: Str, columns: List<Text>, take rows: List<List<Text>>) -> Text {
  if rows.is_empty() { return "{title}: none\n" }

  rows.insert(0, columns)
  "{title}\n" + unicode.format_table(rows, [])
}
