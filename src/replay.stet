// Replays a log up to a date.
import time { Date }
import ./catalog { Catalog }
import ./ledger { Ledger, OutOfOrder }
import ./lines { BadLine }
import ./log_file { Entry }
import ./refusal { Refusal, Unknown }
import ./turns { Turn }

// What an entry left its set as.
pub type Outcome =
  | outstanding(due: Date, parts_out: Int, waiting: Int)
  | all_back
  | kept(Turn)  // it's all back, and someone is waiting for it
  | refused(Refusal)

pub data Step { entry: Entry, outcome: Outcome }

pub data Replay {
  ledger: Ledger,
  history: List<Step>,
  later_entries: Int,  // how many were left out for being after the date
}

// Returns the archive as it stood at the end of `until`. An entry that the rules refuse is part of
// the history. One that's out of order or misnames something fails the replay, since any report
// that went on without it could chase the wrong person.
pub fn run(take catalog: Catalog, take entries: List<Entry>, until: Date) -> Replay fails BadLine {
  // No entry is skipped, repeated or moved, and the ledger is for the date that was asked for.
  claim if succeeds {
    result.history.map(step => step.entry) == (old entries).filter(entry => entry.date <= until)
      and result.history.size + result.later_entries == (old entries).size
  }

  claim if succeeds {
    result.ledger.today == until and identical(result.ledger.catalog, old catalog)
  }

  claim if succeeds { is_in_order(old entries) }

  check_order(entries)
  later_entries = entries.count(entry => entry.date > until)
  entries.retain(entry => entry.date <= until)

  var ledger = Ledger(catalog, entries.first()?.date else until), history = List<Step>()
  for entry in take entries {
    ledger.advance_to(entry.date) catch _ { panic("the entries are in order") }
    outcome = apply(edit ledger, entry)
    history.push(Step { entry, outcome })
  }

  ledger.advance_to(until) catch _ { panic("later entries were left out") }
  Replay { ledger, history, later_entries }
}

// This covers the entries that aren't replayed too, or a mistyped year would hide one.
fn check_order(entries: [Entry]) {
  claim succeeds == is_in_order(entries)

  for index, entry in entries {
    if index > 0 and entry.date < entries[index - 1].date {
      problem = OutOfOrder { date: entry.date, today: entries[index - 1].date }
      fail BadLine { number: entry.line, problem: "{problem}" }
    }
  }
}

spec fn is_in_order(entries: [Entry]) -> Bool {
  every index in 1..entries.size { entries[index - 1].date <= entries[index].date }
}

fn apply(edit ledger: Ledger, entry: Entry) -> Outcome {
  proved require ledger.today == entry.date

  // An entry that the history shows as refused has had no effect.
  claim if succeeds and result is :refused(_) { identical(ledger, old ledger) }

  ledger.apply(entry.set, entry.action) catch e {
    match e {
      Refusal(refusal) => return :refused(refusal)
      Unknown(name) => fail BadLine { number: entry.line, problem: "{name}" }
    }
  }

  if ledger.queues.turns.get(entry.set) is some(turn) { return :kept(turn) }
  loan = ledger.loans.get(entry.set) else return :all_back
  :outstanding(loan.due, loan.out.size, ledger.queues.of(entry.set).size)
}
