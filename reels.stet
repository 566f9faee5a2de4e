// Replays an archive's checkouts, handovers, renewals, recalls, returns and reservations, to say
// what's due, who answers for it and who may borrow more. It reads no files and no clock.

pub module

import time { Date }
import ./src/action
import ./src/catalog
import ./src/catalog_error
import ./src/catalog_file
import ./src/closures
import ./src/holdings
import ./src/ledger
import ./src/lines
import ./src/loan
import ./src/log_file
import ./src/numbers
import ./src/party
import ./src/policy
import ./src/queues
import ./src/reel_set
import ./src/refusal
import ./src/replay
import ./src/reports
import ./src/stage
import ./src/timeline
import ./src/turns

// What the librarians supply.
pub type Catalog = catalog.Catalog
pub type Kind = reel_set.Kind
pub type Terms = catalog.Terms
pub type ReelSet = reel_set.ReelSet
pub type Timeline<T> = timeline.Timeline<T>
pub type Policy = policy.Policy
pub type PolicySchedule = policy.PolicySchedule
pub type PolicyNumber = policy.PolicyNumber
pub type Closure = closures.Closure
pub type PartNames = reel_set.PartNames
pub type Count = numbers.Count
pub type Positive = numbers.Positive

// What they log, and what became of it.
pub type Entry = log_file.Entry
pub type Action = action.Action
pub type Parts = action.Parts
pub type Replay = replay.Replay
pub type Step = replay.Step
pub type Outcome = replay.Outcome

// How the loans stand on one day.
pub type Ledger = ledger.Ledger
pub type Loan = loan.Loan
pub type LoanPolicy = policy.LoanPolicy
pub type Custody = loan.Custody
pub type Holder = catalog.Holder
pub type Holding = holdings.Holding
pub type Stage = stage.Stage

// Who is waiting for each set.
pub type Queues = queues.Queues
pub type Reservation = queues.Reservation
pub type Turn = turns.Turn

// Who may have more reels or more time.
pub type Party = party.Party
pub type Block = refusal.Block
pub type Cause = refusal.Cause
pub type Renewal = loan.Renewal
pub type Obstacle = refusal.Obstacle

// What a call can fail with.
pub type BadLine = lines.BadLine
pub type CatalogError = catalog_error.CatalogError
pub type NoFinalNotice = policy.NoFinalNotice
pub type OutOfOrder = ledger.OutOfOrder
pub type Refusal = refusal.Refusal
pub type Unknown = refusal.Unknown

pub fn parse_catalog(text: Str) -> Catalog fails BadLine { catalog_file.parse(text) }

pub fn parse_log(text: Str) -> List<Entry> fails BadLine { log_file.parse(text) }

// Returns the archive as it stood at the end of `until`, and what became of each entry.
pub fn replay_log(take catalog: Catalog, take entries: List<Entry>, until: Date) -> Replay
    fails BadLine {
  replay.run(catalog, entries, until)
}

// Returns every reel that's out, by due date.
pub fn on_loan(ledger: Ledger) -> List<Holding> { holdings.all(ledger) }

// Returns the reels that are recalled, late or waiting for a confirmation, with recalls first.
pub fn to_chase(ledger: Ledger) -> List<Holding> { holdings.to_chase(ledger) }

// The tables that the command prints.
pub fn chase_report(ledger: Ledger) -> Text { reports.chase(ledger) }
pub fn loans_report(ledger: Ledger) -> Text { reports.loans(ledger) }
pub fn renewals_report(ledger: Ledger) -> Text { reports.renewals(ledger) }
pub fn borrowers_report(ledger: Ledger) -> Text { reports.borrowers(ledger) }
pub fn queue_report(ledger: Ledger) -> Text { reports.queue(ledger) }

pub fn history_report(replayed: Replay) -> Text {
  reports.history(replayed.ledger, replayed.history)
}
