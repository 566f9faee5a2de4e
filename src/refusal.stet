// The reasons that an entry in the log can't take effect.
import time { Date }
import ./party { Party }
import ./turns { Turn }

// The entry names something that isn't in the catalog, so it was written down wrongly.
pub type Unknown =
  | set(Text)
  | part(set: Text, part: Text)
  | borrower(Text)
  | production(borrower: Text, production: Text)

Unknown is Shown {
  fn text(self) -> Text {
    match self {
      :set(set) => "the catalog has no set called {set}"
      :part(set, part) => "{set} has no part called {part}"
      :borrower(borrower) => "the catalog has no borrower called {borrower}"
      :production(borrower, production) => "the catalog doesn't list {borrower} on {production}"
    }
  }
}

// The entry makes sense, but the archive's rules don't allow it.
pub type Refusal =
  | still_outstanding
  | not_on_loan
  | already_back(part: Text)
  | held_by(part: Text, borrower: Text)
  | handover_to_self
  | offered_to(part: Text, borrower: Text)
  | not_offered(part: Text)
  | declared_lost
  | not_lost
  | blocked(List<Block>)
  | past_calendar
  | not_renewable(List<Obstacle>)
  | kept(Turn)
  | already_has(borrower: Text)
  | already_waiting(borrower: Text)
  | not_waiting(borrower: Text)

Refusal is Shown {
  fn text(self) -> Text {
    match self {
      :still_outstanding => "the set is still outstanding"
      :not_on_loan => "the set isn't on loan"
      :already_back(part) => "part {part} is already back"
      :held_by(part, borrower) => "{borrower} answers for part {part}"
      :handover_to_self => "nobody can hand a reel to themselves"
      :offered_to(part, borrower) => "part {part} is waiting for {borrower} to confirm"
      :not_offered(part) => "no handover of part {part} is waiting"
      :declared_lost => "a reel that's been declared lost can only go back to the archive"
      :not_lost => "the set hasn't been declared lost"
      :past_calendar => "it would be due after the year 9999"
      :blocked(blocks) => blocks.map(block => "{block}").join("; ")
      :not_renewable(obstacles) => obstacles.map(obstacle => "{obstacle}").join("; ")
      :kept(turn) => "it's {turn}"
      :already_has(borrower) => "{borrower} already has it"
      :already_waiting(borrower) => "{borrower} is already waiting"
      :not_waiting(borrower) => "{borrower} isn't waiting"
    }
  }
}

// Something that prevents a renewal.
pub type Obstacle =
  | recalled(on: Date)
  | overdue(days: Int)
  | no_renewals_left(allowed: Int)
  | blocked(Block)
  | past_calendar
  | wanted_by(borrower: Text)

Obstacle is Shown {
  fn text(self) -> Text {
    match self {
      :recalled(on) => "it was recalled on {on}"
      :overdue(days) => "it's {days.with_noun("day")} late"
      :no_renewals_left(0) => "its format and rarity allow no renewals"
      :no_renewals_left(allowed) => "it has had its {allowed.with_noun("renewal")}"
      :blocked(block) => "{block}"
      :past_calendar => "{Refusal.past_calendar}"
      :wanted_by(borrower) => "{borrower} is waiting for it"
    }
  }
}

pub data Block { party: Party, cause: Cause }

Block is Shown {
  fn text(self) -> Text { "{@party} is blocked ({@cause})" }
}

pub type Cause =
  | lost(set: Text)
  | final_notice(set: Text)
  | ignored_recall(set: Text)
  | late_sets(count: Int)

Cause is Shown {
  fn text(self) -> Text {
    match self {
      :lost(set) => "{set} is declared lost"
      :final_notice(set) => "{set} is at final notice"
      :ignored_recall(set) => "{set} is recalled and late"
      :late_sets(count) => count.with_noun("set is late", "sets are late")
    }
  }
}
