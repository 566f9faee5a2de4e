// The reasons that something can't be added to a catalog, or to its policy.
import time { Date }
import ./reel_set { Kind }

pub type CatalogError =
  | repeated_period(Kind)
  | repeated_dated_period(Kind, from: Date)
  | no_undated_period(Kind)
  | no_period(Kind)
  | repeated_set(Text)
  | repeated_dated_set(Text, from: Date)
  | no_undated_set(Text)
  | repeated_part(set: Text)
  | repeated_borrower(Text)
  | repeated_production(borrower: Text)
  | repeated_policy(from: Date?)
  | backward_closure(first: Date, last: Date)

CatalogError is Shown {
  fn text(self) -> Text {
    match self {
      :repeated_period(kind) => "{kind.rarity} {kind.format} already has a period"
      :repeated_dated_period(kind, from) =>
        "{kind.rarity} {kind.format} already has a period from {from}"
      :no_undated_period(kind) => "{kind.rarity} {kind.format} needs a period with no date first"
      :no_period(kind) => "no period has been given for {kind.rarity} {kind.format}"
      :repeated_set(set) => "there's already a set called {set}"
      :repeated_dated_set(set, from) => "{set} has already been given from {from}"
      :no_undated_set(set) => "{set} needs a line with no date first"
      :repeated_part(set) => "two parts of {set} have the same name"
      :repeated_borrower(borrower) => "there's already a borrower called {borrower}"
      :repeated_production(borrower) => "{borrower} is listed on a production twice"
      :repeated_policy(none) => "that policy has already been given"
      :repeated_policy(some(from)) => "that policy has already been given from {from}"
      :backward_closure(first, last) => "the last day, {last}, is before the first, {first}"
    }
  }
}
