// What the librarians supply: the borrowing periods, the sets, the borrowers, and the policy on
// late reels.

pub type Count = Int where it >= 0
pub type Positive = Int where it >= 1

// A borrowing period, and how many times it may be repeated.
pub data Terms { days: Positive, renewals: Count }

pub data Kind { format: Text, rarity: Text }

// A set has one reel for each of its parts. A lone reel or tape is a set with one part.
pub data ReelSet { terms: Terms, parts: PartNames }
pub type PartNames = List<Text> where it.size > 0

// Who answers for a reel, and the production that they have it for.
pub data Holder { borrower: Text, production: Text }

pub data Policy {
  recall_notice: Count = 2,     // the days that a recall leaves for bringing a set back
  final_notice: Positive = 14,  // the days late at which the last warning is given
  lost: Positive = 30,          // the days late at which a reel is declared lost
  late_sets: Positive = 3,      // how many late sets block a production
} where final_notice < lost

pub type CatalogError =
  | repeated_period(Kind)
  | no_period(Kind)
  | repeated_set(Text)
  | repeated_part(set: Text)
  | repeated_borrower(Text)
  | repeated_production(borrower: Text)

CatalogError is Shown {
  fn text(self) -> Text {
    match self {
      :repeated_period(kind) => "{kind.rarity} {kind.format} already has a period"
      :no_period(kind) => "no period has been given for {kind.rarity} {kind.format}"
      :repeated_set(set) => "there's already a set called {set}"
      :repeated_part(set) => "two parts of {set} have the same name"
      :repeated_borrower(borrower) => "there's already a borrower called {borrower}"
      :repeated_production(borrower) => "{borrower} is listed on a production twice"
    }
  }
}

pub type Catalog {
  pub policy: Policy,
  periods: Map<Kind, Terms> = Map(),
  pub readonly sets: Map<Text, ReelSet> = Map(),
  pub readonly productions_of: Map<Text, List<Text>> = Map(),  // by borrower
}
  // No list names anything twice.
  claim every _, set in @sets { set.parts.all_distinct(part => part) }
  claim every _, productions in @productions_of { productions.all_distinct(name => name) }

pub fn Catalog.new(policy: Policy = Policy {}) -> Catalog { Catalog { policy } }

pub fn Catalog.add_period(edit self, kind: Kind, terms: Terms) fails CatalogError {
  claim succeeds == not (old @periods).has(kind)
  claim every each: Kind {
    @periods.get(each)
      == if succeeds and each == kind { some(terms) } else { (old @periods).get(each) }
  }

  if @periods.has(kind) { fail CatalogError.repeated_period(kind) }
  @periods[kind] = terms
}

pub fn Catalog.add_set(edit self, name: Str, kind: Kind, take parts: PartNames) fails CatalogError {
  // The set gets the period for its format and rarity, and no other set changes.
  claim if succeeds {
    @sets.get(name) is some(set) and @periods.get(kind) == set.terms and set.parts == old parts
  }

  claim identical(@periods, old @periods)
  claim every other: Text { other == name or @sets.get(other) == (old @sets).get(other) }

  terms = @periods.get(kind) else fail CatalogError.no_period(kind)
  if @sets.has(name) { fail CatalogError.repeated_set(name) }
  if has_repeat(parts) { fail CatalogError.repeated_part(name) }
  @sets[name] = ReelSet { terms, parts }
}

pub fn Catalog.add_borrower(edit self, name: Str, take productions: List<Text>) fails CatalogError {
  if @productions_of.has(name) { fail CatalogError.repeated_borrower(name) }
  if has_repeat(productions) { fail CatalogError.repeated_production(name) }
  @productions_of[name] = productions
}

fn has_repeat(names: [Text]) -> Bool { Set.of(names).size < names.size }
