// What the librarians supply: the borrowing periods, the sets, the borrowers, the policy on late
// reels, and the desk's closures.
import time { Date }
import ./catalog_error { CatalogError }
import ./closures { Closure }
import ./numbers { Count, Positive }
import ./policy { NoFinalNotice, Policy, PolicySchedule }
import ./reel_set { Kind, PartNames, ReelSet }
import ./timeline { Timeline }

// A borrowing period, and how many times it may be repeated.
pub data Terms { days: Positive, renewals: Count }

// Who answers for a reel, and the production that they have it for.
pub data Holder { borrower: Text, production: Text }

pub type Catalog {
  pub readonly policy: PolicySchedule,
  periods: Map<Kind, Timeline<Terms>> = Map(),
  pub readonly sets: Map<Text, Timeline<ReelSet>> = Map(),
  pub readonly productions_of: Map<Text, List<Text>> = Map(),  // by borrower
  pub readonly closures: List<Closure> = [],
}
  // On every day, the final notice comes before a loss.
  claim @policy.is_valid()
  // Every set has a period on every day.
  claim every _, set in @sets { set.has(none) }
  claim every _, set in @sets {
    every day: Date { set.on(day) is some(reels) and @periods.has(reels.kind) }
  }
  claim every _, periods in @periods { periods.has(none) }
  // No list names anything twice.
  claim every _, set in @sets {
    every day: Date {
      set.on(day) is some(reels) and reels.parts.all_distinct(part => part)
    }
  }
  claim every _, productions in @productions_of { productions.all_distinct(name => name) }

pub fn Catalog.new(policy: Policy = Policy {}) -> Catalog {
  Catalog { policy: PolicySchedule(policy) }
}

pub fn Catalog.policy_on(self, day: Date) -> Policy { @policy.on(day) }

// Replaces the whole policy. To add to it, start from a copy of `policy`.
pub fn Catalog.set_policy(edit self, take schedule: PolicySchedule) fails NoFinalNotice {
  claim succeeds == (old schedule).is_valid()
  claim identical(
    self,
    if succeeds { Catalog { ..old self, policy: old schedule } } else { old self },
  )

  schedule.check()
  @policy = schedule
}

// Returns a set's format, rarity and parts on that day, or none if there's no such set.
pub fn Catalog.set_on(self, set: Str, day: Date) -> read ReelSet? {
  from self
  claim (result is not none) == @sets.has(set)

  (try @sets.get(set)).on(day)
}

// Says whether a set has had a part at any time up to that day.
pub fn Catalog.has_had_part(self, set: Str, part: Str, day: Date) -> Bool {
  claim result
    == (@sets.get(set)?.undated is some(first) and first.parts.has(part) or any earlier: Date {
      earlier <= day and @set_on(set, earlier) is some(reels) and reels.parts.has(part)
    })

  @sets.get(set) is some(versions) and versions.any_up_to(day, reels => reels.parts.has(part))
}

// Returns the period for a set that's checked out on that day, or none if there's no such set.
pub fn Catalog.terms_on(self, set: Str, day: Date) -> Terms? {
  claim (result is not none) == @sets.has(set)
  claim if @set_on(set, day) is some(reels) { result == @periods[reels.kind].on(day) }

  @periods[(try @set_on(set, day)).kind].on(day)
}

// A dated period holds from that day until its kind's next date. The undated one has to come first.
pub fn Catalog.add_period(edit self, kind: Kind, terms: Terms, from: Date? = none)
    fails CatalogError {
  claim succeeds
    == if (old @periods).get(kind) is some(was) { not was.has(from) } else { from is none }
  claim if succeeds {
    @periods.get(kind) is some(now)
      and now.is_with((old @periods).get(kind) else Timeline(), terms, from)
  }

  claim every other: Kind {
    other == kind or identical(@periods.get(other), (old @periods).get(other))
  }

  claim if fails { identical(self, old self) }
  claim identical(self, Catalog { ..old self, periods: @periods })

  // The past stays as it was.
  claim every set: Text {
    every day: Date {
      if from is some(date) and day < date { @terms_on(set, day) == (old self).terms_on(set, day) }
    }
  }

  match fit(@periods.get(kind), from) {
    :needs_undated => fail CatalogError.no_undated_period(kind)
    :repeats_undated => fail CatalogError.repeated_period(kind)
    :repeats_date(date) => fail CatalogError.repeated_dated_period(kind, date)
    :fits => _ = @periods.get_or_insert(kind, Timeline()).add(terms, from)
  }
}

// A dated line gives the set anew, from that day until its next date. The undated one has to come
// first.
pub fn Catalog.add_set(edit self, name: Str, kind: Kind, take parts: PartNames, from: Date? = none)
    fails CatalogError {
  // The set has the format, rarity and parts that were given, and nothing else changes.
  claim if succeeds {
    @sets.get(name) is some(now)
      and now.is_with(
        (old @sets).get(name) else Timeline(),
        ReelSet { kind, parts: old parts },
        from,
      )
  }

  claim every other: Text {
    other == name or identical(@sets.get(other), (old @sets).get(other))
  }

  claim if fails { identical(self, old self) }
  claim identical(self, Catalog { ..old self, sets: @sets })

  // The past stays as it was.
  claim every day: Date {
    if from is some(date) and day < date {
      @set_on(name, day) == (old self).set_on(name, day)
        and @terms_on(name, day) == (old self).terms_on(name, day)
    }
  }

  claim every part: Text {
    every day: Date {
      if from is some(date) and day < date {
        @has_had_part(name, part, day) == (old self).has_had_part(name, part, day)
      }
    }
  }

  if not @periods.has(kind) { fail CatalogError.no_period(kind) }
  match fit(@sets.get(name), from) {
    :needs_undated => fail CatalogError.no_undated_set(name)
    :repeats_undated => fail CatalogError.repeated_set(name)
    _ if has_repeat(parts) => fail CatalogError.repeated_part(name)
    :repeats_date(date) => fail CatalogError.repeated_dated_set(name, date)
    :fits => _ = @sets.get_or_insert(name, Timeline()).add(ReelSet { kind, parts }, from)
  }
}

pub fn Catalog.add_borrower(edit self, name: Str, take productions: List<Text>) fails CatalogError {
  if @productions_of.has(name) { fail CatalogError.repeated_borrower(name) }
  if has_repeat(productions) { fail CatalogError.repeated_production(name) }
  @productions_of[name] = productions
}

// Closes the desk from `first` through `last`. Only the day that's `announced`, and later ones, go
// by it. Closures may come in any order, touch, overlap or repeat.
pub fn Catalog.add_closure(edit self, first: Date, last: Date, announced: Date) fails CatalogError {
  claim succeeds == (first <= last)
  claim identical(self, Catalog { ..old self, closures: @closures })

  // It closes just its own days, and only as of its announcement.
  claim every day: Date {
    every today: Date {
      @is_closed(day, today)
        == ((old self).is_closed(day, today) or announced <= today and first <= day <= last)
    }
  }

  if last < first { fail CatalogError.backward_closure(first, last) }
  @closures.push(Closure { first, last, announced })
}

// By `today`, it has been announced that the desk is closed on that day.
pub spec fn Catalog.is_closed(self, day: Date, today: Date) -> Bool {
  closures.is_closed(@closures, day, today)
}

type Fit = fits | needs_undated | repeats_undated | repeats_date(Date)

// Says whether a period's or a set's line can join its `earlier` ones. The undated line comes
// first, and no date comes twice.
fn fit<T: Copy + Owned>(earlier: read Timeline<T>?, from: Date?) -> Fit {
  lines = earlier else return if from is none { :fits } else { :needs_undated }
  date = from else return :repeats_undated
  if lines.changes_on(date) { :repeats_date(date) } else { :fits }
}

fn has_repeat(names: [Text]) -> Bool { Set.of(names).size < names.size }
