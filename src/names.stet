// Checks an action's names against the catalog. A wrong one is a mistake, and not a refusal.
import time { Date }
import ./action { Action, Parts }
import ./catalog { Catalog, Holder }
import ./refusal { Unknown }

pub fn check(catalog: Catalog, set: Str, action: Action, today: Date) {
  claim succeeds == are_known(catalog, set, action, today)

  if not catalog.sets.has(set) { fail Unknown.set(set) }
  match action {
    :check_out(holder) | :reserve(holder) | :recall_for(holder) => check_holder(catalog, holder)
    :withdraw(borrower) => check_borrower(catalog, borrower)
    :hand_over(parts, giver, recipient) => {
      check_parts(catalog, set, parts, today)
      check_borrower(catalog, giver)
      check_borrower(catalog, recipient)
    }
    :confirm(parts, recipient) => {
      check_parts(catalog, set, parts, today)
      check_holder(catalog, recipient)
    }
    :renew | :recall => {}
    :cancel_handover(parts) | :bring_back(parts) | :settle(parts) =>
      check_parts(catalog, set, parts, today)
  }
}

fn check_parts(catalog: Catalog, set: Str, parts: Parts, today: Date) {
  claim succeeds == knows_parts(catalog, set, parts, today)

  :only(names) = parts else return
  for part in names {
    if not catalog.has_had_part(set, part, today) { fail Unknown.part(set, part) }
  }
}

fn check_borrower(catalog: Catalog, borrower: Str) {
  if not catalog.productions_of.has(borrower) { fail Unknown.borrower(borrower) }
}

fn check_holder(catalog: Catalog, holder: Holder) {
  check_borrower(catalog, holder.borrower)
  if not catalog.productions_of[holder.borrower].has(holder.production) {
    fail Unknown.production(holder.borrower, holder.production)
  }
}

// The catalog has all that an action names, and lists each borrower on their production.
pub spec fn are_known(catalog: Catalog, set: Str, action: Action, today: Date) -> Bool {
  catalog.sets.has(set) and match action {
    :check_out(taker) | :reserve(taker) | :recall_for(taker) => knows_holder(catalog, taker)
    :withdraw(borrower) => catalog.productions_of.has(borrower)
    :hand_over(parts, giver, recipient) => knows_parts(catalog, set, parts, today)
      and catalog.productions_of.has(giver)
      and catalog.productions_of.has(recipient)
    :confirm(parts, taker) =>
      knows_parts(catalog, set, parts, today) and knows_holder(catalog, taker)
    :renew | :recall => true
    :cancel_handover(parts) | :bring_back(parts) | :settle(parts) =>
      knows_parts(catalog, set, parts, today)
  }
}

spec fn knows_parts(catalog: Catalog, set: Str, parts: Parts, today: Date) -> Bool {
  match parts {
    :all => true
    :only(names) => every part in names { catalog.has_had_part(set, part, today) }
  }
}

spec fn knows_holder(catalog: Catalog, holder: Holder) -> Bool {
  catalog.productions_of.get(holder.borrower) is some(productions)
    and productions.has(holder.production)
}
