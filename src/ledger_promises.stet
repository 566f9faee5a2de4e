// What follows from the rules in ledger_rules.stet.
part of ledger

// Whether an action is accepted depends on the loans, the queues, today's numbers, the parts that
// the set has had and the closures that have been announced. So a later line can't change it.
pub proof fn other_days_are_ignored(a: Ledger, b: Ledger, set: Text, action: Action) {
  require a.today == b.today, identical(a.loans, b.loans), identical(a.queues, b.queues)
  require every part: Text {
    a.catalog.has_had_part(set, part, a.today) == b.catalog.has_had_part(set, part, b.today)
  }

  require identical(a.catalog.productions_of, b.catalog.productions_of)
  require a.catalog.terms_on(set, a.today) == b.catalog.terms_on(set, b.today)
  require a.catalog.policy_on(a.today) == b.catalog.policy_on(b.today)
  require every day: Date {
    a.catalog.is_closed(day, a.today) == b.catalog.is_closed(day, b.today)
  }

  claim a.allows(set, action) == b.allows(set, action)
}
