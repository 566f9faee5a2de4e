// The exact rules for an action. `Ledger.apply` is proved to follow them, and none of this runs.
part of ledger

// An action is accepted exactly when this holds.
spec fn Ledger.allows(self, set: Str, action: Action) -> Bool {
  names.are_known(@catalog, set, action, @today) and match action {
    :check_out(taker) => not @loans.has(set)
      and (@queues.of(set).is_empty() or @queues.of(set)[0].holder.borrower == taker.borrower)
      and @may_borrow(taker)
      and @catalog.terms_on(set, @today) is some(terms)
      and @closed.has_open_day(@today, terms.days)
    :hand_over(parts, giver, recipient) => giver != recipient
      and not @is_lost(set)
      and @are_all_out(
        set,
        parts,
        reel => reel.holder.borrower == giver and reel.offered_to is none,
      )
    :confirm(parts, taker) => @may_borrow(taker)
      and not @is_lost(set)
      and @are_all_out(set, parts, reel => reel.offered_to == taker.borrower)
    :cancel_handover(parts) => @are_all_out(set, parts, reel => reel.offered_to is not none)
    :renew => @may_renew(set)
    :recall => @loans.has(set)
    :bring_back(parts) => @are_all_out(set, parts, _ => true)
    :settle(parts) => @is_lost(set) and @are_all_out(set, parts, _ => true)
    :reserve(taker) => not @has_part(set, taker.borrower)
      and not @is_waiting(set, taker.borrower)
      and @may_borrow(taker)
    :recall_for(taker) => not @has_part(set, taker.borrower)
      and not (any each in @queues.of(set) {
        each.is_urgent and each.holder.borrower == taker.borrower
      })
      and @may_borrow(taker)
    :withdraw(borrower) => @is_waiting(set, borrower)
  }
}

spec fn Ledger.has_part(self, set: Str, borrower: Str) -> Bool {
  @loans.get(set) is some(loan)
    and any _, custody in loan.out { custody.holder.borrower == borrower }
}

spec fn Ledger.is_waiting(self, set: Str, borrower: Str) -> Bool {
  any each in @queues.of(set) { each.holder.borrower == borrower }
}

// The set is on loan, and each reel that `parts` means is out and meets the condition.
spec fn Ledger.are_all_out(
  self,
  set: Str,
  parts: Parts,
  condition: pure fn(Custody) -> Bool,
) -> Bool {
  @loans.get(set) is some(loan) and match parts {
    :all => every _, custody in loan.out { condition(custody) }
    :only(names) => every part in names {
      loan.out.get(part) is some(custody) and condition(custody)
    }
  }
}

spec fn Ledger.is_lost(self, set: Str) -> Bool {
  @loans.get(set) is some(loan) and time.days_between(loan.due, @today) >= loan.policy.lost
}

spec fn Ledger.is_settled(self, set: Str, part: Str) -> Bool {
  @loans.get(set) is some(loan) and loan.out.get(part) is some(custody) and custody.is_settled
}

spec fn Ledger.is_blocked(self, party: Party) -> Bool {
  blocks.is_blocked(party, @loans, @today, @catalog.policy_on(@today).late_sets)
}

spec fn Ledger.may_borrow(self, holder: Holder) -> Bool {
  not @is_blocked(:borrower(holder.borrower)) and not @is_blocked(:production(holder.production))
}

spec fn Ledger.may_renew(self, set: Str) -> Bool {
  @loans.get(set) is some(loan)
    and loan.is_renewable(@today, @closed)
    and @queues.of(set).is_empty()
    and every _, custody in loan.out { @may_borrow(custody.holder) }
}
