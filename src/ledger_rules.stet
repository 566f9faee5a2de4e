// The exact rules for an action. `Ledger.apply` is proved to follow them, and none of this runs.
part of ledger

// An action is accepted exactly when this holds.
spec fn Ledger.allows(self, set: Str, action: Action) -> Bool {
  names.are_known(@catalog, set, action, @today) and match action {
    :check_out(taker) => not @loans.has(set)
      and (@queues.of(set).is_empty() or @queues.of(set)[0].holder.borrower == taker.borrower)
      and @may_borrow(taker)
      and @catalog.terms_on(set, @today) is some(terms)
      and @closed.has_open_day(@today, terms.days)
    :hand_over(parts, giver, recipient) => giver != recipient
      and not @is_lost(set)
      and @are_all_out(
        set,
        parts,
        reel => reel.holder.borrower == giver and reel.offered_to is none,
      )
    :confirm(parts, taker) => @may_borrow(taker)
      and not @is_lost(set)
      and @are_all_out(set, parts, reel => reel.offered_to == taker.borrower)
    :cancel_handover(parts) => @are_all_out(set, parts, reel => reel.offered_to is not none)
    :renew => @may_renew(set)
    :recall => @loans.has(set)
    :bring_back(parts) => @are_all_out(set, parts, _ => true)
    :settle(parts) => @is_lost(set) and @are_all_out(set, parts, _ => true)
    :reserve(taker) => not @has_part(set, taker.borrower)
      and not @is_waiting(set, taker.borrower)
      and @may_borrow(taker)
    :recall_for(taker) => not @has_part(set, taker.borrower)
      and not (any each in @queues.of(set) {
        each.is_urgent and each.holder.borrower == taker.borrower
      })
      and @may_borrow(taker)
    :withdraw(borrower) => @is_waiting(set, borrower)
  }
}

// The action was allowed, and this is all that it did.
spec fn Ledger.is_result_of(self, before: Ledger, set: Str, action: Action) -> Bool {
  before.allows(set, action)
    and @differs_only_in(before, set)
    and (every part: Text {
      @holder_of(set, part) == before.holder_after(set, part, action)
        and @recipient_of(set, part) == before.recipient_after(set, part, action)
        and @is_settled(set, part) == before.is_settled_after(set, part, action)
    })
    and @has_right_dates(before, set, action)
    and @queues.of(set) == queue_after(before.queues.of(set), action)
    and @has_right_turn(before, set)
}

// No action touches the date or another set.
spec fn Ledger.differs_only_in(self, before: Ledger, set: Str) -> Bool {
  @today == before.today and identical(@catalog, before.catalog) and every other: Text {
    other == set
      or identical(@loans.get(other), before.loans.get(other))
        and @queues.agrees_on(before.queues, other)
  }
}

// A checkout, a confirmation or a return moves every reel that it's about, and nothing else moves
// one. A checkout is about just the parts that the set has today.
spec fn Ledger.holder_after(self, set: Str, part: Text, action: Action) -> Holder? {
  was = @holder_of(set, part)
  match action {
    :check_out(taker) if @catalog.set_on(set, @today) is some(reels) and reels.parts.has(part) =>
      taker
    :confirm(parts, taker) if parts.covers(part) and was is not none => taker
    :bring_back(parts) if parts.covers(part) => none
    else => was
  }
}

// A handover waits until it's confirmed or canceled, or the reel is returned.
spec fn Ledger.recipient_after(self, set: Str, part: Text, action: Action) -> Text? {
  match action {
    :hand_over(parts, _, recipient) if parts.covers(part) and @holder_of(set, part) is not none =>
      recipient
    :confirm(parts, _) | :cancel_handover(parts) | :bring_back(parts) if parts.covers(part) => none
    else => @recipient_of(set, part)
  }
}

// A reel is settled by a settlement that's about it, and stays so until it's returned.
spec fn Ledger.is_settled_after(self, set: Str, part: Text, action: Action) -> Bool {
  match action {
    :settle(parts) if parts.covers(part) => @holder_of(set, part) is not none
    :bring_back(parts) if parts.covers(part) => false
    else => @is_settled(set, part)
  }
}

// Only a checkout starts a loan. Any other action carries on from the loan as it was.
spec fn Ledger.has_right_dates(self, before: Ledger, set: Str, action: Action) -> Bool {
  now = @loans.get(set) else return true
  if action is :check_out(_) { return @is_new_loan(set, now) }
  before.loans.get(set) is some(was) and @is_continued_loan(was, now, action)
}

// A checkout is for one period, and nothing carries over from an earlier loan. It's recalled at
// once if an urgent reservation is still waiting.
spec fn Ledger.is_new_loan(self, set: Str, loan: Loan) -> Bool {
  loan.checked_out_on == @today
    and loan.renewals == 0
    and if any each in @queues.of(set) { each.is_urgent } {
      loan.recalled_on == @today
        and @closed.is_first_open(@today, min(loan.terms.days, loan.policy.recall_notice), loan.due)
    } else {
      loan.recalled_on is none and @closed.is_first_open(@today, loan.terms.days, loan.due)
    }
}

// A loan keeps the numbers that it was checked out under. A renewal adds a period and is counted,
// and a recall leaves the loan's notice at most. Both go on to an open day. Nothing else moves a
// due date, uses a renewal or recalls a set.
spec fn Ledger.is_continued_loan(self, was: Loan, now: Loan, action: Action) -> Bool {
  now.checked_out_on == was.checked_out_on
    and now.terms == was.terms
    and now.policy == was.policy
    and match action {
      :renew => @closed.is_first_open(was.due, was.terms.days, now.due)
        and now.renewals == was.renewals + 1
        and now.recalled_on is none
      :recall | :recall_for(_) => now.is_due_after_recall(was.due, @today, @closed)
        and now.renewals == was.renewals
        and now.recalled_on == (was.recalled_on else @today)
      else =>
        now.due == was.due and now.renewals == was.renewals and now.recalled_on == was.recalled_on
    }
}

// An action adds or removes just its own borrower's reservation, and the rest keep their order.
spec fn queue_after(queue: [Reservation], action: Action) -> [Reservation] {
  match action {
    :reserve(holder) => queue + [Reservation { holder, is_urgent: false }]
    :recall_for(holder) => queues.with_reservation(queue, Reservation { holder, is_urgent: true })
    :check_out(taker) => queues.without(queue, taker.borrower)
    :withdraw(borrower) => queues.without(queue, borrower)
    else => queue
  }
}

// A turn goes on while the same borrower is first. Anyone else gets a whole one, from today.
spec fn Ledger.has_right_turn(self, before: Ledger, set: Str) -> Bool {
  turn = @queues.turns.get(set) else return true
  if before.queues.turns.get(set) is some(was) and was.borrower == turn.borrower {
    turn.until == was.until
  } else {
    turns.is_whole_turn(@today, turn.until, @catalog)
  }
}

// The rest of this file defines the terms that the rules use.

spec fn Ledger.has_part(self, set: Str, borrower: Str) -> Bool {
  @loans.get(set) is some(loan)
    and any _, custody in loan.out { custody.holder.borrower == borrower }
}

spec fn Ledger.is_waiting(self, set: Str, borrower: Str) -> Bool {
  any each in @queues.of(set) { each.holder.borrower == borrower }
}

// The set is on loan, and each reel that `parts` means is out and meets the condition.
spec fn Ledger.are_all_out(
  self,
  set: Str,
  parts: Parts,
  condition: pure fn(Custody) -> Bool,
) -> Bool {
  @loans.get(set) is some(loan) and match parts {
    :all => every _, custody in loan.out { condition(custody) }
    :only(names) => every part in names {
      loan.out.get(part) is some(custody) and condition(custody)
    }
  }
}

spec fn Ledger.is_lost(self, set: Str) -> Bool {
  @loans.get(set) is some(loan) and time.days_between(loan.due, @today) >= loan.policy.lost
}

spec fn Ledger.is_settled(self, set: Str, part: Str) -> Bool {
  @loans.get(set) is some(loan) and loan.out.get(part) is some(custody) and custody.is_settled
}

spec fn Ledger.is_blocked(self, party: Party) -> Bool {
  blocks.is_blocked(party, @loans, @today, @catalog.policy_on(@today).late_sets)
}

spec fn Ledger.may_borrow(self, holder: Holder) -> Bool {
  not @is_blocked(:borrower(holder.borrower)) and not @is_blocked(:production(holder.production))
}

spec fn Ledger.may_renew(self, set: Str) -> Bool {
  @loans.get(set) is some(loan)
    and loan.is_renewable(@today, @closed)
    and @queues.of(set).is_empty()
    and every _, custody in loan.out { @may_borrow(custody.holder) }
}
