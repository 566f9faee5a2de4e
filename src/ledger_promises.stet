// Harm that must never happen, whatever the rules in ledger_rules.stet come to say. Nothing here
// adds a rule. Each promise is proved from those rules, so a change that would do harm fails here.
//
// A promise that requires `is_result_of` holds for every action that `Ledger.apply` accepts, and
// one that it refuses changes nothing. SPEC.md's own three rules are claims of `apply` itself.
part of ledger

pub proof fn nobody_gets_a_reel_unasked(before: Ledger, after: Ledger, set: Text, action: Action) {
  require after.is_result_of(before, set, action)

  // Nobody comes to answer for a reel on the shelf except by checking it out.
  claim every part: Text {
    if before.holder_of(set, part) is none and after.holder_of(set, part) is some(holder) {
      action == :check_out(holder)
    }
  }

  // A handover that's waiting was begun by the reel's present holder.
  claim every part: Text {
    if after.recipient_of(set, part) is some(recipient) {
      after.holder_of(set, part) == before.holder_of(set, part)
        and (before.recipient_of(set, part) == recipient
          or action is :hand_over(parts, giver, to)
            and to == recipient
            and parts.covers(part)
            and after.holder_of(set, part)?.borrower == giver)
    }
  }
}

// What's out can be recalled and returned whoever is blocked, even if its set has lost that part.
pub proof fn reels_can_always_come_back(ledger: Ledger, set: Text, parts: Parts) {
  claim ledger.allows(set, :recall) == ledger.loans.has(set)
  claim ledger.allows(set, :bring_back(parts)) == match parts {
    :all => ledger.loans.has(set)
    :only(named) => every part in named { ledger.holder_of(set, part) is not none }
  }

  prove every part: Text {
    if ledger.holder_of(set, part) is not none {
      ledger.catalog.has_had_part(set, part, ledger.today)
    }
  }
}

pub proof fn no_return_or_recall_is_missed(
  before: Ledger,
  after: Ledger,
  set: Text,
  action: Action,
) {
  require after.is_result_of(before, set, action)

  // Once a set has been logged as returned, none of it is left to be chased or declared lost.
  claim if action is :bring_back(:all) { not after.loans.has(set) }
  claim if action is :recall { after.loans.get(set)?.recalled_on is not none }

  every_loan_has_a_holder(before, set)
  every_loan_has_a_holder(after, set)
}

pub proof fn only_time_makes_a_reel_late(before: Ledger, after: Ledger, set: Text, action: Action) {
  require after.is_result_of(before, set, action)
  claim if after.loans.get(set) is some(now) and now.due < after.today {
    before.loans.get(set)?.due == now.due
  }
}

pub proof fn new_due_dates_are_fair(before: Ledger, after: Ledger, set: Text, action: Action) {
  require after.is_result_of(before, set, action)

  spec was_due = before.loans.get(set)?.due
  spec today = after.today

  // No action gives a set a new due date on a day that's been announced as closed.
  claim if after.loans.get(set) is some(now) and was_due != now.due {
    not after.catalog.is_closed(now.due, today)
  }

  // A due date is never moved past an open day: any before it is within the period or the notice.
  claim if after.loans.get(set) is some(now) and was_due != now.due {
    every day: Date {
      if day < now.due and not after.catalog.is_closed(day, today) {
        time.days_between(was_due else today, day) < now.terms.days
          and (now.recalled_on is none or time.days_between(today, day) < now.policy.recall_notice)
      }
    }
  }
}

pub proof fn nobody_blocked_gets_more(ledger: Ledger, set: Text, action: Action) {
  require ledger.allows(set, action)
  claim if action is :check_out(taker) | :confirm(_, taker) { ledger.may_borrow(taker) }
  claim if action is :renew {
    every part: Text {
      if ledger.holder_of(set, part) is some(holder) { ledger.may_borrow(holder) }
    }
  }
}

pub proof fn renewals_go_as_reported(ledger: Ledger, set: Text) {
  claim ledger.allows(set, :renew) == (ledger.renewal(set) is some(:granted(_)))
}

pub proof fn nobody_loses_their_place(before: Ledger, after: Ledger, set: Text, action: Action) {
  require after.is_result_of(before, set, action)

  // While anyone waits for a set, it isn't renewed, and only the first of them can check it out.
  claim if before.queues.of(set).first() is some(first) {
    action is not :renew
      and if action is :check_out(taker) { taker.borrower == first.holder.borrower }
  }

  // Nobody loses a reservation through what someone else does.
  claim every borrower: Text {
    if before.is_waiting(set, borrower) and not after.is_waiting(set, borrower) {
      action == :withdraw(borrower) or action is :check_out(taker) and taker.borrower == borrower
    }
  }
}

// Whether an action is accepted depends on the loans, the queues, today's numbers, the parts that
// the set has had and the closures that have been announced. So a later line can't change it.
pub proof fn other_days_are_ignored(a: Ledger, b: Ledger, set: Text, action: Action) {
  require a.today == b.today, identical(a.loans, b.loans), identical(a.queues, b.queues)
  require every part: Text {
    a.catalog.has_had_part(set, part, a.today) == b.catalog.has_had_part(set, part, b.today)
  }

  require identical(a.catalog.productions_of, b.catalog.productions_of)
  require a.catalog.terms_on(set, a.today) == b.catalog.terms_on(set, b.today)
  require a.catalog.policy_on(a.today) == b.catalog.policy_on(b.today)
  require every day: Date {
    a.catalog.is_closed(day, a.today) == b.catalog.is_closed(day, b.today)
  }

  claim a.allows(set, action) == b.allows(set, action)
}

// The rules speak of reels, so this gives a proof about a whole loan one reel to go by.
proof fn every_loan_has_a_holder(ledger: Ledger, set: Text) {
  claim if ledger.loans.get(set) is some(loan) {
    ledger.holder_of(set, loan.out.keys()[0]) is not none
  }
}
