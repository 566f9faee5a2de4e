// The state of the archive's loans and queues on one day. `apply` is the only way to change a loan.
// ledger_rules.stet says exactly what it does, and ledger_promises.stet what that rules out.
part ledger_rules, ledger_promises

import time { Date }
import ./action { Action, Parts }
import ./blocks
import ./catalog { Catalog, Holder }
import ./closures { ClosedDays }
import ./late_loans { LateLoans }
import ./loan { Custody, Loan, Renewal }
import ./names
import ./party { Party }
import ./queues { Queues, Reservation }
import ./refusal { Block, Refusal, Unknown }
import ./turns

pub data OutOfOrder { date: Date, today: Date }

OutOfOrder is Shown {
  fn text(self) -> Text { "{@date} is before {@today}, which has already been logged" }
}

pub type Ledger {
  pub readonly catalog: Catalog,
  pub readonly today: Date,
  pub readonly loans: Map<Text, Loan> = Map(),  // by set, for the sets that are outstanding
  pub readonly queues: Queues = Queues(),
  late_loans: LateLoans = LateLoans(),
  closed: ClosedDays,
}
  // A set whose parts are all back isn't outstanding.
  claim every _, loan in @loans { not loan.out.is_empty() }
  // The catalog stays the same while the ledger runs.
  claim every method { identical(@catalog, old @catalog) }
  // The rules are claims of `apply`, so no other method may change a loan.
  claim every method except [apply] { identical(@loans, old @loans) }
  // Every loan has the numbers that were in force on the day of its checkout.
  claim every set, loan in @loans { @catalog.terms_on(set, loan.checked_out_on) == loan.terms }
  claim every _, loan in @loans {
    @catalog.policy_on(loan.checked_out_on).for_loan() == loan.policy
  }
  // Every loan is of the parts that its set had that day, with no more renewals than it's allowed.
  claim every set, loan in @loans {
    @catalog.set_on(set, loan.checked_out_on) is some(reels)
      and loan.renewals <= loan.terms.renewals
      and every part, _ in loan.out { reels.parts.has(part) }
  }
  claim every _, loan in @loans { loan.checked_out_on <= @today }
  // The ledger goes by just the closures that have been announced by today.
  claim @closed.follows(@catalog.closures, @today)
  // Whatever happens after a recall, the set is due by the first open day after the notice.
  claim every _, loan in @loans {
    if loan.recalled_on is some(date) {
      every day: Date {
        if time.days_between(date, day) >= loan.policy.recall_notice and day < loan.due {
          @catalog.is_closed(day, date)
        }
      }
    }
  }
  // Nobody is let off a reel that isn't lost.
  claim every _, loan in @loans {
    every _, custody in loan.out {
      if custody.is_settled { time.days_between(loan.due, @today) >= loan.policy.lost }
    }
  }
  // No loan can escape a block by being left out of the index. It has only what's late and still
  // counts against a party, or a busy one would get ever slower.
  claim @late_loans.follows(@loans, @today)
  // A set that's on the shelf is kept for the first in its queue, and one that's out for nobody.
  claim every set: Text {
    @queues.turns.get(set)?.borrower == if @loans.has(set) { none } else { @queues.first_for(set) }
  }
  // No turn outstays its last day.
  claim every _, turn in @queues.turns { turn.until >= @today }
  // Nobody waits urgently for a set that hasn't been recalled.
  claim every set, loan in @loans {
    every each in @queues.of(set) { not each.is_urgent or loan.recalled_on is not none }
  }

pub fn Ledger.new(take catalog: Catalog, today: Date) -> Ledger {
  claim result.loans.is_empty() and result.queues.waiting.is_empty()

  closed = ClosedDays(catalog.closures, today)
  Ledger { catalog, today, closed }
}

// Any reservation whose turn ends before that date lapses. A closure that's announced by then
// applies to later entries and turns, and moves no due date or turn itself.
pub fn Ledger.advance_to(edit self, date: Date) fails OutOfOrder {
  claim succeeds == (date >= old @today)
  claim @today == if succeeds { date } else { old @today }
  claim if fails { identical(@queues, old @queues) }
  claim every set: Text { @queues.has_lapsed(old @queues, set, @today, @catalog) }

  if date < @today { fail OutOfOrder { date, today: @today } }
  if date == @today { return }

  @queues.lapse_and_announce(@today, date, @catalog, edit @closed)
  @late_loans.advance(@today, date, @loans)
  @today = date
}

// Returns none if the archive itself has the reel, or if there's no such reel.
pub fn Ledger.holder_of(self, set: Str, part: Str) -> Holder? {
  (try @loans.get(set)).holder_of(part)
}

// Returns the borrower who has yet to confirm a handover of the reel.
pub fn Ledger.recipient_of(self, set: Str, part: Str) -> Text? {
  loan = try @loans.get(set)
  (try loan.out.get(part)).offered_to
}

// Says whether a set could be renewed today. Returns none if it isn't on loan.
pub fn Ledger.renewal(self, set: Str) -> Renewal? {
  claim (result is some(:granted(_))) == @may_renew(set)
  claim if result is some(:granted(until)) {
    @closed.is_first_open(@loans[set].due, @loans[set].terms.days, until)
  }

  loan = try @loans.get(set)
  loan.renewal(@today, @closed, @blocks_on_holders(loan), @queues.first_for(set))
}

// Returns every reason that a borrower or a production may not borrow more today. It finds none for
// a name that isn't in the catalog.
pub fn Ledger.blocks_on(self, party: Party) -> List<Block> {
  claim result.is_empty() == not @is_blocked(party)

  @late_loans.blocks_on(party, @loans, @today, @catalog.policy_on(@today).late_sets)
}

// Records something that happened to a set today.
pub fn Ledger.apply(edit self, set: Str, action: Action) fails Refusal | Unknown {
  spec before = old self

  claim succeeds == before.allows(set, action)
  claim if succeeds { @is_result_of(before, set, action) } else { identical(self, before) }

  // SPEC.md's three rules follow from those, and are stated here so that no edit can lose them.
  // 1. A reel that's out has one holder, who changes only when the recipient confirms.
  claim every part: Text {
    if before.holder_of(set, part) is some(was)
        and @holder_of(set, part) is some(now)
        and now != was {
      action is :confirm(parts, taker)
        and taker == now
        and parts.covers(part)
        and before.recipient_of(set, part) == now.borrower
    }
  }

  // 2. A recall never makes a due date later, since only a renewal does, and it prevents renewal
  //    for as long as the loan lasts.
  claim if before.loans.get(set) is some(was) and @loans.get(set) is some(now) {
    (now.due <= was.due or action is :renew)
      and (if was.recalled_on is not none { now.recalled_on is not none })
  }

  claim if action is :renew and before.loans.get(set)?.recalled_on is not none { fails }

  // 3. A set stays outstanding, and isn't lent again, until each of its parts is brought back.
  claim every part: Text {
    if before.holder_of(set, part) is not none and @holder_of(set, part) is none {
      action is :bring_back(parts) and parts.covers(part)
    }
  }

  claim if action is :check_out(_) and before.loans.has(set) { fails }

  proof unfold Ledger.loan_after
  after = @loan_after(set, action)

  match action {
    :reserve(taker) => @queues.join(set, Reservation { holder: taker, is_urgent: false })
    :recall_for(taker) => @queues.join(set, Reservation { holder: taker, is_urgent: true })
    :check_out(taker) => @queues.leave(set, taker.borrower)
    :withdraw(borrower) => @queues.leave(set, borrower)
    else => {}
  }

  is_out = after is some(loan) and not loan.out.is_empty()
  @queues.update_turn(set, is_out, @today, @catalog, @closed)
  loan = after else return
  if @loans.get(set) is some(was) { @late_loans.remove(set, was, @today) }
  if loan.out.is_empty() {
    @loans.swap_remove(set)
  } else {
    @late_loans.add(set, loan, @today)
    @loans[set] = loan
  }
}

// Returns what an action would make of a set's loan, or none if the set would stay on the shelf.
fn Ledger.loan_after(self, set: Str, action: Action) -> Loan? {
  claim succeeds == @allows(set, action)

  // Without this, `apply` takes a long search to show that it keeps the ledger's claims.
  claim if succeeds and result is some(loan) {
    every part, custody in loan.out {
      @catalog.set_on(set, loan.checked_out_on) is some(reels)
        and reels.parts.has(part)
        and if custody.is_settled { time.days_between(loan.due, @today) >= loan.policy.lost }
    }
  }

  names.check(@catalog, set, action, @today)
  @check_queue(set, action)
  if @loans.get(set) is some(loan) { return @changed_loan(set, loan, action) }

  match action {
    :check_out(holder) => @checked_out_loan(set, holder)
    :reserve(_) | :recall_for(_) | :withdraw(_) => none
    else => fail Refusal.not_on_loan
  }
}

fn Ledger.check_queue(self, set: Str, action: Action) {
  match action {
    :check_out(taker) if @queues.turns.get(set) is some(turn) and turn.borrower != taker.borrower =>
      fail Refusal.kept(turn)
    :reserve(taker) => @check_may_join(set, taker, is_urgent: false)
    :recall_for(taker) => @check_may_join(set, taker, is_urgent: true)
    :withdraw(borrower) if @queues.reservation_of(set, borrower) is none =>
      fail Refusal.not_waiting(borrower)
    else => {}
  }
}

fn Ledger.check_may_join(self, set: Str, taker: Holder, is_urgent: Bool) {
  if @loans.get(set) is some(loan) and loan.has_part_with(taker.borrower) {
    fail Refusal.already_has(taker.borrower)
  }

  if @queues.reservation_of(set, taker.borrower) is some(was) and (was.is_urgent or not is_urgent) {
    fail Refusal.already_waiting(taker.borrower)
  }

  @check_not_blocked(taker)
}

// Returns a checkout's loan, which is recalled at once if someone else is waiting for it urgently.
fn Ledger.checked_out_loan(self, set: Str, holder: Holder) -> Loan {
  proved require @catalog.sets.has(set)

  @check_not_blocked(holder)
  var loan = @new_loan(set, holder)
  if @queues.of(set).any(each => each.is_urgent and each.holder.borrower != holder.borrower) {
    loan.recall(@today, @closed)
  }

  loan
}

fn Ledger.new_loan(self, set: Str, holder: Holder) -> Loan {
  proved require @catalog.sets.has(set)
  claim succeeds
    == (@catalog.terms_on(set, @today) is some(terms) and @closed.has_open_day(@today, terms.days))
  claim if succeeds {
    @catalog.terms_on(set, @today) == result.terms
      and @catalog.policy_on(@today).for_loan() == result.policy
      and @catalog.set_on(set, @today) is some(lent)
      and result.is_new(lent.parts, holder, @today, @closed)
  }

  reels = @catalog.set_on(set, @today) else panic("the set is in the catalog")
  terms = @catalog.terms_on(set, @today) else panic("the set is in the catalog")
  Loan(reels.parts, terms, @catalog.policy_on(@today).for_loan(), holder, @today, @closed)
}

// Returns what an action would make of a loan that's already out.
fn Ledger.changed_loan(self, set: Str, take loan: Loan, action: Action) -> Loan {
  is_lost = loan.stage(@today) is :lost
  match action {
    :check_out(_) => fail Refusal.still_outstanding
    :hand_over(_, _, _) | :confirm(_, _) if is_lost => fail Refusal.declared_lost
    :settle(_) if not is_lost => fail Refusal.not_lost
    :hand_over(parts, giver, recipient) => loan.hand_over(parts.names(loan), giver, recipient)
    :confirm(parts, recipient) => {
      loan.confirm(parts.names(loan), recipient)
      @check_not_blocked(recipient)
    }
    :cancel_handover(parts) => loan.cancel_handover(parts.names(loan))
    :renew => loan.renew(@today, @closed, @blocks_on_holders(loan), @queues.first_for(set))
    :recall | :recall_for(_) => loan.recall(@today, @closed)
    :bring_back(parts) => loan.take_back(parts.names(loan))
    :settle(parts) => loan.settle(parts.names(loan))
    :reserve(_) | :withdraw(_) => {}
  }

  loan
}

fn Ledger.check_not_blocked(self, holder: Holder) {
  claim succeeds == @may_borrow(holder)

  found = @blocks_on_any(Party.both_of(holder))
  if not found.is_empty() { fail Refusal.blocked(found) }
}

fn Ledger.blocks_on_holders(self, loan: Loan) -> List<Block> {
  claim result.is_empty() == every _, custody in loan.out { @may_borrow(custody.holder) }

  parties = loan.parties().keys()
  prove every _, custody in loan.out {
    parties.has(:borrower(custody.holder.borrower))
      and parties.has(:production(custody.holder.production))
  }

  @blocks_on_any(parties)
}

fn Ledger.blocks_on_any(self, parties: [Party]) -> List<Block> {
  claim result.is_empty() == every party in parties { not @is_blocked(party) }

  parties.flat_map(party => @blocks_on(party))
}
