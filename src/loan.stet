// One loan of one set. Its reels share a due date, and each has its own holder.
import time { Date }
import ./catalog { Holder, Terms }
import ./closures { ClosedDays }
import ./numbers { Count }
import ./party { Party }
import ./policy { LoanPolicy }
import ./reel_set { PartNames }
import ./refusal { Block, Obstacle, Refusal }
import ./stage { Stage }

// The state of a reel that's out.
pub data Custody {
  holder: Holder,
  offered_to: Text? = none,  // the borrower who has yet to confirm a handover
  is_settled: Bool = false,  // it's lost, and the librarians no longer hold that against anyone
}

pub type Loan {
  pub readonly checked_out_on: Date,
  pub readonly terms: Terms,        // as they were on that day
  pub readonly policy: LoanPolicy,  // as it was on that day
  pub readonly due: Date,
  pub readonly renewals: Count = 0,
  pub readonly recalled_on: Date? = none,
  pub readonly out: Map<Text, Custody>,  // by part, for the parts that aren't back yet
}

pub type Renewal = granted(until: Date) | refused(List<Obstacle>)

internal fn Loan.new(
  parts: PartNames,
  terms: Terms,
  policy: LoanPolicy,
  holder: Holder,
  today: Date,
  closed: ClosedDays,
) -> Loan {
  claim succeeds == closed.has_open_day(today, terms.days)
  claim if succeeds { result.terms == terms and result.policy == policy }
  claim if succeeds { result.is_new(parts, holder, today, closed) }

  due = closed.open_day_after(today, terms.days) else fail Refusal.past_calendar
  var out = Map<Text, Custody>()
  for part in parts { out[part] = Custody { holder } }
  Loan { checked_out_on: today, terms, policy, due, out }
}

// These parts went out to the holder today, until the first open day after one period, and
// nothing has happened since.
internal spec fn Loan.is_new(
  self,
  parts: [Text],
  holder: Holder,
  today: Date,
  closed: ClosedDays,
) -> Bool {
  @checked_out_on == today
    and closed.is_first_open(today, @terms.days, @due)
    and @renewals == 0
    and not @out.is_empty()
    and @recalled_on is none
    and every part: Text {
      @out.get(part) == if parts.has(part) { some(Custody { holder }) } else { none }
    }
}

// Returns none if the part isn't out.
pub fn Loan.holder_of(self, part: Str) -> Holder? { @out.get(part)?.holder }

pub fn Loan.has_part_with(self, borrower: Str) -> Bool {
  @out.any((_, custody) => custody.holder.borrower == borrower)
}

pub fn Loan.counts_against(self, party: Party) -> Bool {
  claim result == any _, custody in @out {
    not custody.is_settled
      and (party == :borrower(custody.holder.borrower)
        or party == :production(custody.holder.production))
  }

  @out.any((_, custody) => not custody.is_settled and party.is_one_of(custody.holder))
}

// Returns the borrowers and productions that have a part, settled or not. A renewal goes by these,
// since it would give every part more time, and its refusal lists the blocks on all of them.
pub fn Loan.parties(self) -> Set<Party> {
  claim every party: Party {
    result.has(party) == any _, custody in @out { party.is_one_of(custody.holder) }
  }

  var parties = Set<Party>()
  for _, custody in @out { parties.extend(Party.both_of(custody.holder)) }
  parties
}

// Returns those that have a part which isn't settled. The index of late loans goes by these, since
// a settled part blocks nobody.
internal fn Loan.answerable_parties(self) -> Set<Party> {
  claim every party: Party { result.has(party) == @counts_against(party) }

  var parties = Set<Party>()
  for _, custody in @out {
    invariant every party: Party {
      parties.has(party) == any part, its in @out {
        not _rest.has(part) and not its.is_settled and party.is_one_of(its.holder)
      }
    }

    if not custody.is_settled { parties.extend(Party.both_of(custody.holder)) }
  }

  parties
}

// This is 0 on the due date, and negative before it.
pub fn Loan.days_late(self, today: Date) -> Int { time.days_between(@due, today) }

pub fn Loan.stage(self, today: Date) -> Stage { Stage.after(@days_late(today), @policy) }

// Returns the day on which the loan will reach its next stage, if the calendar has one.
internal fn Loan.next_stage_on(self, today: Date) -> Date? {
  claim if result is some(next) { next > today }
  claim every day: Date {
    if day >= today {
      (@stage(day) != @stage(today)) == (result is some(next) and next <= day)
    }
  }

  match @stage(today) {
    :on_time => @due.plus_days(1)
    :overdue => @due.plus_days(@policy.final_notice)
    :final_notice => @due.plus_days(@policy.lost)
    :lost => none
  }
}

internal fn Loan.hand_over(edit self, parts: [Text], giver: Str, recipient: Str) {
  claim if succeeds {
    @is_update_of(old self, parts, was => Custody { ..was, offered_to: recipient })
  }

  claim succeeds
    == (giver != recipient and every part in parts {
      (old @out).get(part) is some(was) and was.holder.borrower == giver and was.offered_to is none
    })

  if giver == recipient { fail Refusal.handover_to_self }
  for part in parts {
    custody = @custody_of(part)
    if custody.holder.borrower != giver { fail Refusal.held_by(part, custody.holder.borrower) }
    if custody.offered_to is some(other) { fail Refusal.offered_to(part, other) }
  }

  @update(parts, custody => Custody { ..custody, offered_to: recipient })
}

internal fn Loan.confirm(edit self, parts: [Text], recipient: Holder) {
  claim if succeeds {
    @is_update_of(old self, parts, _ => Custody { holder: recipient })
  }

  claim succeeds
    == parts.all(part => (old @out).get(part) is some(was) and was.offered_to == recipient.borrower)

  for part in parts {
    expected = @custody_of(part).offered_to else fail Refusal.not_offered(part)
    if expected != recipient.borrower { fail Refusal.offered_to(part, expected) }
  }

  @update(parts, _ => Custody { holder: recipient })
}

internal fn Loan.cancel_handover(edit self, parts: [Text]) {
  claim if succeeds {
    @is_update_of(old self, parts, was => Custody { ..was, offered_to: none })
  }

  claim succeeds
    == parts.all(part => (old @out).get(part) is some(was) and was.offered_to is not none)

  for part in parts {
    if @custody_of(part).offered_to is none { fail Refusal.not_offered(part) }
  }

  @update(parts, custody => Custody { ..custody, offered_to: none })
}

// A recall never makes a due date later, so a set stays due on a day that has since been closed if
// the notice leaves no open day before it.
internal fn Loan.recall(edit self, today: Date, closed: ClosedDays) {
  claim @is_due_after_recall(old @due, today, closed)
  claim @due <= old @due and @recalled_on == ((old @recalled_on) else today)
  claim identical(self, Loan { ..old self, due: @due, recalled_on: @recalled_on })

  if @recalled_on is none { @recalled_on = today }
  if closed.open_day_after(today, @policy.recall_notice) is some(deadline) and deadline < @due {
    @due = deadline
  }
}

// It's due on the first open day after the notice, or on the day that it `was_due` if that's
// sooner.
internal spec fn Loan.is_due_after_recall(
  self,
  was_due: Date,
  today: Date,
  closed: ClosedDays,
) -> Bool {
  if @due < was_due {
    closed.is_first_open(today, @policy.recall_notice, @due)
  } else {
    @due == was_due and closed.skips_no_open_day(today, @policy.recall_notice, @due)
  }
}

// Says what asking for a renewal today would lead to. A refusal gives every reason, including
// the `blocks` that are on its parties, and the borrower that it's `wanted_by` first.
internal fn Loan.renewal(
  self,
  today: Date,
  closed: ClosedDays,
  blocks: [Block],
  wanted_by: Text?,
) -> Renewal {
  claim (result is :granted(_))
    == (blocks.is_empty() and wanted_by is none and @is_renewable(today, closed))
  claim if result is :granted(until) { closed.is_first_open(@due, @terms.days, until) }
  claim if result is :refused(reasons) { not reasons.is_empty() }

  var obstacles = List<Obstacle>()
  if @recalled_on is some(date) { obstacles.push(:recalled(date)) }
  if @days_late(today) > 0 { obstacles.push(:overdue(@days_late(today))) }
  if @renewals >= @terms.renewals { obstacles.push(:no_renewals_left(@terms.renewals)) }
  obstacles.append(blocks.map(block => Obstacle.blocked(block)))
  until = closed.open_day_after(@due, @terms.days)
  if until is none { obstacles.push(:past_calendar) }
  if wanted_by is some(borrower) { obstacles.push(:wanted_by(borrower)) }
  if obstacles.is_empty() and until is some(date) { :granted(date) } else { :refused(obstacles) }
}

// Nothing about the loan itself prevents a renewal.
internal spec fn Loan.is_renewable(self, today: Date, closed: ClosedDays) -> Bool {
  @recalled_on is none
    and time.days_between(today, @due) >= 0
    and @renewals < @terms.renewals
    and closed.has_open_day(@due, @terms.days)
}

internal fn Loan.renew(
  edit self,
  today: Date,
  closed: ClosedDays,
  blocks: [Block],
  wanted_by: Text?,
) {
  claim succeeds
    == (blocks.is_empty() and wanted_by is none and (old self).is_renewable(today, closed))
  claim if succeeds {
    closed.is_first_open(old @due, @terms.days, @due) and @renewals == old @renewals + 1
  }

  claim identical(self, Loan { ..old self, due: @due, renewals: @renewals })

  match @renewal(today, closed, blocks, wanted_by) {
    :refused(obstacles) => fail Refusal.not_renewable(obstacles)
    :granted(until) => {
      @due = until
      @renewals += 1
    }
  }
}

internal fn Loan.settle(edit self, parts: [Text]) {
  claim if succeeds {
    @is_update_of(old self, parts, was => Custody { ..was, is_settled: true })
  }

  claim succeeds == parts.all(part => (old @out).has(part))

  for part in parts { _ = @custody_of(part) }
  @update(parts, custody => Custody { ..custody, is_settled: true })
}

internal fn Loan.take_back(edit self, parts: [Text]) {
  claim succeeds == parts.all(part => (old @out).has(part))
  claim identical(self, Loan { ..old self, out: @out })
  claim if succeeds {
    @out.is_empty() or any part, _ in old @out { not parts.has(part) }
  }

  claim if succeeds {
    every part: Text {
      @out.get(part) == if parts.has(part) { none } else { (old @out).get(part) }
    }
  }

  for part in parts { _ = @custody_of(part) }
  @out.retain((part, _) => not parts.has(part))
}

fn Loan.update(edit self, parts: [Text], change: pure fn(Custody) -> Custody) {
  claim @is_update_of(old self, parts, change)

  for part, edit custody in @out {
    if parts.has(part) { custody = change(custody) }
  }
}

// The change has been made to each of these parts, and everything else is as it was.
spec fn Loan.is_update_of(
  self,
  before: Loan,
  parts: [Text],
  change: pure fn(Custody) -> Custody,
) -> Bool {
  identical(self, Loan { ..before, out: @out }) and every part: Text {
    @out.get(part)
      == before.out.get(part).map(was => if parts.has(part) { change(was) } else { was })
  }
}

fn Loan.custody_of(self, part: Str) -> read Custody {
  @out.get(part) else fail Refusal.already_back(part)
}
