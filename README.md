# reels

A library, with a small command, that replays an archive's log of checkouts, handovers, renewals,
recalls, returns and reservations. It says what's due, who answers for it, who is waiting for it and
who may borrow more.

## Running it

    stet build
    tmp/main chase example/catalog.txt example/log.txt --on 2027-01-08

```
Chase list on 2027-01-08
REELS            HOLDER  PRODUCTION  DUE         STATUS
moon-landing/2   bob     arts        2027-01-06  RECALLED; overdue, 2 days late, lost in 28 days
moon-landing/3   ann     news        2027-01-06  RECALLED; overdue, 2 days late, lost in 28 days; bob hasn't confirmed
cup-final/sound  dev     sport       2026-11-30  lost, 39 days late
great-flood      cat     news        2027-01-04  overdue, 4 days late, lost in 26 days; wanted by eve
```

| Report | What it lists |
|-|-|
| `chase` | Reels that are recalled, late or waiting for a confirmation, with recalls first |
| `loans` | Every reel that's out |
| `renewals` | Whether each loan could be renewed, and if not, every reason |
| `borrowers` | Which borrowers and productions may borrow more, and why the others may not |
| `queue` | Who is waiting for each set, in order, and whose turn it is |
| `history` | What became of each entry in the log |

Without `--on`, the report is for today. An entry that the rules refuse has no effect, and standard
error says how many there were. The exit code is 1 for a mistake in a file, such as an unknown name
or dates out of order, 2 for a wrong option or an unreadable file, and 3 if output was lost. A
closed pipe, as after `| head`, ends it quietly with 141.

## The two files

Names are single words, and case matters. A line that starts with `#` is a comment. A comment can't
follow other words, and the name of a part or a production can't start with `#` or have a comma. Nor
can it be `from` or `until`, in any mix of capitals, so that a mistyped date isn't read as names.

End every line with a line break. If either file's last line isn't blank and has none, even a
comment, the command warns on standard error that the file may have been cut short. It reads that
line as it stands, and the report and the exit code are as usual. **A cut between lines can't be
noticed.**

The catalog has the periods, the sets, the borrowers, the policy and the closures. A period comes
before the sets that use it, and a set with no `parts` is a single reel. No list of parts or
productions may name one twice.

    period film rare 14 days 1 renewal
    set moon film rare parts 1 2 3
    borrower ann on news arts
    borrower bob on arts
    policy lost 30

| Policy | Default | Meaning |
|-|-|-|
| `recall-notice` | 2 | A recalled set is due in this many days, unless it was due sooner. Once it's late, its holders are blocked |
| `final-notice` | 14 | At this many days late, a reel's holder is blocked |
| `lost` | 30 | At this many days late, a reel is declared lost, and its production is blocked too |
| `late-sets` | 3 | A production is blocked while it has this many late sets |
| `pickup` | 3 | A turn to collect a set lasts through this many days after the day that it starts, and on to an open day |

**To change a period, a set or a policy, add a dated line, and don't edit the old one.** Every report
replays the whole log, so an edited line would change what became of past entries.

    period film rare 7 days 1 renewal from 2027-02-01
    set moon film rare parts 1 2 3 4 from 2027-04-01
    policy lost 20 from 2027-03-01

- A dated line is in force from that day until the next date for the same format and rarity, set or
  policy. Before the first date, the undated line holds, or else the policy's default.
- Dated lines may come in any order. A dated period or set needs the undated one somewhere above it,
  and a dated set needs its own period above it too.
- A dated `set` line gives the format, rarity and parts anew, so with no `parts` it's a single reel.
  The set's queue carries on.
- A loan keeps the parts, period, renewals, `recall-notice`, `final-notice` and `lost` from the day
  of its checkout, until all of it is back. `late-sets` goes by the day of the entry or the report,
  and `pickup` by the day that a turn starts.
- A `borrower` line can't have a date.
- Two lines for the same thing from the same date are a mistake, and so is any day, past or future,
  on which `final-notice` isn't less than `lost`.

The log is in order of date. A set is checked out whole. After that, `moon` means every part that's
still out, settled or not, and `moon/2,3` just those parts. In the lists of reels that are out,
`moon` always means all of that loan's parts, and parts come in that loan's order. An entry may name
any part that the set has had up to its day, and any other is a mistake. One that the loan lacks is
refused as already back.

    2027-01-04 checkout moon to ann for news
    2027-01-05 handover moon/2,3 from ann to bob
    2027-01-05 confirm moon/2 by bob for arts
    # Bob declines the other reel, or Ann thinks better of it.
    2027-01-06 cancel moon/3
    2027-01-18 renew moon
    2027-01-20 recall moon
    2027-01-21 return moon/1,3
    # The lost reel is no longer chased, and no longer blocks anyone.
    2027-03-01 settle moon/2

## Closures

The catalog lists the days on which the desk is closed. Both ends are closed days, and closures may
come in any order, touch, overlap or repeat.

    closed 2026-12-24 to 2026-12-28 announced 2026-12-01

- A checkout, a renewal or a recall that would make a set due on a closed day makes it due on the
  next open day. A renewal adds its period to the due date as it stands.
- An entry or a report goes by the closures that were announced on or before its own day.
- An announcement moves no due date, so a set can still be due in a closure that was announced
  after it got that date. **A recall doesn't move it to a later day,** since no recall ever does.
- If no open day is left in the year 9999, a checkout or a renewal is refused, and a recall keeps
  the due date.
- A turn that would end on a closed day ends on the next open one, or on 9999-12-31 if there's none.
  It goes by the closures announced on or before the day that it starts, so a later one doesn't
  move it.
- Periods, notice, days late and turns count calendar days, closed or not. Entries on closed days
  are handled as usual.

## Queues

Each set has a queue, which can be joined whether the set is out, lost or on the shelf.

    2027-01-05 reserve moon by cat for news
    2027-01-06 recall moon by bob for arts
    2027-01-07 withdraw moon by cat

- `reserve` joins the back. A recall with a name is an urgent reservation, which goes behind earlier
  urgent ones and ahead of the rest. It also recalls the set, if that's out.
- While anyone waits, the set isn't renewed, and `chase` and `loans` say who wants it first.
- Once every part is back, the set is kept for the first in the queue, and nobody else can check it
  out. A turn starts that day, and afresh whenever a different borrower becomes first.
- Their checkout, for any of their productions, ends their reservation. If an urgent one is still
  waiting, the new loan is recalled at once.
- A reservation that isn't collected in its turn lapses, and the next turn starts the following day,
  with no entry in the log.
- Handovers change no queue, so a holder may pass a set to someone who isn't waiting for it. A
  recipient who is waiting has to withdraw. Until they do, they prevent the set's renewal, and it's
  kept for them in their turn once it's back.

## The library

Add this folder to your project with `stet add DIR local/reels`, and write `import local/reels`.
[reels.stet](reels.stet) lists all that it offers. It reads no files and no clock.

Build a `Catalog`, or read one with `parse_catalog`. Then either give `replay_log` the entries from
`parse_log`, or drive a `Ledger` yourself with `advance_to` and `apply`, and ask it for `holder_of`,
`renewal` and `blocks_on`. `to_chase` gives the chase list as data. The actions for a queue are
`reserve`, `recall_for` and `withdraw`. `ledger.queues.of(set)` is a set's queue, and
`ledger.queues.turns` has each set that's being kept.
[example/demo.stet](example/demo.stet) is a short program to start from.

`Catalog.add_period` and `add_set` take `from: DATE`. For a dated policy, `add` each number to a
`PolicySchedule`, and give that to `Catalog.set_policy`, which checks it whole. `set_on`, `terms_on`
and `policy_on` say what's in force on a day. A `Loan` has the `terms` and `policy` that it keeps,
and its parts are those that `set_on` gives for its `checked_out_on`.
`Catalog.add_closure` takes a closure's first day, its last day and the day of its announcement.

## What's proved

These rules hold for every catalog and every ledger. An action is what one entry of the log does.
Where a rule uses a policy's number, it's the one that `policy_on` gives for the day. That this is
the right number is only tested.

Holders and returns:
- A reel gets a new holder only by a checkout from the archive, or when the recipient confirms a
  handover that its holder began. A handover waits until it's confirmed or canceled, or the reel is
  returned.
- A reel stays out until that reel is returned, and a set isn't lent while any part is out. A reel
  that's out can always be returned, and returning a set by its bare name always ends its loan.
- A checkout lends just the parts that the set has that day, and the loan never gains another. They
  can be returned by name even if the set has since lost them.
- A reel is marked as settled only by a `settle` that's about it, and only once it's lost. The mark
  stays until the reel is returned.

Due dates:
- A loan keeps the period, renewals, `recall-notice`, `final-notice` and `lost` from the day of its
  checkout. The period is the one for the set's format and rarity on that day. No action changes
  them, and the rules below go by them.
- A checkout is due after one period. A renewal adds a period to the due date, and uses up one of
  the loan's renewals. If either date is closed, the set is due on the next open day.
- A recall makes a set due in `recall-notice` days, or on the next open day if that one is closed.
  It keeps the due date if that's sooner, or if no open day is left. A checkout that leaves an urgent
  reservation waiting is recalled at once.
- Nothing else moves a due date, uses a renewal or marks a set as recalled.
- No action gives a set a new due date on a day that's been announced as closed, or skips an open
  day to avoid a closure. A date that it already had can be closed later, and a recall may leave it.
- Only a renewal makes a due date later, and no action makes a reel late. A recall lasts until the
  whole set is back, and no renewal is granted meanwhile.

Blocks and refusals:
- No checkout, confirmation or renewal is accepted for a blocked borrower or production. They're
  blocked exactly as the policy table says, not counting settled reels, and never without a late
  reel of their own.
- An action is accepted exactly when the rules allow it, as `Ledger.allows` in src/ledger.stet
  spells out. A renewal is granted exactly when `Ledger.renewal` says, and until the date it gives.
- Given the same loans and queues, whether an action is accepted doesn't depend on a period, a set's
  line or a policy that starts later, or on a closure that's announced later.
- A refused action changes nothing, and no action changes another set's loan, queue or turn.
- A new ledger has nothing on loan, and none of its methods but `apply` changes a loan.

Queues:
- While anyone waits for a set, it isn't renewed, and only the first in its queue can check it out.
- A reservation joins the back. An urgent one goes just behind the other urgent ones, and replaces
  its borrower's ordinary one. A checkout or a withdrawal removes just that borrower's reservation.
  No other action changes a queue, and nobody is in one twice.
- A set is kept for the first in its queue exactly while all of it is back.
- A turn ends on the first open day that's at least `pickup` days after it starts, or on 9999-12-31
  if there's none. It goes by its first day's number, and the closures announced by then. No action
  or announcement shortens or stretches it while the same borrower is first.
- As days pass, a reservation lapses exactly when its whole turn is over, and the next turn starts
  the following day.
- A set that's out has been recalled if anyone waits for it urgently.

Building a catalog:
- A set that `add_set` accepts has the format, rarity and parts that were given, from its date until
  the set's next one, and the periods that were added for that format and rarity. Adding a dated one
  changes neither those nor the parts that an entry may name, for any earlier day.
- A period holds from its date until the next one for the same format and rarity, in whatever order
  they're added. A policy's numbers are stored in the same way. Adding a dated one changes nothing
  for an earlier day, and a second from the same date is refused.
- `set_policy` accepts a schedule exactly when `final-notice` is less than `lost`, before the first
  date and on every day. It then replaces the whole policy, including any numbers already given.
- `add_closure` closes just the days from its first through its last, and only as of its
  announcement. It's refused exactly when the last day is before the first.
- No set has a part twice, and no borrower has a production twice.

The lists and the replay:
- `to_chase` has every reel that's late, recalled or waiting for a confirmation, unless it's
  settled, and no other. Each is there once, under its holder, with its true due date, days late and
  stage. Recalls come first, and the recalls and the rest are each in order of due date.
- `on_loan` has every reel that's out once, with the same details, in order of due date.
- If `replay_log` succeeds, the log was in order of date, and the history has each entry up to the
  report's date once, in the log's order. The ledger is for that date and the catalog it was given.

## What's only tested

The proofs start from a `Catalog` and a list of entries, and stop at data. So these are only tested:
- Reading the two files, and which sets and borrowers a catalog accepts.
- That a borrower gets the productions that were listed, and that adding a borrower leaves
  the rest of the catalog as it was.
- That `policy_on` gives each number that's in force on a day, or its default if there's none.
- That a dated line or a closure leaves the printed reports and the replay's outcomes unchanged
  before its date or its announcement.
- That the replay applies each entry to the ledger as it's written, records the right outcome, and
  stops only for a mistake in the log.
- That `to_chase`, `on_loan` and `replay_log` just call the proved functions in src/, which are
  `holdings.to_chase`, `holdings.all` and `replay.run`.
- Which reasons are given for a refusal, a block or a renewal that can't be granted.
- All six printed reports, including "lost in N days", the order of ties and of parts, when a bare
  name is used, and what they say of queues.
- The command's options, warnings and exit codes, its speed, and that nothing panics.

src/model_ledger.tests compares the ledger with a separate model, over random logs under random closures,
policies, periods and sets, dated and undated. src/model_reports.tests replays such logs from text,
and compares all six reports with the model, apart from the history's reasons, which have examples.
test/large.sh replays 670,000 entries, which takes about 3 seconds and 470 MB. test/queues.sh
replays 401,000 that are mostly about queues. An entry takes time in proportion to the length of its
set's queue, so 50,000 reservations of one set take about a second. test/closures.sh replays 300,000
entries against 100,000 closures, which takes under a second.

Looking for a block only visits the loans that cause one. test/busy.sh replays 1,088,000 entries with
5,000 sets out at once, which takes about 2 seconds with 200 productions, one, or a single borrower.

[REVIEWS.md](REVIEWS.md) has the points that reviews have raised.
