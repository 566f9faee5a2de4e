# reels

A broadcaster's archive lends reels and tapes to producers, who then pass them down the corridor.
This library, with its small command, replays the librarians' log to say what's due, who answers for
it, who is waiting for it and who may borrow more.

These are the words that it uses:
- A **set** is what the archive lends. It has one reel for each of its **parts**, and it stays
  outstanding until all of them are back.
- A **production** is a program or a department that someone borrows for, such as news.
- A reel's **holder** is the borrower who answers for it. A **handover** passes it to another
  borrower, who becomes its holder only when they confirm.
- A **recall** asks for a set back early. It never makes a due date later, and it prevents renewal.
- A late reel is first overdue, then at final notice, and then declared lost. On the way, its holder
  and its production can be **blocked**, which stops them getting more reels or more time.
- A lost reel is **settled** when the librarians stop holding it against anyone.
- A **turn** is the few days for which a set on the shelf is kept for the first who is waiting for
  it.

## Running it

The command reads two files. The **catalog** says what can be borrowed, by whom and for how long,
and the **log** says what has happened. From this folder, these commands build it and list the reels
that the example's librarians should chase:

    stet build
    tmp/main chase example/catalog.txt example/log.txt --on 2027-01-08

```
reels: 2 entries were refused; the history says why
Chase list on 2027-01-08
REELS            HOLDER  PRODUCTION  DUE         STATUS
moon-landing/2   bob     arts        2027-01-06  RECALLED; overdue, 2 days late, lost in 28 days
moon-landing/3   ann     news        2027-01-06  RECALLED; overdue, 2 days late, lost in 28 days; bob hasn't confirmed
cup-final/sound  dev     sport       2026-11-30  lost, 39 days late
great-flood      cat     news        2027-01-04  overdue, 4 days late, lost in 26 days; wanted by eve
```

The first line goes to standard error. An entry that the rules refuse has no effect, and the
example's log has two. To see why they were refused, write `history` in place of `chase`. There are
six reports:

| Report | What it lists |
|-|-|
| `chase` | Reels that are recalled, late or waiting for a confirmation, with recalls first and then by due date |
| `loans` | Every reel that's out, by due date |
| `renewals` | Whether each loan could be renewed, and if not, every reason |
| `borrowers` | Which borrowers and productions may borrow more, and why the others may not |
| `queue` | Who is waiting for each set, in order, and whose turn it is |
| `history` | What became of each entry in the log |

Without `--on`, the report is for today. The exit code is 1 for a mistake in a file, such as an
unknown name or dates out of order, 2 for a wrong option or an unreadable file, and 3 if output was
lost. A closed pipe, as after `| head`, ends it quietly with 141.

## The two files

Names are single words, and case matters. A line that starts with `#` is a comment. A comment can't
follow other words, and the name of a part or a production can't start with `#` or have a comma. Nor
can it be `from` or `until`, in any mix of capitals, so that a mistyped date isn't read as names.

End every line with a line break. If either file's last line isn't blank and has none, even a
comment, the command warns on standard error that the file may have been cut short. It reads that
line as it stands, and the report and the exit code are as usual. **A cut between lines can't be
noticed.**

### The catalog

The catalog has the borrowing periods, the sets, the borrowers, the policy and the desk's closures.
A period is for a format and a rarity, and comes before the sets that use it. A set with no `parts`
is a single reel. A borrower's line lists the productions that they may borrow for. No list of parts
or productions may name one twice.

    period film rare 14 days 1 renewal
    set moon film rare parts 1 2 3
    borrower ann on news arts
    borrower bob on arts
    policy lost 30

| Policy | Default | Meaning |
|-|-|-|
| `recall-notice` | 2 | A recalled set is due in this many days, unless it was due sooner. Once it's late, its holders are blocked |
| `final-notice` | 14 | At this many days late, a reel's holder is blocked |
| `lost` | 30 | At this many days late, a reel is declared lost, and its production is blocked too |
| `late-sets` | 3 | A production is blocked while it has this many late sets |
| `pickup` | 3 | A turn to collect a set lasts through this many days after the day that it starts, and on to an open day |

**To change a period, a set or a policy, add a dated line, and don't edit the old one.** Every
report replays the whole log, so an edited line would change what became of past entries.

    period film rare 7 days 1 renewal from 2027-02-01
    set moon film rare parts 1 2 3 4 from 2027-04-01
    policy lost 20 from 2027-03-01

- A dated line is in force from that day until the next date for the same format and rarity, set or
  policy. Before the first date, the undated line holds, or else the policy's default.
- Dated lines may come in any order. A dated period or set needs the undated one somewhere above it,
  and a dated set needs its own period above it too.
- A dated `set` line gives the format, rarity and parts anew, so with no `parts` it's a single reel.
  The set's queue carries on.
- A loan keeps the parts, period, renewals, `recall-notice`, `final-notice` and `lost` from the day
  of its checkout, until all of it is back. `late-sets` goes by the day of the entry or the report,
  and `pickup` by the day that a turn starts.
- A `borrower` line can't have a date, so **nobody can be taken off a production that they've
  borrowed for.** If you remove it from their line, their old entries become mistakes. Every other
  name in the log has to stay in the catalog too.
- Two lines for the same thing from the same date are a mistake, and so is any day, past or future,
  on which `final-notice` isn't less than `lost`.

### The log

The log is in order of date. A set is checked out whole. After that, `moon` means every part that's
still out, settled or not, and `moon/2,3` just those parts. In the lists of reels that are out,
`moon` always means all of that loan's parts, and parts come in that loan's order. An entry may name
any part that the set has had up to its day, and any other is a mistake. One that the loan lacks is
refused as already back.

    2027-01-04 checkout moon to ann for news
    2027-01-05 handover moon/2,3 from ann to bob
    2027-01-05 confirm moon/2 by bob for arts
    # Bob declines the other reel, or Ann thinks better of it.
    2027-01-06 cancel moon/3
    2027-01-18 renew moon
    2027-01-20 recall moon
    2027-01-21 return moon/1,3
    # The lost reel is no longer chased, and no longer blocks anyone.
    2027-03-01 settle moon/2

## Closures

The catalog lists the days on which the desk is closed. Both ends are closed days, and the last
can't be before the first. Closures may
come in any order, touch, overlap or repeat.

    closed 2026-12-24 to 2026-12-28 announced 2026-12-01

- A checkout, a renewal or a recall that would make a set due on a closed day makes it due on the
  next open day. A renewal adds its period to the due date as it stands.
- An entry or a report goes by the closures that were announced on or before its own day.
- An announcement moves no due date, so a set can still be due in a closure that was announced
  after it got that date. **A recall doesn't move it to a later day,** since no recall ever does.
- If no open day is left in the year 9999, a checkout or a renewal is refused, and a recall keeps
  the due date.
- A turn that would end on a closed day ends on the next open one, or on 9999-12-31 if there's none.
  It goes by the closures announced on or before the day that it starts, so a later one doesn't
  move it.
- Periods, notice, days late and turns count calendar days, closed or not. Entries on closed days
  are handled as usual.

## Queues

Each set has a queue, which can be joined whether the set is out, lost or on the shelf.

    2027-01-05 reserve moon by cat for news
    2027-01-06 recall moon by bob for arts
    2027-01-07 withdraw moon by cat

- `reserve` joins the back. A recall with a name is an urgent reservation, which goes behind earlier
  urgent ones and ahead of the rest. It also recalls the set, if that's out.
- While anyone waits, the set isn't renewed, and `chase` and `loans` say who wants it first.
- Once every part is back, the set is kept for the first in the queue, and nobody else can check it
  out. A turn starts that day, and afresh whenever a different borrower becomes first.
- Their checkout, for any of their productions, ends their reservation. If an urgent one is still
  waiting, the new loan is recalled at once.
- A reservation that isn't collected in its turn lapses, and the next turn starts the following day,
  with no entry in the log.
- Handovers change no queue, so a holder may pass a set to someone who isn't waiting for it. A
  recipient who is waiting has to withdraw. Until they do, they prevent the set's renewal, and it's
  kept for them in their turn once it's back.
- **Someone who recalled a set should get it by a return and a checkout.** A handover leaves the
  loan recalled, even if they withdraw, so their own recall blocks them once the set is late.

## The library

Add this folder to your project with `stet add DIR local/reels`, and write `import local/reels`.
[reels.stet](reels.stet) lists all that it offers. It reads no files and no clock.

Build a `Catalog`, or read one with `parse_catalog`. Then either give `replay_log` the entries from
`parse_log`, or drive a `Ledger` yourself with `advance_to` and `apply`, and ask it for `holder_of`,
`renewal` and `blocks_on`. `to_chase` gives the chase list as data. The actions for a queue are
`reserve`, `recall_for` and `withdraw`. `ledger.queues.of(set)` is a set's queue, and
`ledger.queues.turns` has each set that's being kept.
[example/demo.stet](example/demo.stet) is a short program to start from.

**`holder_of` and `blocks_on` don't check the names that they're given.** A misspelled set or part
looks as if the archive has it, and a misspelled borrower or production looks as if it isn't
blocked.

`Catalog.add_period` and `add_set` take `from: DATE`. For a dated policy, `add` each number to a
`PolicySchedule`, and give that to `Catalog.set_policy`, which checks it whole. It replaces the
catalog's whole policy, including any numbers that were already given. `set_on`, `terms_on`
and `policy_on` say what's in force on a day. A `Loan` has the `terms` and `policy` that it keeps,
and its parts are those that `set_on` gives for its `checked_out_on`.
`Catalog.add_closure` takes a closure's first day, its last day and the day of its announcement.

## What's proved

The compiler proves these for every catalog, and for any entries that a ledger is given.

- **Holders.** A reel gets a new holder only by a checkout, or when the recipient confirms a
  handover that its holder began. It can always be returned, and its set isn't lent again until
  every part is.
- **Due dates.** A loan keeps the parts and the numbers from the day of its checkout. Only a renewal
  makes it due later, and a recalled set is never renewed. A new due date is the first open day once
  the period or the notice has run.
- **Blocks.** Borrowers and productions are blocked exactly as the policy table says, not counting
  settled reels. Nobody who is blocked gets a checkout, a confirmation or a renewal.
- **Queues.** While anyone waits for a set, it isn't renewed, and only the first can check it out.
  Only an urgent reservation overtakes another, and none lapses until its whole turn is over.
- **Refusals.** An entry is accepted exactly when the rules allow it, and one that's refused changes
  nothing. A renewal is granted exactly when `Ledger.renewal` says that it would be.
- **Dated lines.** Adding a dated period, set or policy doesn't change what was in force on an
  earlier day, and a closure only counts from its announcement.
- **The lists.** `on_loan` has every reel that's out, and `to_chase` has just those that are late,
  recalled or waiting for a confirmation, and aren't settled. Each is there once, with its true
  holder and due date. A replay's history has each entry up to its date once, in order.
- **The catalog.** No list names a part or a production twice, and `final-notice` is less than
  `lost` on every day.

[src/ledger_rules.stet](src/ledger_rules.stet) has the exact rules for an entry, and
`stet prove --list-claims` lists the claims.

## What's only tested

The proofs start from a `Catalog` and a list of entries, and stop at data, so the rest is only
tested:

- Tests cover the reading of the two files, which sets and borrowers a catalog accepts, and the
  productions that it gives each borrower.
- The proofs go by the numbers that `policy_on` gives for a day. Tests show that they're the right
  ones.
- Tests show that a replay applies each entry as it's written, records its outcome, and stops only
  for a mistake, and that the functions in reels.stet just call the proved ones in src/.
- Tests cover all that's printed, including the reasons for a refusal or a block, and that a dated
  line or a closure leaves earlier reports and outcomes as they were.
- Tests cover the command's options, warnings, exit codes and speed, and that nothing panics.

Besides worked examples, the tests compare the ledger and all six reports with a separate, slow
model over random catalogs and logs. The scripts in test/ replay large logs. One of 670,000 entries
takes about 3 seconds and 470 MB. An entry takes time in proportion to the length of its set's
queue, so 50,000 reservations of one set take about a second.

To check a change, run `stet prove --thorough` and then `stet test --thorough --scripts`.
