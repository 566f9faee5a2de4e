# Reviews

The first review's bug and points 2, 3, 8 and 9 have since been mended, and `until` in point 11 is now
a mistake. Point 1 is settled: a recall never makes a due date later. The owner leaves the rest as
they are.

## 2027-01-08, at 13e531f

One bug, which is about speed. No wrong answer and no panic turned up.

**Tried.** A throwaway model agreed with the built command on 3,000 random catalogs and logs
(303,000 entries, with closures, dated lines, queues and the end of 9999). That covered each outcome,
due date, holder, queue and block in the six reports, but not the reasons. By hand: malformed
closures, the largest numbers, the years 0000 and 9999, odd characters, empty, doubled, linked and
piped files, a full disk, time zones, a caller of the library, and large inputs of several shapes.

### Bugs

**1. A report takes minutes when one production does the borrowing.** This script writes five years
of a busy desk: 200 checkouts a day, each renewed once and returned on time, with 5,000 sets out at
once. Its argument is the number of productions.

```python
import sys, datetime as dt
n = int(sys.argv[1])
with open("catalog", "w") as c, open("log", "w") as log:
    print("period film rare 14 days 1 renewal", file=c)
    for i in range(50000): print(f"set s{i} film rare", file=c)
    for i in range(1000): print(f"borrower b{i} on p{i % n}", file=c)
    for i in range(365000):
        day = dt.date(2022, 1, 1) + dt.timedelta(i // 200)
        print(day, f"checkout s{i % 50000} to b{i % 1000} for p{i % n}", file=log)
        if i >= 2000: print(day, f"renew s{(i - 2000) % 50000}", file=log)
        if i >= 5000: print(day, f"return s{(i - 5000) % 50000}", file=log)
```

- Run: `tmp/main chase catalog log --on 2026-12-31`.
- Right: "Chase list on 2026-12-31: none" in seconds, whatever the argument. The log has 1,088,000
  entries each time, nothing is ever late, and a broadcaster's news could well do most of the borrowing.
- Seen: that answer in 5 s with 200 productions, 37 s with 5, and **2 min 40 s with 1**. Likewise,
  test/large.sh's log goes from 2.5 s to 32 s if every production in it is renamed `news`.

### For the owner to decide

Each of these follows the rules as they're written, and was seen to do something that could hurt.
The first two use `closed 2026-12-24 to 2026-12-28 announced 2026-12-15` and a period of 14 days.

1. **The ticket's own complaint can still happen.** Ann checks moon out on 12-11, and it's recalled on
   12-23. It stays due on 12-25, and she's blocked on 12-26. The ticket would make it 12-29, but SPEC.md
   forbids a recall to make a date later. This is NOTES.md's open question. With no recall, and the desk
   closed from 12-20 to 01-31, moon is declared lost and news is blocked before the desk reopens.
2. **A whole turn can pass while the desk is shut.** Ann and then Bob reserve moon on 12-20, and Ann
   doesn't come. Bob's turn is 12-24 to 12-27, so he has lost his place before he could collect it.
3. **A date that's slightly off becomes two reels.** `set x film rare parts 1 2 from 2027-2-1` is
   accepted, as is `From 2027-02-01`. After a checkout and `return x/1,2`, the set stays outstanding
   and `x/from,2027-2-1` is declared lost.
4. **Productions that look the same have separate blocks.** With `café` spelled with U+00E9 for one
   borrower and with e and U+0301 for another, the second borrows while the first's production is
   blocked. `borrowers` lists café twice. `news` with a zero-width space after it does the same.
5. **`return moon/1,1` is accepted,** with no warning. If it was a slip for `1,2`, part 2 stays out.
6. **`set_policy` drops the numbers that a catalog already has.** After `parse_catalog("policy lost 90")`,
   setting a new schedule with only a dated `pickup` makes `lost` 30, for past days too.
7. **Two unlikely inputs are costly.** 416,000 closures, with the later ones announced first, take 75 s
   (5,000 take no time). 50,000 refused checkouts for a production with 200 lost sets take 970 MB.

## 2027-01-08, a second review, at 5670b97

No new bug. The code hasn't changed, so the first review's bug and its seven points still stand.

**Tried,** where the first review didn't look:
- The reasons for refusals, blocks and renewals, the order of ties, and the count of refusals. A
  throwaway model agreed with every byte of the six reports on 3,000 random catalogs and logs
  (262,000 entries, 73% refused), with names such as `from` and `return`, and names shared by a
  borrower and a production. It was written after reading the code, and took its wording from there.
- 20,000 random edits of the example's files, and each file cut at every byte. None caused a panic.
- A log replaced during reports, one file inside the other, a report given as the log, Latin-1,
  UTF-16, Persian and Chinese names, and wrong options.
- A caller that tries to change a ledger without `apply` (it doesn't compile), or changes a copy.
- Sets of up to 10,000 parts, 50,000 turns at once and 50,000 dated policies. None took over 7 s.

### For the owner to decide

Each follows the rules as they're written, and was seen. They're worst first, numbered on from the
list above. Dates are in 2027, and the catalog is:

    period film rare 14 days 1 renewal
    period film common 28 days 1 renewal
    set moon film rare parts 1 2 3
    set flood film common
    borrower ann on news
    borrower bob on arts

8. **Changing a set rewrites the past, and can drop a late reel from the chase list.** Dated lines
   cured this for periods, but a `set` line can only be edited. README.md warns against editing
   only periods and policies. In both cases here, the only warning is the count of refusals.
   - Ann checks out flood on 01-04, renews it on 01-25, checks out moon on 02-05 and returns flood on
     02-10. On 03-01, moon is chased as 10 days late. Change flood to `rare`, and the list is "none":
     the renewal and moon's checkout are now refused, though she still has moon.
   - Ann checks out moon on 01-04, returns `moon/1` and `moon/2,3` that week, and checks out flood on
     03-01. Add a part 4 to moon, and on 04-01 she has lost moon/4, which she never had. She and news
     are blocked, and flood, which is 3 days late, is no longer listed.
9. **A log that's cut short can return reels that are out.** Ann checks out moon on 01-04. If the last
   line, `2027-01-05 return moon/1`, loses its `/1` and its line break, the chase list on 01-25 goes
   from moon/2,3 to "none", with no warning. Also, if a log ends in a comment with no line break,
   the next entry that's appended becomes part of the comment, and is silently ignored.
10. **Bob can be blocked by his own recall.** Ann checks out moon on 01-04, and Bob recalls it on 01-05.
    On 01-06 she hands it over, and he confirms and withdraws, as README.md says. On 01-08 he's
    blocked, since "moon is recalled and late", though nobody else wants it.
11. **Nobody can leave a production that they've borrowed for.** Change Ann's line to `on arts`, and
    reports fail at her old checkout for news. Keep both, and she can still borrow for news, even
    while arts is blocked. `borrower ann on news until 2027-02-01` is accepted, but ends nothing: it
    adds productions called `until` and `2027-02-01`.
12. **Two reports can take gigabytes.** One return that names 100 parts (`episode-1` and so on) pads
    every row of `history`, which for 670,000 entries goes from 50 MB to 766 MB. With 500 parts it's
    4 GB, and takes 7.9 GB of memory. `renewals`, for a day by which a production's 5,000 sets are all
    lost (as when `--on` is forgotten with an old log), prints 1.3 GB and takes 3.7 GB.
13. **The library doesn't check some names.** `holder_of("mooon", "1")` answers as if the archive had
    the reel, and `blocks_on(:borrower("Ann"))` finds nothing while `ann` is blocked. `add_set` accepts
    a set called `moon/1`, which `loans` then prints just as it does part 1 of moon.
