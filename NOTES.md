# Notes

## Open questions
None.

## Rules that must always hold
1. Every reel has exactly one holder: the archive, or one borrower. Nobody is made to answer for a reel that they didn't check out or confirm.
2. A recall never makes a due date later, even one that a later closure has covered, and a recalled set is never renewed.
3. A set stays outstanding until all of its parts are back. Before then it isn't lent again, and no turn runs.
4. Nobody who is blocked, and no blocked production, gets another reel or more time. Nobody is blocked unless they answer for a late reel.
5. An entry that's refused changes nothing.
6. Adding a valid line dated D changes no report for a day before D, and no outcome of an entry before D. A closure's date is its announcement.
7. A loan keeps to its end the parts, the period and the other numbers that it was checked out under.
8. While anyone waits for a set, it isn't renewed, and only the first in its queue can check it out.
9. A reservation ends only by its borrower's checkout, a withdrawal, or a whole turn uncollected. Only an urgent one overtakes it.
10. No set is given a due date, and no turn a last day, that has already been announced as closed, unless a turn has no open day left. Neither is moved past an open day to avoid a closure.

## Other rules
SPEC.md and README.md give the rest.

### Loans
- A reel is on time through its due date, and late from the next day.
- A set is renewed and recalled whole, so its reels share one due date. A handover doesn't change it.
- A renewal is refused if the set is recalled or late, if its renewals are used up, if the holder or the production of any part is blocked, or if anyone is waiting for it. The refusal lists every reason. The wait comes last, and names the first in the queue.
- A checkout or a renewal that would be due after the year 9999 is refused. That, and the need for an open day, go by the whole period, even for a checkout that would be recalled at once.
- A set may be recalled again. The first recall's date is the one that's reported.
- A recall with no name keeps the set for nobody. Once it's back, and if nobody is waiting, even the same borrower may check it out that day, with a new period and new renewals.
- A reel has one waiting handover at most. It waits until it's confirmed or canceled, or the reel is returned.
- Only a lost reel can be settled. Settled or not, it can be returned but not handed over, and until then it keeps its holder and its set stays outstanding.
- An entry about several parts is refused whole if it's wrong for any of them. That goes for a set's bare name too, and for an entry that names a part that's back.
- A checkout or a confirmation that's refused leaves the archive or the giver as the holder, even if the reel has really moved. Only the history and the count of refusals show it.

### Blocks
- A block lifts as soon as its cause has gone. A refusal for a block lists every block, however many there are.
- A borrower whose production is blocked may still borrow for another, even to collect a set that they reserved for the blocked one.
- A late or recalled reel can be handed over, and whoever confirms takes on any block that it causes. So confirming one part can block them from confirming the rest, though one entry for all the parts is accepted.
- Productions aren't declared, so `News` and `news` on borrowers' lines are two productions, with separate blocks.

### Queues
- A reservation or a named recall is refused whole, for the first of these: the borrower holds a part, even a settled one; they're already waiting, unless this makes their reservation urgent; or they or the production are blocked.
- An urgent reservation replaces its borrower's ordinary one, and has the recall's production. If their turn is running, it doesn't start again.
- Someone who becomes blocked may withdraw. Otherwise they keep their place and their turn, which can lapse meanwhile.
- A withdrawal never undoes a recall.
- Someone else's checkout of a set that's kept is refused for that alone, even if they're blocked too.
- A turn may start on a closed day, and one that would end after 9999-12-31 ends on that day.

### The two files
- Entries after the report's date are checked for their form and order, but not for their names.
- A set, a borrower, a format or a rarity may be called `from` or `until`. So may a part or a production that's added through the library.
- The parts on a set's undated line can always be named, however early its first dated line is.
- If `final-notice` isn't less than `lost`, the earliest such day is reported. The line that's named is the one of those two that starts on that day, or the later in the file if both do.
- Any kind of space separates words, even a no-break space. A word of only invisible characters is a mistake, and so are two lines with any break between them but LF or CR LF, even after a comment.
- The warning of no line break comes before any mistake in either file. A CR alone isn't a line break, and a last line of only spaces is blank. A file that's cut inside a character is unreadable, and gets that error instead. The library's parsers give no warning.
