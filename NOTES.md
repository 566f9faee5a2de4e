# Notes

## Open questions
None.

## Rules that must always hold
1. Every reel has exactly one holder: the archive, or one borrower. Nobody is made to answer for a reel that they didn't check out or confirm.
2. A recall never makes a due date later, even one that a later closure has covered, and a recalled set is never renewed.
3. A set stays outstanding until all of its parts are back, and isn't lent again before then.
4. Nobody who is blocked, and no blocked production, gets another reel or more time.
5. Nobody is blocked unless they answer for a late reel.
6. An entry that's refused changes nothing.
7. Adding a valid line dated D changes no report for a day before D, and no outcome of an entry before D. A closure's date is its announcement.
8. A loan keeps to its end the parts, the period and the other numbers that it was checked out under, whatever line is dated later.
9. While anyone waits for a set, it isn't renewed, and only the first in its queue can check it out.
10. A reservation ends only by its borrower's checkout, a withdrawal, or a whole turn uncollected. Only an urgent one overtakes it.
11. No turn runs while any part of the set is out.
12. No entry gives a set a new due date on a day that's been announced as closed.
13. A due date is never moved past an open day to avoid a closure.
14. No turn ends on a day that was announced as closed by its start, unless no open day is left, and none is stretched past an open day.

## Other rules
- Days are calendar days, closed or not. A reel is on time through its due date, and late from the next day.
- A set is checked out, renewed and recalled whole, so its reels share one due date. A handover doesn't change it.
- A renewal adds one period to the due date as it stands, and goes on to the next open day if that one is closed. It's refused if the set is recalled or late, if its renewals are used up, if the holder or the production of any part is blocked, or if anyone is waiting for it. That reason comes last, and names the first in the queue.
- A recall makes a set due on the first open day once its notice has run, unless it was due sooner or the year 9999 has no such day.
- A set may be recalled again. The first recall's date is the one that's reported.
- A reel has one waiting handover at most. It waits until it's confirmed or canceled, or the reel is returned.
- A late or recalled reel can be handed over, and whoever confirms takes on any block that it causes. A lost reel can't be, but it can be returned, even once it's settled.
- An entry about several parts is refused whole if it's wrong for any of them. That goes for a set's bare name too, and for an entry that names a part that's back.
- A borrower is blocked by a reel at final notice or lost, or by a recalled reel that's late. A production is blocked by a lost reel, or by too many late sets at once.
- A blocked borrower can't confirm a handover. The giver goes on answering for the reel, wherever it is.
- Confirming one part of a late set can block its recipient from confirming the rest, though one entry for all the parts is accepted.
- Settling a lost reel lifts its block. It keeps its holder and its set stays outstanding, so the rest of that set can't be lent.
- A refused checkout has no effect, even if it happened anyway. The archive is still shown as the holder, and only the history and the count of refusals show it.
- A recall with no name keeps the set for nobody. Once it's back, and if nobody is waiting, even the same borrower may check it out that day, with a new period and new renewals.
- A reservation or a named recall is refused whole, for the first of these: the borrower holds a part, even a settled one; they're already waiting, unless this makes their reservation urgent; or they or the production are blocked.
- An urgent reservation that replaces an ordinary one has the recall's production. If its borrower's turn is running, that turn goes on, and doesn't start again.
- Someone who's overtaken during their turn gets a whole new one when they're first again.
- A withdrawal never undoes a recall, and someone who's blocked may withdraw.
- Someone who becomes blocked keeps their place and their turn, which can lapse meanwhile. If only the reservation's production is blocked, they may collect the set for another.
- Someone else's checkout of a set that's kept is refused for that alone, even if they're blocked too.
- A turn that would end after 9999-12-31 ends on that day.
- A turn may start on a closed day. Closed days inside it don't lengthen it, if its last day is open.
- A refused renewal lists every reason, and a refusal for a block lists every block, however many there are.
- Productions aren't declared, so `News` and `news` on borrowers' lines are two productions, with separate blocks.
- A block lifts as soon as its cause has gone. A borrower whose production is blocked may still borrow for another.
- A borrower may only borrow for a production that the catalog lists them on. Every name in the log has to stay in the catalog.
- Entries after the report's date are checked for their form and order, but not for their names.
- A checkout or a renewal that would be due after the year 9999 is refused, and so is one that has no open day left to be due on. That goes by the whole period, even for a checkout that would be recalled at once.
- A set, a borrower, a format or a rarity may be called `from` or `until`. So may a part or a production that's added through the library.
- The parts on a set's undated line can always be named, however early its first dated line is.
- If `final-notice` isn't less than `lost`, the earliest such day is reported. The line that's named is the one of those two that starts on that day, or the later in the file if both do.
- Any kind of space separates words, even a no-break space. A word of only invisible characters is a mistake, and so are two lines with any break between them but LF or CR LF, even after a comment.
- The warning of no line break comes before any mistake in either file. A CR alone isn't a line break, and a last line of only spaces is blank. A file that's cut inside a character is unreadable, and gets that error instead. The library's parsers give no warning.
