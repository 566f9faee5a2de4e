# Borrowing periods, by format and rarity
period film common 21 days 2 renewals
period film rare   14 days 1 renewal
period film unique  3 days 0 renewals
period tape common 28 days 3 renewals

# A set with no parts listed is a single reel.
set moon-landing film rare parts 1 2 3
set cup-final    film common parts picture sound
set coronation   film unique
set great-flood  film common
set jazz-hour    tape common
set election     tape common

borrower ann on news arts
borrower bob on arts
borrower cat on news
borrower dev on sport
borrower eve on sport arts

policy recall-notice 2
policy final-notice 14
policy lost 30
policy late-sets 3
policy pickup 3

closed 2026-12-24 to 2026-12-27 announced 2026-12-01
