#!/bin/sh
# Replays eight busy years through each report: 200,000 sets, 2,000 borrowers and 670,000 entries,
# with 2,000 sets out at any time.
set -eu
. "$(dirname "$0")/helpers.sh"

awk 'BEGIN {
  print "period film rare 35 days 1 renewal"
  for (i = 0; i < 200000; i++) print "set s" i " film rare parts 1 2"
  for (i = 0; i < 2000; i++) print "borrower b" i " on p" i % 200
}' > catalog

# Fifty sets go out on each date. Each is passed on at once, and comes back 40 dates later, so it
# needs its renewal.
awk_with_dates 'BEGIN {
  for (i = 0; i < 134400; i++) {
    today = date(int(i / 50))
    print today " checkout s" i " to b" i % 2000 " for p" i % 200
    print today " handover s" i "/2 from b" i % 2000 " to b" (i + 1) % 2000
    print today " confirm s" i "/2 by b" (i + 1) % 2000 " for p" (i + 1) % 200
    print today " renew s" i
    if (i >= 2000) print today " return s" i - 2000
  }
}' > log

expect_count loans 2026-12-28 'on time' 4000
expect_count renewals 2026-12-28 'has had its 1 renewal$' 2000
expect_count chase 2027-12-28 'lost,' 4000
expect_count borrowers 2027-12-28 'declared lost' 2200
expect_count history 2026-12-28 'all back' 132400
