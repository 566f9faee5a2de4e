#!/bin/sh
# Replays eight busy years through each report: 200,000 sets, 2,000 borrowers and 670,000 entries,
# with 2,000 sets out at any time.
set -eu

awk 'BEGIN {
  print "period film rare 35 days 1 renewal"
  for (i = 0; i < 200000; i++) print "set s" i " film rare parts 1 2"
  for (i = 0; i < 2000; i++) print "borrower b" i " on p" i % 200
}' > catalog

# Fifty sets go out each day. Each is passed on at once, and comes back after 40 working days. A
# month has 28 of those, so the sets need their renewal.
awk 'BEGIN {
  for (i = 0; i < 134400; i++) {
    day = int(i / 50)
    date = sprintf("%d-%02d-%02d", 2019 + int(day / 336), 1 + int(day / 28) % 12, 1 + day % 28)
    print date " checkout s" i " to b" i % 2000 " for p" i % 200
    print date " handover s" i "/2 from b" i % 2000 " to b" (i + 1) % 2000
    print date " confirm s" i "/2 by b" (i + 1) % 2000 " for p" (i + 1) % 200
    print date " renew s" i
    if (i >= 2000) print date " return s" i - 2000
  }
}' > log

# Checks how many lines of a report contain some text, and that no entry was refused.
expect_count() {
  "$PROGRAM" "$1" catalog log --on "$2" > out 2> err
  test ! -s err
  test "$(grep -c "$3" out)" = "$4"
}

expect_count loans 2026-12-28 'on time' 4000
expect_count renewals 2026-12-28 'has had its 1 renewal$' 2000
expect_count chase 2027-12-28 'lost,' 4000
expect_count borrowers 2027-12-28 'declared lost' 2200
expect_count history 2026-12-28 'all back' 132400
