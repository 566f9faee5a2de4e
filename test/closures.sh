#!/bin/sh
# Replays 300,000 entries against 100,000 closures, which are listed from the last to the first.
set -eu
. "$(dirname "$0")/helpers.sh"

# Each closure touches or overlaps the next, and fifty are announced each day. The last one of all
# shuts the desk for good, and is announced once the log is over.
awk_with_dates 'BEGIN {
  print "period film rare 35 days 1 renewal"
  print "borrower ann on news"
  for (i = 0; i < 100000; i++) print "set s" i " film rare"
  print "closed 2019-01-01 to 9999-12-31 announced 2024-12-13"
  for (i = 99999; i >= 0; i--) {
    print "closed " date(i) " to " date(i + 1) " announced " date(int(i / 50))
  }
}' > catalog

# Fifty sets go out each day, and are recalled and returned, apart from the last day's.
awk_with_dates 'BEGIN {
  for (i = 0; i < 100000; i++) {
    today = date(int(i / 50))
    print today " checkout s" i " to ann for news"
    if (i < 99950) print today " recall s" i "\n" today " return s" i
  }
}' > log

# The first day's closures end on 2019-02-23, and the last day's on 2316-08-13.
expect_count history 2024-12-12 'due 2019-02-24$' 100
expect_count loans 2024-12-12 '2316-08-14  on time$' 50
expect_count renewals 2024-12-12 'yes, until 2316-09-18$' 50
expect_count renewals 2024-12-13 '2316-08-14  no: it would be due after the year 9999$' 50
