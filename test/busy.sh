#!/bin/sh
# A report takes about as long whether the borrowing is shared out, or one party does all of it.
set -eu
. "$(dirname "$0")/helpers.sh"

awk 'BEGIN {
  print "period film rare 15 days 1 renewal"
  for (i = 0; i < 100000; i++) print "set s" i " film rare"
  for (i = 0; i < 1000; i++) {
    rest = i " on news p" i % 200
    print "borrower b" rest "\nborrower c" rest "\nborrower d" rest
  }
  for (i = 0; i < 200; i++) all = all " p" i
  print "borrower ann on news" all "\nborrower cat on news" all "\nborrower dev on news" all
}' > catalog

# Calls expect_count for the log as it is, and then with one production, one borrower, and one of
# each. The limit is on processor time, so that other work on the machine can't use it up.
expect_same_speed() {
  start=$(date +%s)
  expect_count "$@"
  limit=$((2 * ($(date +%s) - start) + 4))
  one_production='s/ p[0-9][0-9]*$/ news/'
  one_borrower='s/ b[0-9][0-9]*/ ann/; s/ c[0-9][0-9]*/ cat/; s/ d[0-9][0-9]*/ dev/'
  for renaming in "$one_production" "$one_borrower" "$one_production; $one_borrower"; do
    echo "$1, within $limit seconds, after $renaming"
    sed "$renaming" log > renamed
    (ulimit -c 0; ulimit -t "$limit"; expect_count "$@" renamed)
  done
}

# 200 sets go out each day, and each is renewed once and returned on time. That makes 1,088,000
# entries, with 5,000 sets out at once.
awk_with_dates 'BEGIN {
  for (i = 0; i < 365000; i++) {
    today = date(int(i / 200))
    print today " checkout s" i % 50000 " to b" i % 1000 " for p" i % 200
    if (i >= 2000) print today " renew s" (i - 2000) % 50000
    if (i >= 5000) print today " return s" (i - 5000) % 50000
  }
}' > log

expect_same_speed chase 2024-06-05 ': none$' 1

# Loans that block nobody mustn't cost anything, whatever state they're in. By the last day, 20,000
# sets each are settled, at final notice, overdue, recalled and on time. Those at final notice block
# their borrowers, but not their productions. That day has each kind of entry that looks for a block.
echo 'policy late-sets 100000' >> catalog

awk 'function taker(letter, i) { return letter i % 1000 " for p" i % 200 }
BEGIN {
  for (i = 0; i < 20000; i++) print "2027-01-01 checkout s" i " to " taker("b", i)
  for (i = 20000; i < 40000; i++) print "2027-01-16 checkout s" i " to " taker("d", i)
  for (i = 40000; i < 60000; i++) print "2027-01-29 checkout s" i " to " taker("b", i)
  for (i = 0; i < 20000; i++) print "2027-02-15 settle s" i
  for (i = 60000; i < 100000; i++) {
    print "2027-02-15 reserve s" i " by " taker("b", i)
    print "2027-02-15 checkout s" i " to " taker("b", i)
    print "2027-02-15 renew s" i
    if (i % 2) {
      print "2027-02-15 recall s" i " by " taker("c", i)
    } else {
      print "2027-02-15 handover s" i " from b" i % 1000 " to c" i % 1000
      print "2027-02-15 confirm s" i " by " taker("c", i)
    }
  }
}' > log

expect_same_speed chase 2027-02-15 'final notice' 20000
expect_same_speed borrowers 2027-02-15 '^[a-z0-9]*  *yes$' 201
expect_same_speed queue 2027-02-15 'due 2027-02-17$' 20000

# Each row for a set at final notice would list all its borrower's blocks, so those come back first.
awk 'BEGIN { for (i = 20000; i < 40000; i++) print "2027-02-15 return s" i }' >> log
expect_same_speed renewals 2027-02-15 'no: it has had its 1 renewal$' 20000
