#!/bin/sh
# A report takes about as long whether the borrowing is shared out, or one party does all of it.
set -eu

# A month has 28 working days here.
dates='function date(day) {
  return sprintf("%d-%02d-%02d", 2019 + int(day / 336), 1 + int(day / 28) % 12, 1 + day % 28)
}'

awk 'BEGIN {
  print "period film rare 15 days 1 renewal"
  for (i = 0; i < 100000; i++) print "set s" i " film rare"
  for (i = 0; i < 1000; i++) print "borrower b" i " on news p" i % 200
  for (i = 0; i < 200; i++) all = all " p" i
  print "borrower ann on news" all
}' > catalog

# Checks how many lines of a report on a log contain some text, and that no entry was refused.
expect_count() {
  "$PROGRAM" "$2" catalog "$1" --on "$3" > out 2> err
  test ! -s err
  test "$(grep -c "$4" out)" = "$5"
}

# Does that for the log as it is, and then with one production, one borrower, and one of each. The
# limit is on processor time, so that other work on the machine can't use it up.
expect_same_speed() {
  start=$(date +%s)
  expect_count log "$@"
  limit=$((2 * ($(date +%s) - start) + 4))
  one_production='s/ p[0-9][0-9]*$/ news/'
  one_borrower='s/ b[0-9][0-9]*/ ann/'
  for renaming in "$one_production" "$one_borrower" "$one_production; $one_borrower"; do
    echo "$1, within $limit seconds, after $renaming"
    sed "$renaming" log > renamed
    (ulimit -c 0; ulimit -t "$limit"; expect_count renamed "$@")
  done
}

# 200 sets go out each day, and each is renewed once and returned on time. That makes 1,088,000
# entries, with 5,000 sets out at once.
awk "$dates"' BEGIN {
  for (i = 0; i < 365000; i++) {
    today = date(int(i / 200))
    print today " checkout s" i % 50000 " to b" i % 1000 " for p" i % 200
    if (i >= 2000) print today " renew s" (i - 2000) % 50000
    if (i >= 5000) print today " return s" (i - 5000) % 50000
  }
}' > log

expect_same_speed chase 2024-06-05 ': none$' 1
