#!/bin/sh
# Replays 401,000 entries that are mostly about queues, through each report that shows them.
set -eu
. "$(dirname "$0")/helpers.sh"

awk 'BEGIN {
  print "period film rare 35 days 1 renewal"
  print "set moon film rare"
  for (i = 0; i < 100000; i++) print "set s" i " film rare parts 1 2"
  for (i = 0; i < 2000; i++) print "borrower b" i " on p" i % 200
}' > catalog

# Everyone reserves moon, and nobody collects it. Fifty other sets are reserved each day, and then
# recalled for someone who collects them. The last 1,000 stay out, and the other queues lapse.
awk_with_dates 'BEGIN {
  for (i = 0; i < 2000; i++) print "2019-01-01 reserve moon by b" i " for p" i % 200
  for (i = 0; i < 100000; i++) {
    today = date(int(i / 50))
    urgent = "b" (i + 1) % 2000 " for p" (i + 1) % 200
    print today " reserve s" i " by b" i % 2000 " for p" i % 200
    print today " recall s" i " by " urgent
    print today " checkout s" i " to " urgent
    if (i < 99000) print today " return s" i
  }
}' > log

expect_count loans 2024-12-12 'wanted by' 1000
expect_count renewals 2024-12-12 'is waiting for it$' 1000
expect_count history 2024-12-12 'kept for' 301000
expect_count chase 2025-12-12 'wanted by' 1000

# Moon's turns last 4 days each, so the 2,000th is over 8,000 days after 2019-01-01.
expect_count queue 2040-11-25 'moon *1 *b1999 .*kept until 2040-11-25; blocked$' 1
expect_count queue 2040-11-26 'waiting, declared lost; blocked$' 1000
test "$(wc -l < out)" = 1002
