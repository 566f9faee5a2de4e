# What the scripts that replay large logs share. It has no #! line, so it isn't run as a test.

# Runs an awk program that can call date(n), which gives the nth date from 2019-01-01. To keep the
# arithmetic simple, it only counts the 1st to the 28th of each month. The days that it skips are
# ordinary open days, and periods count them.
awk_with_dates() {
  awk 'function date(n) {
    return sprintf("%d-%02d-%02d", 2019 + int(n / 336), 1 + int(n / 28) % 12, 1 + n % 28)
  }
  '"$1"
}

# expect_count REPORT DATE PATTERN COUNT [LOG]
#
# Checks how many lines of a report match a pattern, and that no entry was refused. It reads the
# files called catalog and log, unless it's given another log, and leaves the report in out.
expect_count() {
  "$PROGRAM" "$1" catalog "${5:-log}" --on "$2" > out 2> err
  test ! -s err
  test "$(grep -c "$3" out)" = "$4"
}
