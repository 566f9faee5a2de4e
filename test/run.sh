#!/bin/sh
# Tests the output and exit codes of the built program, $PROGRAM. It runs in an empty folder.
set -eu

cat > catalog <<END
period film rare 14 days 1 renewal
set moon film rare parts 1 2 3
borrower ann on news
borrower bob on arts
END

cat > log <<END
2027-01-04 checkout moon to ann for news
2027-01-05 handover moon/2,3 from ann to bob
2027-01-05 confirm moon/2 by bob for arts
2027-01-06 recall moon
2027-01-07 return moon/1
END

"$PROGRAM" chase catalog log --on 2027-01-08 > out
"$PROGRAM" renewals catalog log --on 2027-01-08 >> out
diff - out <<END
Chase list on 2027-01-08
REELS   HOLDER  PRODUCTION  DUE         STATUS
moon/2  bob     arts        2027-01-08  RECALLED; on time
moon/3  ann     news        2027-01-08  RECALLED; on time; bob hasn't confirmed
Renewals if asked for on 2027-01-08
SET   DUE         RENEWABLE
moon  2027-01-08  no: it was recalled on 2027-01-06
END

echo '2027-01-08 return moon/4' >> log
code=0
"$PROGRAM" chase catalog log --on 2027-01-08 2> err || code=$?
test "$code" = 1
echo 'reels: log: line 6: moon has no part called 4' | diff - err
