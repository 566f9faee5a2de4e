#!/bin/sh
# Adds the library to a new project, as its users would, and runs the demo there.
set -eu

library=$(cd "$(dirname "$0")/.." && pwd)
stet new user tool empty
cd user
stet add "$library" local/reels
sed 's|^import reels|import local/reels|' "$library/example/demo.stet" > src/main.stet
stet run > ../out
diff - ../out <<END
Not renewed: it was recalled on 2027-01-04
Chase list on 2027-01-05
REELS         HOLDER  PRODUCTION  DUE         STATUS
moon/picture  ann     news        2027-01-06  RECALLED; on time
moon/sound    ann     news        2027-01-06  RECALLED; on time; bob hasn't confirmed
Lent again until 2027-01-12
Its parts are picture, sound, titles
Recalled for 2027-01-05
Now kept for ann until 2027-01-08
Due when the desk reopens, on 2027-01-15
END
