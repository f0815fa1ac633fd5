#!/bin/sh
# Runs a short job through the built program, $PROGRAM, in an empty folder.
set -eu

"$PROGRAM" site init
"$PROGRAM" site record > replies <<'END'
marker A 100 230 50
marker B 140 200 50
check A 0 90 30 1.5
check B 90 90 40 1.5
point wall 180 90 10 1.5 top course
check A 0 90 30 1.5
check B 90 90 40 1.5
END
grep -q '1 point confirmed' replies
