#!/bin/sh
# Runs README.md's short job through the built program, $PROGRAM, in an empty folder.
set -eu

survey() { "$PROGRAM" "$@"; }

survey site init --tolerance 0.02
survey site record > first <<'END'
marker A 100 230 50
marker B 140 200 50
check A 0 90 30 1.5
check B 90 90 40 1.5
point wall 180 90 10 1.5 top course
END

survey site record > second <<'END'
check A 0 90 30.003 1.5
check B 90:00:05 90 40 1.5
point stair 270 88.5 5 1.5
END
grep -qF "saved 9: The instrument hasn't moved. 1 point confirmed. Setup 1 continues." second

survey site correct B 140 200 50.01 > corrected
grep -qF '1 point moved, by up to 5.0 mm.' corrected

survey site export monday > exported
diff - monday/confirmed.csv <<'END'
point,east,north,height,note,setup,record
wall,100.0000,190.0000,50.0050,top course,1,6
END
diff - monday/remeasure.csv <<'END'
point,reason,note,record
stair,no check after it yet,,10
END
