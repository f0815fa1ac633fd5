#!/bin/sh
# Runs README.md's three jobs through the built program, $PROGRAM, in an empty folder.
set -eu

survey() { "$PROGRAM" "$@"; }

survey site init --tolerance 0.02
survey site record > first <<'END'
marker A 100 230 50
marker B 140 200 50
check A 0 90 30 1.5
check B 90 90 40 1.5
point wall 180 90 10 1.5 top course
END
diff - first <<'END'
saved 1: Enter at least two known markers, or `help`.
saved 2: A is a marker.
saved 3: B is a marker.
saved 4: A is sighted. Sight another marker, well apart from it.
saved 5: Solved setup 1 at E 100.0000 N 200.0000 H 51.5000. Measure points.
saved 6: wall is awaiting a check.
1 point awaiting a check.
END

survey site record > second <<'END'
check A 0 90 30.003 1.5
check B 90:00:05 90 40 1.5
point stair 270 88.5 5 1.5
END
grep -qF "saved 9: The instrument hasn't moved. 1 point confirmed. Setup 1 continues." second

survey site correct B 140 200 50.01 > corrected
grep -qF '1 point moved, by up to 5.0 mm.' corrected

survey site export monday > exported
diff - monday/confirmed.csv <<'END'
point,east,north,height,note,setup,record
wall,100.0000,190.0000,50.0050,top course,1,6
END
diff - monday/remeasure.csv <<'END'
point,reason,note,record
stair,no check after it yet,,10
END

survey plaza init
survey plaza record > hasty <<'END'
marker A 100 230 50
marker B 140 200 50
check A 0 90 30 1.5
check B 90 90 40 1.5
point wall 180 90 10 1.5
point stair 270 90 5 1.5
moved
stayed
check A 0 90 30 1.5
check B 90 90 40 1.5
END
tail -n 4 hasty > taken_back
diff - taken_back <<'END'
saved 8: 2 points to measure again. Sight two markers to solve a setup.
saved 9: 2 points awaiting a check. Setup 1 is ready for points.
saved 10: A fits setup 1, off by 0.0 mm. Sight another.
saved 11: The instrument hasn't moved. 2 points confirmed. Setup 1 continues.
END

survey terrace init
survey terrace record > third <<'END'
marker A 612000 8400099.9221 3400
marker B 612079.9377 8400000 3400
check A 0 90 100 1.5
check B 90 90 80 1.5
point wall 180 90 60 1.5
check A 0 90 100 1.5
check B 90 90 80 1.5
END

survey terrace grid utm > on_utm
survey terrace status >> on_utm
diff - on_utm <<'END'
saved 9: Recalculated 1 setup. 1 point newly confirmed.
Tolerance: 20.0 mm
Grid: utm
Marker A: E 612000.0000 N 8400099.9221 H 3400.0000
Marker B: E 612079.9377 N 8400000.0000 H 3400.0000
Setup 1: E 612000.0000 N 8400000.0000 H 3401.5000, from A B, scale 0.99922132
Points: 1 confirmed, 0 awaiting a check, 0 to measure again
END
