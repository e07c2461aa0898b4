#!/bin/sh
# Tests the built program, $PROGRAM, on real files. It runs in an empty folder.
set -eu

# table VALUES
table() { printf 'load/rpm,1000,2000,3000\n20,%s\n' "$1"; }

# holds FILE VALUES
holds() { table "$2" | cmp -s - "$1"; }

mkdir cal
printf 'table,parent,max_step\nbase.csv,,50\nsport.csv,base.csv,\ntrack.csv,sport.csv,\n' > cal/calflow.csv
table 1,2,3 > cal/base.csv
table 1,9,3 > cal/sport.csv
table 1,9,3 > cal/track.csv
chmod 640 cal/sport.csv
"$PROGRAM" sync cal

table 4,5,6 > cal/base.csv
"$PROGRAM" sync cal
holds cal/track.csv 4,9,6
test "$(stat -c %a cal/sport.csv)" = 640
grep -q '^sport.csv,base moved,2000,20,' cal/calflow-review.csv
