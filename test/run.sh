#!/bin/sh
# Tests the built watcher, $PROGRAM, with real files, events, leases and signals. It runs in an empty folder.
set -eu

# table VALUES
table() { printf 'load/rpm,1000,2000,3000\n20,%s\n' "$1"; }

# holds FILE VALUES
holds() { table "$2" | cmp -s - "$1"; }

# wait_for TEST...: waits up to twenty seconds for the test to pass. That's less than the watcher's
# recheck time, so only an event can make it.
wait_for() {
  for _ in $(seq 200); do
    if "$@"; then return; fi
    sleep 0.1
  done
  echo "still not true: $*"
  exit 1
}

mkdir -p cal/cars
printf 'table,parent,max_step\nbase.csv,,50\ncars/sport.csv,base.csv,\ntrack.csv,cars/sport.csv,\n' > cal/calflow.csv
table 1,2,3 > cal/base.csv
table 1,9,3 > cal/cars/sport.csv
table 1,9,3 > cal/track.csv
chmod 640 cal/cars/sport.csv

"$PROGRAM" watch cal &
watcher=$!
trap 'kill $watcher 2> /dev/null || true' EXIT
wait_for test -e cal/calflow-review.csv

# A save in place.
table 4,5,6 > cal/base.csv
wait_for holds cal/track.csv 4,9,6
wait_for grep -q '^cars/sport.csv,base moved,2000,20,' cal/calflow-review.csv
test "$(stat -c %a cal/cars/sport.csv)" = 640

# A save by rename, in a subfolder.
table 4,9,7 > cal/cars/new
mv cal/cars/new cal/cars/sport.csv
wait_for holds cal/track.csv 4,9,7

# A slow save, which stops in the middle of its last number.
exec 3> cal/base.csv
printf 'load/rpm,1000,2000,3000\n20,8,5,1' >&3
wait_for grep -q 'still being written' cal/calflow-review.csv
holds cal/track.csv 4,9,7
echo 2 >&3
exec 3>&-
wait_for holds cal/track.csv 8,9,7

# A variant isn't replaced under an editor that has it open.
exec 3>> cal/track.csv
table 10,5,12 > cal/base.csv
wait_for grep -q 'until another program closes it' cal/calflow-review.csv
holds cal/track.csv 8,9,7
exec 3>&-
wait_for holds cal/track.csv 10,9,7

"$PROGRAM" inherit cal cars/sport.csv 3000 20
holds cal/track.csv 10,9,12

kill -TERM $watcher
status=0
wait $watcher || status=$?
trap - EXIT
test $status = 143  # This is how the shell reports SIGTERM.
