#!/bin/sh
# Slows down the swaps of the built program, $PROGRAM, to save a table in the instant of its update,
# and to open it again while that save is being put back. It runs in an empty folder.
set -eu

if ! strace -o /dev/null true 2> /dev/null; then
  echo "it needs strace, to slow the swaps down" > "$SKIP_FILE"
  exit 0
fi

# table VALUES
table() { printf 'load/rpm,1000,2000\n20,%s\n' "$1"; }

# wait_for_swap N: waits until the program is held up at its Nth swap.
wait_for_swap() {
  for _ in $(seq 600); do
    if [ "$(grep -c 'renameat2(.*RENAME_EXCHANGE' calls)" -ge "$1" ]; then return; fi
    sleep 0.05
  done
  echo "there was no swap number $1"
  exit 1
}

mkdir cal
printf 'table,parent,max_step\nbase.csv,,50\nsport.csv,base.csv,\n' > cal/calflow.csv
table 10,20 | tee cal/base.csv > cal/sport.csv
"$PROGRAM" sync cal

table 10,21 > cal/base.csv
touch calls
strace -f -o calls -e trace=renameat2 -e inject=renameat2:delay_enter=3000000:when=1..2 \
  "$PROGRAM" sync cal 2> log &
run=$!
wait_for_swap 1
table 11,20 > cal/sport.csv
wait_for_swap 2
exec 7>> cal/sport.csv
status=0
wait $run || status=$?

# The editor's file has been set aside, and what it saves there is kept.
echo 80,8,9 >&7
exec 7>&-
grep -q 80,8,9 cal/sport.csv.rescued-1
table 11,20 | cmp - cal/sport.csv

table 10,22 > cal/base.csv
"$PROGRAM" sync cal 2>> log
table 11,22 | cmp - cal/sport.csv
test $status = 3
printf 'updated sport.csv from base.csv\noverrides in sport.csv: 1\n' | cmp - log
