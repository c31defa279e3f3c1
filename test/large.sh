#!/bin/sh
# Follows a history of two million different scores with the built program, $PROGRAM, and checks
# that appends don't go over it again, and that changes to it end in the same curve as a fit from
# scratch. It runs in an empty folder.
set -eu

# log SEED LINES
log() {
  awk -v seed="$1" -v lines="$2" 'BEGIN {
    srand(seed)
    for (i = 0; i < lines; i++) { s = rand(); printf "%.17g,%d,%.3f\n", s, rand() < s, 0.1 + rand() }
  }'
}

# wait_for_points COUNT
wait_for_points() {
  for _ in $(seq 1200); do
    if [ -e curve.csv ] && [ "$(awk -F, '{ n += $5 } END { print n }' curve.csv)" = "$1" ]; then
      return
    fi
    sleep 0.05
  done
  echo "the curve never had $1 points"
  exit 1
}

# What the program has used so far. Neither depends much on what else the machine is doing.
cpu_ticks() { awk '{ print $14 + $15 }' /proc/$program/stat; }
bytes_read() { awk '$1 == "rchar:" { print $2 }' /proc/$program/io; }

# expect_below WHAT AMOUNT LIMIT
expect_below() {
  [ "$2" -lt "$3" ] || { echo "$1 was $2, which isn't below $3"; exit 1; }
}

mkdir logs
for day in 1 2 3 4; do log $day 200000 > logs/$day.csv; done
log 5 1200000 > logs/export.csv  # This is more than one batch.

"$PROGRAM" logs curve.csv &
program=$!
trap 'kill $program' EXIT
wait_for_points 2000000

# Forty appends, each shown in the curve before the next, cost less than one pass over the history.
start_ticks=$(cpu_ticks)
start_bytes=$(bytes_read)
for count in $(seq 40); do
  log $((100 + count)) 1 >> logs/today.csv
  wait_for_points $((2000000 + count))
done
expect_below "the appends' CPU time" $(($(cpu_ticks) - start_ticks)) "$start_ticks"
expect_below "what the appends read" $(($(bytes_read) - start_bytes)) 1000000

log 6 10 >> logs/4.csv
wait_for_points 2000050
log 7 1100000 > logs/export.csv
wait_for_points 1900050
rm logs/1.csv
wait_for_points 1700050

"$PROGRAM" --once logs from_scratch.csv
cmp curve.csv from_scratch.csv
