#!/bin/sh
# Follows a history of two million different scores with the built program, $PROGRAM, and checks
# that changes to it end in the same curve as a fit from scratch. It runs in an empty folder.
set -eu

# log SEED LINES
log() {
  awk -v seed="$1" -v lines="$2" 'BEGIN {
    srand(seed)
    for (i = 0; i < lines; i++) { s = rand(); printf "%.17g,%d,%.3f\n", s, rand() < s, 0.1 + rand() }
  }'
}

# wait_for_points COUNT
wait_for_points() {
  for _ in $(seq 1200); do
    if [ -e curve.csv ] && [ "$(awk -F, '{ n += $5 } END { print n }' curve.csv)" = "$1" ]; then
      return
    fi
    sleep 0.05
  done
  echo "the curve never had $1 points"
  exit 1
}

mkdir logs
for day in 1 2 3 4; do log $day 200000 > logs/$day.csv; done
log 5 1200000 > logs/export.csv  # This is more than one batch.

"$PROGRAM" logs curve.csv &
program=$!
trap 'kill $program' EXIT
wait_for_points 2000000

log 6 10 >> logs/4.csv
wait_for_points 2000010
log 7 1100000 > logs/export.csv
wait_for_points 1900010
rm logs/1.csv
wait_for_points 1700010

"$PROGRAM" --once logs from_scratch.csv
cmp curve.csv from_scratch.csv
