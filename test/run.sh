#!/bin/sh
# Tests the built program, $PROGRAM, on real files. It runs in an empty folder.
set -eu

mkdir -p logs/eu
printf '0.1,0,1\n0.2,1,1\n0.3,0,3\n' > logs/eu/1.csv
mkfifo logs/pipe.csv
"$PROGRAM" --once logs curve.csv
printf 'min_score,max_score,rate,weight,points\n0.1,0.1,0.000000000,1,1\n0.2,0.3,0.250000000,4,2\n' |
  diff - curve.csv
