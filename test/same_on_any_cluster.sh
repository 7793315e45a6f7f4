#!/bin/sh
# Runs the built program, $PROGRAM, on very different clusters, and compares its estimates.
set -eu
. "$(dirname "$0")/helpers.sh"

printf '%s\n' $plain_header mild,2000,3,0.9,5,0.25 severe,2000,1,2.2,8,1 > scenarios.csv

"$PROGRAM" scenarios.csv --workers 1 --loss 0 --repeats 0 --delay 1 --crashes 0 > calm
test "$(grep -c 'settled$' calm)" = 2

for seed in 1 2 3; do
  "$PROGRAM" scenarios.csv --workers 40 --slowest 1 --fastest 5000 --loss 60 --repeats 50 \
    --delay 80 --crashes 20 --fault-seed $seed > rough
  diff calm rough
done
