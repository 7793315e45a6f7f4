#!/bin/sh
# Checks README.md's figures for how far a mean can lean, high and low.
set -eu
. "$(dirname "$0")/helpers.sh"

# Takes a row and the options. Prints the average of its means, over the seeds 1 to 2,000.
average() {
  for seed in $(seq 2000); do quick_forecast $plain_header "$@" --seed "$seed"; done |
    awk '{ total += $2 } END { if (NR == 2000) printf "%.2f", total / NR }'
}

high=r,1000000,1,1.01,50,0.01
test "$(average $high --max-cases 30000)" = 5.67
truth=$(quick_forecast $plain_header $high --max-trials 1000000 | awk '{ printf "%.1f", $2 }')
test "$truth" = 4.5

# Its one case needs a bed 5 times in 100, so the truth is 0.05.
test "$(average t,1,1,0,5,0.07)" = 0.04
