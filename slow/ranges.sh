#!/bin/sh
# Checks MEASUREMENTS.md's table of how often a range holds the truth. It takes about six minutes:
#   stet build -o tmp/forecast && PROGRAM=tmp/forecast slow/ranges.sh
set -eu
. "$(dirname "$0")/../test/helpers.sh"

# The beds that are enough in $2% of a million trials, for a town that's too large for
# src/exact.tests. A run may settle sooner, so this goes through seeds that aren't counted below.
long_run() {
  for seed in $(seq 1001 2000); do
    quick_forecast $cover_header "$1,0.01,," --seed "$seed" --list || break
  done | head -n 1000000 | cut -d, -f3 | sort -n | sed -n "$(($2 * 10000))p"
}

# Takes a scenario, the beds that are truly enough, for how many of 1,000 seeds its range should
# hold that, and for how many it should settle.
check() {
  counts=$(for seed in $(seq 1000); do quick_forecast $cover_header "$1" --seed "$seed"; done |
    awk -v truth="$2" '
      { split($7, ends, "-") }
      ends[1] <= truth && (ends[2] == "?" || truth <= ends[2]) { held++ }
      $NF == "settled" { settled++ }
      END { print held + 0, settled + 0 }')
  echo "$1: the truth is $2, and the times held and settled are $counts"
  test "$counts" = "$3 $4" || failed=1
}

failed=0
mild=mild,2000,3,0.9,5
seasonal=seasonal,2000,2,1.4,5
severe=severe,2000,1,2.2,8
check $mild,,95,1 "$(long_run $mild 95)" 1000 1000
check $seasonal,,90,1 "$(long_run $seasonal 90)" 1000 1000
check $severe,1,95,1 "$(long_run $severe 95)" 998 1000
check $severe,,50,2 "$(long_run $severe 50)" 999 1000
check village,60,1,1.8,25,,75,1 4 999 1000
check village,60,1,1.8,25,,95,0 5 1000 1000
check coin,1,1,0,50,,50,0 0 961 81
exit $failed
