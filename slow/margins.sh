#!/bin/sh
# Checks MEASUREMENTS.md's table of how often a margin holds the truth. It takes a few minutes:
#   stet build -o tmp/forecast && PROGRAM=tmp/forecast slow/margins.sh
set -eu
. "$(dirname "$0")/../test/helpers.sh"

# The mean of a million trials, with a seed that isn't counted below, for a town that's too large
# for src/exact.tests. --list has the results before any rounding.
long_run() {
  quick_forecast $plain_header "${1%,*},0.01" --seed 0 --max-trials 1000000 --list |
    awk -F, '{ total += $3 } END { print total / NR }'
}

# Takes a scenario, its true mean, and for how many of 1,000 seeds its margin should hold that.
check() {
  held=$(for seed in $(seq 1000); do quick_forecast $plain_header "$1" --seed "$seed"; done |
    awk -v truth="$2" '$2 - $3 <= truth && truth <= $2 + $3 { held++ } END { print held + 0 }')
  echo "$1: the truth is $2, and was held $held times"
  test "$held" = "$3" || failed=1
}

failed=0
mild=mild,2000,3,0.9,5,0.25
seasonal=seasonal,2000,2,1.4,5,0.25
severe=severe,2000,1,2.2,8,1
check $mild "$(long_run $mild)" 1000
check $seasonal "$(long_run $seasonal)" 993
check $severe "$(long_run $severe)" 971
check village,60,1,1.8,25,0.5 2.48726 991
check tiny,20,1,1.5,5,0.1 0.31946 940
check tiny,20,1,1.5,5,0.01 0.31946 865
exit $failed
