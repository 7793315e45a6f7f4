#!/bin/sh
# Checks MEASUREMENTS.md's figures for how often a clinic with the mean number of beds is short.
set -eu
. "$(dirname "$0")/helpers.sh"

# Takes a town, how many trials to run, and a number of parts. Prints in how many of those parts of
# the trials it needed more beds than their mean.
short() {
  quick_forecast $plain_header "$1,0.01" --max-trials "$2" --list |
    awk -F, -v trials="$2" -v parts="$3" '
      { beds[NR] = $3; total += $3 }
      END {
        if (NR != trials) exit 1
        for (at in beds) if (beds[at] * trials > total) short++
        printf "%.0f", parts * short / trials
      }'
}

test "$(short severe,2000,1,2.2,8 20000 100)" = 66
test "$(short seasonal,2000,2,1.4,5 20000 100)" = 68
test "$(short severe,100000,1,2.2,8 1000 1000)" = 875
