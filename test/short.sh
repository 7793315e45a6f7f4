#!/bin/sh
# Checks README.md's figures for how often a clinic with the mean number of beds is short.
set -eu
header=name,population,first_cases,spread,admitted_percent,margin

# Takes a town, how many trials to run, and a number of parts. Prints in how many of those parts of
# the trials it needed more beds than their mean.
short() {
  printf '%s\n' $header "$1,0.01" |
    "$PROGRAM" - --max-trials "$2" --slowest 100000 --fastest 100000 --list 2> summary |
    awk -F, -v trials="$2" -v parts="$3" '
      NR > 1 { beds[NR] = $3; total += $3 }
      END {
        if (NR - 1 != trials) exit 1
        for (at in beds) if (beds[at] * trials > total) short++
        printf "%.0f", parts * short / trials
      }'
}

test "$(short severe,2000,1,2.2,8 20000 100)" = 66
test "$(short seasonal,2000,2,1.4,5 20000 100)" = 68
test "$(short severe,100000,1,2.2,8 1000 1000)" = 875
