#!/bin/sh
# Runs the built program, $PROGRAM, at its limits.
set -eu
. "$(dirname "$0")/helpers.sh"

# The most trials, on the largest cluster. The list has to be unbroken, and give the estimate.
printf '%s\n' $plain_header tiny,80,1,2,100,0.01 > tiny.csv
exits_with 1 "$PROGRAM" tiny.csv --max-trials 1000000 --workers 1000 --batch 100 --list > list
mean=$(awk -F, 'NR > 1 { if ($2 != NR - 1) exit 1; total += $3 }
  END { printf "%.2f", total / (NR - 1) }' list)
exits_with 1 "$PROGRAM" tiny.csv --max-trials 1000000 > table
test "$(wc -l < list)" -eq 1000001
grep -q "^tiny  *$mean .* 1-1000000  out of trials\$" table

# The largest town, whose trials each outlast many crashes.
printf '%s\n' $plain_header city,1000000,1000,10,100,1000000 > city.csv
"$PROGRAM" city.csv > rough
"$PROGRAM" city.csv --workers 1 --slowest 1000000 --fastest 1000000 --crashes 0 > calm
diff calm rough

# Many scenarios, as in a sweep of their parameters. These take a few seconds.
{ echo $plain_header; seq 10000 | sed 's/$/,200,1,1.5,10,0.5/'; } > many.csv
timeout 60 "$PROGRAM" many.csv > table
test "$(grep -c 'settled$' table)" = 10000
