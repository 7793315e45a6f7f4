#!/bin/sh
# Runs the built program, $PROGRAM, at its limits.
set -eu
header=name,population,first_cases,spread,admitted_percent,margin

# The most trials, on the largest cluster. The list has to be unbroken, and give the estimate.
printf '%s\n' $header tiny,80,1,2,100,0.01 > tiny.csv
code=0
"$PROGRAM" tiny.csv --max-trials 1000000 --workers 1000 --batch 100 --list > list || code=$?
test $code = 1
mean=$(awk -F, 'NR > 1 { if ($2 != NR - 1) exit 1; total += $3 }
  END { printf "%.2f", total / (NR - 1) }' list)
code=0
"$PROGRAM" tiny.csv --max-trials 1000000 > table || code=$?
test $code = 1
test "$(wc -l < list)" -eq 1000001
grep -q "^tiny  *$mean .* 1-1000000  out of trials\$" table

# The largest town, whose trials each outlast many crashes.
printf '%s\n' $header city,1000000,1000,10,100,1000000 > city.csv
"$PROGRAM" city.csv > rough
"$PROGRAM" city.csv --workers 1 --slowest 1000000 --fastest 1000000 --crashes 0 > calm
diff calm rough

# Many scenarios, as in a sweep of their parameters. These take a few seconds.
{ echo $header; seq 10000 | sed 's/$/,200,1,1.5,10,0.5/'; } > many.csv
timeout 60 "$PROGRAM" many.csv > table
test "$(grep -c 'settled$' table)" = 10000
