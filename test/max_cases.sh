#!/bin/sh
# Runs README.md's example of --max-cases. Without the limit, it would take about ten minutes.
set -eu
. "$(dirname "$0")/helpers.sh"
cp "$(dirname "$0")/../examples/city.csv" .

exits_with 1 timeout 120 "$PROGRAM" city.csv --max-cases 100000000 --trace > table 2> trace
diff table - <<END
scenario     beds  margin  wanted  trials  outcome
city      3149.23  571.50    5.00   1-172  out of cases
village      2.42    0.50    0.50    1-83  settled
END

# By the trace's own counts, trial 172 is the one that reaches the limit.
grep ' finishes city #' trace | tr -d '#' | awk '
  $7 < 172 { before += $NF }
  $7 == 172 { last = $NF }
  END { exit !(before < 100000000 && before + last >= 100000000) }'

# Here many more trials finish ahead of their turn, and the table is the same.
exits_with 1 timeout 120 "$PROGRAM" city.csv --max-cases 100000000 \
  --workers 100 --fastest 5000 --crashes 5 > rough 2> summary
diff table rough
