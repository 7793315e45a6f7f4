#!/bin/sh
# Asking for cover has to add little time, and give what sorting the list would. This compares
# processor times, so it doesn't depend on the machine or its load.
set -eu
. "$(dirname "$0")/helpers.sh"

# Takes a row that runs out of trials, and the options. Writes the output to `out`, and prints how
# many milliseconds that took.
forecast() (
  row=$1
  shift
  printf '%s\n' $cover_header "$row" | exits_with 1 "$PROGRAM" - "$@" > out 2> summary || exit
  print_processor_ms
)

# Takes a town, and how many trials to run.
check_time() {
  without=$(forecast "$1,0.01,," --max-trials "$2")
  with=$(forecast "$1,0.01,50,0" --max-trials "$2")
  echo "$1, $2 trials: $with ms with cover, and $without ms without"
  test "$with" -le $((2 * without + 200))
}

check_time quick,100000,1,0,50 100000
check_time quick,100000,1,0,50 1000000
check_time busy,1000,1000,0,100 50000
check_time varied,200,1,2.2,100 100000

# At a million trials and 95%, K is 950,000 and D is 654.
forecast tiny,80,1,2,100,0.01,95,0 --max-trials 1000000 --list > /dev/null
set -- $(tail -n +2 out | cut -d, -f3 | sort -n | sed -n '949346p; 950000p; 950654p')
forecast tiny,80,1,2,100,0.01,95,0 --max-trials 1000000 --workers 100 > /dev/null
grep -q " 95%  *$2  *$1-$3  *0  1-1000000  out of trials\$" out

# The most beds that a trial can need.
printf '%s\n' $cover_header city,1000000,1000000,0,100,,50,0 |
  "$PROGRAM" - --slowest 100000 --fastest 100000 > out
grep -q ' 50%  1000000  1000000-1000000  *0  *1-30  settled$' out
