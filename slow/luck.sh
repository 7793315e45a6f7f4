#!/bin/sh
# Checks README.md's example of a range that settles on the wrong side. It takes about five minutes:
#   stet build -o tmp/forecast && PROGRAM=tmp/forecast slow/luck.sh
set -eu
. "$(dirname "$0")/../test/helpers.sh"

# Takes the margin and the options.
town() {
  margin=$1
  shift
  quick_forecast $cover_header "town,20000,1,1.35,50,$margin,50,10" "$@"
}

# The beds that are enough in half of a long run, and the percentages that need few and many.
truth=$(town 0.01 --max-trials 800000 --list | cut -d, -f3 | sort -n | awk '
  NR == 400000 { enough = $1 }
  $1 <= 5 { few++ }
  $1 > 100 { many++ }
  END { printf "%d %.0f %.0f", enough, 100 * few / NR, 100 * many / NR }')
echo "enough, and the percentages that need at most 5 beds and over 100: $truth"
test "$truth" = "320 49 51"

lucky=$(for seed in $(seq 1000); do
  town "" --seed "$seed" --max-trials 1000 |
    awk -v seed="$seed" '/settled/ && $6 <= 5 { print seed }'
done)
echo "settled too low:" $lucky
test "$(echo $lucky)" = "265 301 330 471 699 907"

# README.md's check has to expose each of them, with an upper end that's truly enough.
for seed in $lucky; do
  range=$(town 0.01 --seed "$seed" --max-trials 10000 | awk '{ print $7 }')
  echo "seed $seed, after 10,000 trials: $range"
  test "${range#*-}" -ge 320
  test "$seed" != 265 || test "$range" = 3-332
done
