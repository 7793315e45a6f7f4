#!/bin/sh
# One file of many scenarios has to give the same estimates as its parts do, in about the same time.
# So no work may grow with the number of scenarios, whether it's done for each trial, each message
# or each tick. This compares processor times, so it doesn't depend on the machine or its load.
set -eu
. "$(dirname "$0")/helpers.sh"

# Forecasts each file of rows in the folder $1. Writes the estimates to $1.table, and prints how
# many milliseconds that took.
forecast_each() (
  folder=$1
  shift
  for rows in "$folder"/*; do
    { echo $plain_header; cat "$rows"; } | "$PROGRAM" - "$@" > table 2> summary || exit
    tail -n +2 table
  done > "$folder.table"
  print_processor_ms
)

# Takes a title and the options, and reads the rows from standard input.
check() {
  title=$1
  shift
  rm -rf whole parts
  mkdir whole parts
  tee whole/rows | split -l 100 - parts/
  parts=$(forecast_each parts "$@")
  whole=$(forecast_each whole "$@")
  echo "$title: $whole ms as one file, and $parts ms in parts"
  test "$(tr -s ' ' < whole.table)" = "$(tr -s ' ' < parts.table)"
  test "$whole" -le $((3 * parts + 200)) || touch too_slow
}

# Small towns that differ, so that the loosest keeps changing.
towns() {
  seq 3000 | awk '{ print "town" $1 "," 10 + $1 % 17 ",1," 0.5 + $1 % 7 / 4 "," 5 + $1 % 11 ",0.4" }'
}

# This is never the loosest, so it's still running long after the towns have stopped.
city=city,20000,20000,0,1,1000000

towns | check "many trials"
{ towns; echo $city; } | check "many ticks" --workers 1 --slowest 1 --fastest 1
{ echo $city; towns; } | check "many idle workers" --workers 100 --slowest 1 --fastest 1
test ! -e too_slow
