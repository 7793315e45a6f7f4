#!/bin/sh
# Checks the exit codes for a file that's missing, and for output that can't be written.
set -eu
. "$(dirname "$0")/helpers.sh"
printf '%s\n' $plain_header mild,2000,3,0.9,5,0.25 severe,2000,1,2.2,8,1 > scenarios.csv

exits_with 2 "$PROGRAM" missing.csv 2> err
grep -q 'no such file or folder' err

if [ -w /dev/full ]; then
  exits_with 3 "$PROGRAM" scenarios.csv > /dev/full 2> err
  grep -q 'the output is incomplete' err
  exits_with 3 "$PROGRAM" scenarios.csv --list > /dev/full 2> err
  exits_with 101 "$PROGRAM" --help > /dev/full 2> err
fi
