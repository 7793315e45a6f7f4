#!/bin/sh
# Runs each command that README.md shows after a $, and compares its output with what's shown.
set -eu
project=$(dirname "$0")/..
mkdir tmp
ln -s "$PROGRAM" tmp/forecast
cp -R "$project/scenarios.csv" "$project/examples" .

# The examples are the lines that are indented by four spaces.
sed -n 's/^    //p' "$project/README.md" > shown
test -s shown

sed -n 's/^\$ //p' shown | while read -r command; do
  echo "\$ $command"
  # A row that doesn't settle makes the exit code 1.
  sh -c "$command" 2> summary || test $? = 1
done > printed
diff shown printed
