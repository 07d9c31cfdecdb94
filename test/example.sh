#!/bin/sh
# Runs the built program, $PROGRAM, on the example.
set -eu

example="$(dirname "$0")/../example"
"$PROGRAM" "$example/history.csv" "$example/divisions.csv" > out
diff "$example/tally.txt" out
"$PROGRAM" "$example/history.csv" "$example/divisions.csv" --rulings "$example/rulings.csv" > out
diff "$example/tally-ruled.txt" out

# A tally that couldn't be written isn't a success.
if [ -w /dev/full ]; then
  code=0
  "$PROGRAM" "$example/history.csv" "$example/divisions.csv" > /dev/full 2> err || code=$?
  [ "$code" = 3 ]
  grep -q 'the output is incomplete' err
fi
