#!/bin/sh
# Runs the built program, $PROGRAM, on the rolls in example/.
set -e
example=$(dirname "$0")/../example

# Judges a roll with any further options, saves the report in the file out, and checks the exit code.
expect_exit() {
  wanted=$1 roll=$2 code=0
  shift 2
  "$PROGRAM" "$example/$roll" "$@" --master "$example/master.csv" --lamps "$example/lamps.csv" \
    --weights "$example/weights.csv" --buyer "$example/buyer.json" > out 2> err || code=$?
  [ "$code" = "$wanted" ] || { echo "$roll: expected exit code $wanted, but got $code: $(cat out err)"; exit 1; }
}

expect_line() {
  grep -qx -- "$1" out || { echo "expected the line '$1', but got: $(cat out)"; exit 1; }
}

expect_exit 0 roll-good.csv
expect_line 'Verdict: approve'

# This is the first report that README.md shows.
expect_exit 3 roll-edges.csv
sed -n '/^    Verdict: approve for/,/^    daylight  30 m right /p' "$example/../README.md" | cut -c 5- | diff - out
expect_line 'Verdict: approve for separate rooms'
expect_line 'Worst: 30 m right against 30 m left under daylight is 1.63 darker, .*'

# This roll is all but perfect in daylight.
expect_exit 4 roll-showroom.csv
expect_line 'Verdict: redye'
expect_line 'Worst: 0 m right against master under showroom is [0-9.]* redder, .*'
expect_line 'daylight  *0\.0[0-9]  *0\.0[0-9]'

# This is the report under one lamp that README.md shows.
expect_exit 4 roll-showroom.csv --under halogen
sed -n '/^    Verdict: redye$/,/^    showroom  0 m right /p' "$example/../README.md" | cut -c 5- | diff - out

# This is the plan that README.md shows.
expect_exit 4 roll-drift.csv --length 60 --cut 10
sed -n '/^    Cutting plan$/,/^    Total: /s/^    //p' "$example/../README.md" > shown
sed -n '/^Cutting plan$/,$p' out | diff shown -
expect_line 'Cutting plan'

expect_exit 2 missing.csv
[ ! -s out ]
