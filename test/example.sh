#!/bin/sh
# Runs the built program, $PROGRAM, on the example kitchen.
set -eu
cp -R "$(dirname "$0")/../example/." .

# One dish is flagged, so the exit code is 1.
code=0
"$PROGRAM" --detail q1 q2 > out || code=$?
[ "$code" = 1 ]
diff report.txt out

# Supplying the density that it asks for is enough to cost that dish.
echo 'Cream,1 cup,238 g' >> q2/conversions.csv
"$PROGRAM" q1 q2 > out
grep -q '^Tomato soup  *7\.62  *7\.63  *+0\.01  *+0\.01  *0\.00  *0\.00  *0\.00$' out

# A report that can't be written is a failure, and not a flagged dish.
if [ -w /dev/full ]; then
  code=0
  "$PROGRAM" q1 q2 > /dev/full 2> err || code=$?
  [ "$code" = 2 ]
  grep -q 'the report is incomplete' err
fi
