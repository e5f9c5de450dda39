#!/bin/sh
# Runs the built program, $PROGRAM, on the example. It starts in an empty folder.
set -eu
example=$(dirname "$0")/../example

# The small policy that README.md begins with.
"$PROGRAM" "$example/guide.json" "$example/small/policy.json" | diff "$example/small/report.txt" -

code=0
"$PROGRAM" "$example/guide.json" "$example/policy.json" "$example/marks.json" > report.txt || code=$?
diff "$example/report.txt" report.txt
test "$code" = 1

# The false alarm that README.md shows.
alarm=$example/false-alarm
"$PROGRAM" "$example/guide.json" "$alarm/policy.json" | diff "$alarm/first-report.txt" -
"$PROGRAM" "$example/guide.json" "$alarm/policy.json" --dismissals "$alarm/dismissals.json" > report.txt
diff "$alarm/second-report.txt" report.txt

# A report that can't be written is no verdict.
if test -w /dev/full; then
  code=0
  "$PROGRAM" "$example/guide.json" "$example/policy.json" > /dev/full 2> error.txt || code=$?
  test "$code" = 3
fi
