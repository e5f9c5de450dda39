#!/bin/sh
# Runs the built program, $PROGRAM, on the example. It starts in an empty folder.
set -eu
example=$(dirname "$0")/../example

code=0
"$PROGRAM" "$example/guide.json" "$example/policy.json" "$example/marks.json" > report.txt || code=$?
diff "$example/report.txt" report.txt
test "$code" = 1
