#!/bin/sh
# Runs the built program, $PROGRAM, in an empty folder.
set -eu
example=$(dirname "$0")/../example

echo '{"source": "de", "versions": {"de": {"1": "Anfang"}, "fr": {"1": "Début"}}}' > policy.json
"$PROGRAM" "$example/guide.json" policy.json > report.txt
echo 'fr: accepted (0 points in 1 word)' | diff - report.txt
