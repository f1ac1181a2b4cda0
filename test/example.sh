#!/bin/sh
# Runs the built program, $PROGRAM, on the README's example. It starts in an empty folder.
set -eu
example=$(dirname "$0")/../example

code=0
"$PROGRAM" "$example/county.geojson" --groups "$example/groups.csv" \
  --table neighbors.csv --map county.svg > report.txt || code=$?
[ "$code" = 1 ] || { echo "a group falls apart, so expected exit code 1, but got $code"; exit 1; }
diff "$example/report.txt" report.txt
grep -qx 'Midtown,Harbor,1' neighbors.csv
[ "$(grep -c '^<path' county.svg)" = 8 ]

cat "$example/county.geojson" | "$PROGRAM" - > piped.txt
[ "$(head -n 1 piped.txt)" = "$(head -n 1 report.txt)" ]
