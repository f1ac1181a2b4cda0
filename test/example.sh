#!/bin/sh
# Runs the built program, $PROGRAM, on the README's examples. It starts in an empty folder.
set -eu
example=$(dirname "$0")/../example

code=0
"$PROGRAM" "$example/county.geojson" --groups "$example/groups.csv" \
  --table neighbors.csv --map county.svg > report.txt || code=$?
[ "$code" = 1 ] || { echo "a group falls apart, so expected exit code 1, but got $code"; exit 1; }
diff "$example/report.txt" report.txt
grep -qx 'Midtown,Harbor,1' neighbors.csv
[ "$(grep -c '^<path' county.svg)" = 8 ]

"$PROGRAM" "$example/rounded.geojson" --tolerance 0.000002 > rounded.txt
diff "$example/rounded.txt" rounded.txt

"$PROGRAM" "$example/county.geojson" --colors "$example/colors.csv" > recolored.txt
diff "$example/recolored.txt" recolored.txt

cat "$example/county.geojson" | "$PROGRAM" - > piped.txt
[ "$(head -n 1 piped.txt)" = "$(head -n 1 report.txt)" ]

# An output mustn't replace the file that standard input comes from.
cp "$example/county.geojson" input.geojson
for option in --table --map; do
  code=0
  "$PROGRAM" - "$option" input.geojson < input.geojson > /dev/null 2> error.txt || code=$?
  [ "$code" = 2 ] || { echo "$option: expected exit code 2, but got $code"; exit 1; }
  grep -q 'input.geojson is standard input' error.txt
  cmp "$example/county.geojson" input.geojson
done

"$PROGRAM" - --table neighbors.csv < input.geojson | cmp - piped.txt

# Both outputs may be pipes, which have no path to compare.
{ "$PROGRAM" input.geojson --table /dev/fd/3 --map /dev/fd/4 4>&1 > /dev/null | cat > piped.svg; } 3>&1 |
  cmp - neighbors.csv
cmp piped.svg county.svg
