#!/bin/sh
# Runs the built program, $PROGRAM, on real folders. It starts in an empty one.
set -eu

printf 'unit,floor,plan,price\n101,1,A,500\n201,2,A,510\n' > list.csv
mkdir empty
for folder in new empty slash/; do
  "$PROGRAM" list.csv --out "$folder" > /dev/null
  "$PROGRAM" list.csv --out "$folder" --replace > /dev/null
  printf 'from_floor,to_floor,premium\n1,1,0\n2,2,10\n' | diff - "$folder/floor_bands.csv"
done

# None of these may be replaced.
cp -R new nested
rm nested/overrides.csv
mkdir nested/overrides.csv
for folder in . list.csv nested; do
  code=0
  "$PROGRAM" list.csv --out "$folder" --replace 2> /dev/null || code=$?
  test "$code" = 3
done
test -s list.csv
test -d nested/overrides.csv

# Nor may a price list that looks like a result, whichever way it's reached.
cp list.csv new/overrides.csv
ln -s new/overrides.csv linked.csv
ln -s new linked
for list in linked.csv linked/overrides.csv empty/../new/overrides.csv; do
  code=0
  "$PROGRAM" "$list" --out new --replace 2> /dev/null || code=$?
  test "$code" = 3
  cmp list.csv new/overrides.csv
done
