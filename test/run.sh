#!/bin/sh
# Runs the built program, $PROGRAM, with the Python that ships beside it.
set -eu

cat > records.csv <<'END'
collection,specimen,latitude,longitude,uncertainty_m
Beetles,B-1,12.333333,45.116667,30
Beetles,B-2,12.716667 S,45.883333 W,
END
"$PROGRAM" records.csv > out
grep -qF 'Grid: whole minutes' out
grep -qF "12°43'S 45°53'W" out
"$PROGRAM" < records.csv | cmp - out

code=0
"$PROGRAM" missing.csv 2> err || code=$?
test "$code" = 2
grep -qF 'no such file or folder' err
