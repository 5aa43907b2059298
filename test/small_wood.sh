#!/bin/sh
# Fits the largest small wood on the largest rack, most of which is too short to be of use.
set -eu

printf 'blade 3\nwood Oak\n' > job
printf '1 x %s\n' 1150 1070 960 850 760 660 650 630 470 430 380 200 >> job
printf 'wood Oak\n29996 x 100\n1 x 2580\n1 x 2430\n1 x 2270\n' > most

{ cat most; echo '1 x 990'; } > rack
"$PROGRAM" job --rack rack > searched
grep -qx 'Seed: fit/3007870' searched
"$PROGRAM" job --rack rack --seed fit/3007870 | cmp - searched

{ cat most; echo '1 x 959'; } > rack
code=0
"$PROGRAM" job --rack rack 2> error || code=$?
test "$code" = 1
grep -qx "cutlist: Oak doesn't fit the rack" error
