#!/bin/sh
# Runs the built program, $PROGRAM, in an empty folder.
set -eu

printf 'blade 3\nwood Oak\nstock 2440\n9 x 720 Stile\n14 x 353 Rail\n' > job
"$PROGRAM" job > searched
"$PROGRAM" job --seed "$(sed -n 's/^Seed: //p' searched)" > replayed
diff searched replayed

code=0
"$PROGRAM" missing 2> error || code=$?
test "$code" = 2
grep -q 'no such file or folder' error

"$PROGRAM" --help | grep -q usage
