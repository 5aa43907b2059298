#!/bin/sh
# Plans a batch of eight kitchens with 500,000 tries for each wood, which is the load that the
# search is tuned on. Set PROGRAM to the built program's full path. To keep the job and the rack for
# timing, name a folder for them.
set -eu

if [ $# = 0 ]; then
  folder=$(mktemp -d)
  trap 'rm -r "$folder"' EXIT
fi
cd "${1:-$folder}"

awk '
function below(limit) { state = state * 16807 % 2147483647; return state % limit }
function between(low, high) { return low + below(high - low + 1) }

# Most lengths are among the common ones, and the first of those are the most common.
function usual_length() { return below(8) ? common[below(1 + below(30))] : between(140, 950) }
function piece(mm, kind) { print "1 x", mm, "Kitchen", 1 + below(8), kind, ++pieces > "job" }

function wood(name, count, stock, longest_trim,   i) {
  print "wood " name "\nstock " stock > "job"
  for (i = 0; i < 30; i++) common[i] = between(140, 950)
  for (pieces = 0; pieces < count;) {
    if (below(1000) < 54) {
      print "grain Fronts", pieces > "job"
      for (i = between(2, 3); i > 0; i--) piece(usual_length(), "front")
      print "end" > "job"
    } else if (below(20) == 0) piece(between(950, longest_trim), "trim")
    else piece(usual_length(), "rail")
  }

  print "wood", name > "rack"
  for (i = 0; i < 100; i++) print "1 x", between(300, 1600) > "rack"
}

BEGIN {
  state = 2027
  print "blade 3" > "job"
  wood("Oak", 1100, "2440 3050", 2800)
  wood("Maple", 650, "3050", 2400)
  wood("Walnut", 250, "2440 3050 3660", 2800)
}'

"$PROGRAM" job --rack rack --tries 500000 > report

# These won when every lane scanned every board, and no try was given up.
grep -qx 'Seed: 218376-3736-197907/283704' report
