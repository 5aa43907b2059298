#!/bin/sh
# Plans a large job with $PROGRAM, and audits the printed report and the saved rack.
set -eu

count=${1:-3000}  # of pieces, and of leftovers
options=${2:-}

# Each piece has its own label. The first three of every ten are a grain group.
awk -v count="$count" 'BEGIN {
  print "blade 4\nkeep 500\nwood Oak\nstock 30000 12000"
  for (i = 1; i <= count; i++) {
    if (i % 10 == 1) print "grain g" i
    print "1 x", 1 + i * 7919 % 9000, "p" i
    if (i % 10 == 3) print "end"
  }
}' > job
awk -v count="$count" 'BEGIN {
  print "wood Oak"
  for (i = 1; i <= count; i++) print "1 x", 1 + i * 6007 % 4000
}' > rack

"$PROGRAM" job --rack rack --tries 32 --save-rack next $options > report

awk -v count="$count" '
function check(holds, complaint) {
  if (!holds) { print FILENAME ":" FNR ": " complaint; failed = 1; exit 1 }
}
FILENAME == "job" && $2 == "x" { wanted[$4] = $3 }
FILENAME == "rack" && $2 == "x" { on_rack[$3] += $1 }
FILENAME == "next" && $2 == "x" { saved[$3] += $1 }
/^Board / {
  board = $4; at = 0; previous = 0
  if ($6 == "new") check(board == 30000 || board == 12000, "no such stock")
  else check(on_rack[board]-- > 0, "no such leftover")
}
/^  [0-9]+\.[0-9]+ / {
  number = substr($7, 2) + 0
  check(wanted[$7] == $2, "a piece is repeated, or has the wrong length")
  check($4 == at && $6 == at + $2 && $6 <= board, "a piece is misplaced")
  if (number % 10 == 2 || number % 10 == 3) check(previous == number - 1, "the grain is broken")
  delete wanted[$7]; cut++; previous = number; at = $6 + 4
}
/^  pieces / {
  check($2 + $6 + ($7 == "+" ? $9 : 0) == board, "the board does not add up")
  if (board - at >= 500) offcuts[board - at]++
}
/^[0-9]+\.[0-9]+ / { labels++ }
END {
  if (failed) exit 1
  check(cut == count && labels == count, "a piece or a label is missing")
  for (mm = 1; mm <= 30000; mm++) check(saved[mm] + 0 == on_rack[mm] + offcuts[mm], "wrong rack")
}' job rack report next
