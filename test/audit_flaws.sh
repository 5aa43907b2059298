#!/bin/sh
# Plans a large job with end trim and flaws, and audits the printed report and the saved rack.
set -eu

count=${1:-3000}  # of pieces, and of leftovers and flaws together
options=${2:-}

awk -v count="$count" 'BEGIN {
  print "blade 4\nkeep 500\nwood Oak\ntrim 12\nstock 30000 12000 24"
  for (i = 1; i <= count; i++) print "1 x", 1 + i * 7919 % 3000, "p" i
}' > job

# Boards have 0 to 4 flaws by turns. Some are narrower than the blade, and some then meet the next.
awk -v count="$count" 'BEGIN {
  print "wood Oak"
  for (i = 1; i <= count / 3; i++) {
    flaws = ""; end = -1
    for (j = 1; j <= i % 5; j++) {
      start = end + 1 + ((i + j) % 7 ? i * j * 6007 % 1500 : 0)
      end = start + 1 + ((i + j) % 3 ? i * j % 90 : 0)
      flaws = flaws " " start "-" end
    }
    print "1 x", (end < 0 ? 1 : end) + (i % 11 ? i * 4001 % 1500 : 0) (flaws ? " flaws" : "") flaws
  }
}' > rack

"$PROGRAM" job --rack rack --tries 32 --save-rack next $options > report
awk -f "$(dirname "$0")/audit.awk" job rack report next
