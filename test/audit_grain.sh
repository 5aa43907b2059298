#!/bin/sh
# Plans a large job with grain groups, and audits the printed report and the saved rack.
set -eu

count=${1:-3000}  # of pieces, and of leftovers
options=${2:-}

# Each piece has its own label. The first three of every ten are a grain group.
awk -v count="$count" 'BEGIN {
  print "blade 4\nkeep 500\nwood Oak\nstock 30000 12000"
  for (i = 1; i <= count; i++) {
    if (i % 10 == 1) print "grain g" i
    print "1 x", 1 + i * 7919 % 9000, "p" i
    if (i % 10 == 3) print "end"
  }
}' > job
awk -v count="$count" 'BEGIN {
  print "wood Oak"
  for (i = 1; i <= count; i++) print "1 x", 1 + i * 6007 % 4000
}' > rack

"$PROGRAM" job --rack rack --tries 32 --save-rack next $options > report
awk -f "$(dirname "$0")/audit.awk" job rack report next
