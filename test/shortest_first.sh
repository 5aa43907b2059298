#!/bin/sh
# Audits both large jobs with --shortest-first, and compares each with its plan in the usual order.
set -eu

count=${1:-1000}
tests=$(dirname "$0")

# Prints a report without its diagrams, labels and positions. Each line gets its board's number.
without_order() {
  awk '
    /^Board / { board = $2 }
    /^\[/ || /^[0-9]+\.[0-9]+ / { next }
    /^  [0-9]+\.[0-9]+ / { $1 = $4 = $6 = "" }
    { print board, $0 }' "$1" | sort
}

for audit in audit_grain.sh audit_flaws.sh; do
  rm -f next usual_next
  "$tests/$audit" "$count" --shortest-first
  "$PROGRAM" job --rack rack --tries 32 --save-rack usual_next > usual
  cmp next usual_next
  if cmp -s report usual; then echo "the order is unchanged"; exit 1; fi
  without_order usual > expected
  without_order report | diff expected -
done
