#!/bin/sh
# Plans a large job with end trim and flaws, and audits the printed report and the saved rack.
set -eu

count=${1:-3000}  # of pieces, and of leftovers and flaws together
options=${2:-}

awk -v count="$count" 'BEGIN {
  print "blade 4\nkeep 500\nwood Oak\ntrim 12\nstock 30000 12000 24"
  for (i = 1; i <= count; i++) print "1 x", 1 + i * 7919 % 3000, "p" i
}' > job

# Boards have 0 to 4 flaws by turns. Some are narrower than the blade, and some then meet the next.
awk -v count="$count" 'BEGIN {
  print "wood Oak"
  for (i = 1; i <= count / 3; i++) {
    flaws = ""; end = -1
    for (j = 1; j <= i % 5; j++) {
      start = end + 1 + ((i + j) % 7 ? i * j * 6007 % 1500 : 0)
      end = start + 1 + ((i + j) % 3 ? i * j % 90 : 0)
      flaws = flaws " " start "-" end
    }
    print "1 x", (end < 0 ? 1 : end) + (i % 11 ? i * 4001 % 1500 : 0) (flaws ? " flaws" : "") flaws
  }
}' > rack

"$PROGRAM" job --rack rack --tries 32 --save-rack next $options > report

awk -v count="$count" '
function check(holds, complaint) {
  if (!holds) { print FILENAME ":" FNR ": " complaint; failed = 1; exit 1 }
}
function words_from(first,   text) {
  for (; first <= NF; first++) text = text " " $first
  return text
}
function mark(from, until, kind) { for (; from < until && from < board; from++) wood[from] = kind }
function term(name, mm) { return mm ? " + " name " " mm : "" }

FILENAME == "job" && $2 == "x" { wanted[$4] = $3 }
FILENAME == "rack" && $2 == "x" { on_rack[words_from(3)] += $1 }
FILENAME == "next" && $2 == "x" { on_rack[words_from(3)] -= $1 }

# Each millimeter of a board is marked with what becomes of it.
/^Board / {
  board = $4; mark(0, board, "clear")
  if ($6 == "new") {
    check(board == 30000 || board == 12000, "no such stock")
    mark(0, 12, "trim"); mark(board - 12, board, "trim")
  } else check(on_rack[" " board words_from(9)]-- > 0, "no such leftover")
  for (i = 10; i <= NF; i++) {
    split($i, ends, "-")
    mark(ends[1] + 0, ends[2] + 0, "flaw"); mark(ends[1] + 0, ends[1] + 4, "flaw")
  }
}
/^  [0-9]+\.[0-9]+ / {
  check(wanted[$7] == $2 && $6 == $4 + $2 && $6 <= board, "a piece is repeated, or is wrong")
  check($4 == 0 || wood[$4 - 1] != "clear", "there is a gap before a piece")
  for (mm = $4 + 0; mm < $6; mm++) check(wood[mm] == "clear", "a piece is not all clear wood")
  mark($4 + 0, $6 + 0, "piece")
  for (mm = $6 + 0; mm < $6 + 4 && mm < board && wood[mm] == "clear"; mm++) wood[mm] = "cut"
  delete wanted[$7]; cut++
}
/^  pieces / {
  split("", total); kept = ""; offcut = scrap = 0; wood[board] = "air"
  for (mm = 0; mm <= board; mm++) {
    total[wood[mm]]++
    if (wood[mm] == "clear") { offcut++; continue }
    if (offcut < 500) scrap += offcut
    else { kept = kept term("leftover", offcut); offcuts[" " offcut]++ }
    offcut = 0
  }
  sum = "  pieces " total["piece"] " + saw cuts " total["cut"] + 0 term("end trim", total["trim"])
  sum = sum term("flaws", total["flaw"]) term("scrap", scrap) kept " = " board " mm"
  check($0 == sum, "expected" sum)
  waste += total["cut"] + total["trim"] + scrap
}
/^Oak / { printed_waste = $3 }
END {
  if (failed) exit 1
  check(cut == count && printed_waste == waste, "a piece is missing, or the waste is wrong")
  for (kind in offcuts) on_rack[kind] += offcuts[kind]
  for (kind in on_rack) check(on_rack[kind] == 0, "the saved rack is wrong about" kind)
}' job rack report next
