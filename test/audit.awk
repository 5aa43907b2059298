# Audits one wood's printed plan and saved rack, by following them as a sawyer would:
#
#     awk -f audit.awk job rack report next
#
# What it expects comes from the job and the rack. Each piece needs a label of its own, in one word,
# and so does the wood's name.

function check(holds, complaint) {
  if (!holds) { print FILENAME ":" FNR ": " complaint; failed = 1; exit 1 }
}

function words_from(first,   text) {
  for (; first <= NF; first++) text = text " " $first
  return text
}

function term(name, mm) { return mm ? " + " name " " mm : "" }

# Each of a board's clear stretches has uncut wood from `left` to `right`.
function add_stretch(from, until) { stretches++; left[stretches] = from; right[stretches] = until }

# Finds the clear stretches by marking each bad millimeter. Returns how many of those there are.
function cut_out_flaws(listed,   ranges, i, ends, mm, is_bad, bad) {
  split(listed, ranges, " ")
  for (i in ranges) {
    split(ranges[i], ends, "-")
    for (mm = ends[1] + 0; mm < ends[2] + 0 || mm < ends[1] + blade; mm++) is_bad[mm] = 1
  }

  for (mm = 0; mm < board; mm++) {
    if (mm in is_bad) bad++
    else if (stretches > 0 && right[stretches] == mm) right[stretches]++
    else add_stretch(mm, mm + 1)
  }

  return bad
}

FILENAME == "job" {
  if ($1 == "blade") blade = $2
  if ($1 == "keep") keep = $2
  if ($1 == "wood") wood = $2
  if ($1 == "trim") trim = $2
  if ($1 == "stock") for (i = 2; i <= NF; i++) is_stock[$i] = 1
  if ($1 == "grain") { in_group = 1; neighbor = "" }
  if ($1 == "end") in_group = 0
  if ($2 == "x") { wanted[$4] = $3; listed_pieces++ }
  if ($2 == "x" && in_group) { follows[$4] = neighbor; neighbor = $4 }
}

# A kind of leftover is its length and its flaws, as in " 900 flaws 5-9".
FILENAME == "rack" && $2 == "x" { on_rack[words_from(3)] += $1 }
FILENAME == "next" && $2 == "x" { saved[words_from(3)] += $1 }

# Board 1: Oak, 900 mm, from the rack, flaws 5-9
/^Board / {
  boards++; board = $4 + 0; current = 1; previous = ""
  stretches = trimmed = flawed = pieces = sawdust = 0
  if ($6 == "new") {
    check(($4 in is_stock) && NF == 6, "no such stock")
    trimmed = 2 * trim
    add_stretch(trim + 0, board - trim)
  } else {
    check(on_rack[" " board words_from(9)]-- > 0, "no such leftover")
    if ($9 == "flaws") flawed = cut_out_flaws(words_from(10))
    else add_stretch(0, board)
  }
}

#   1.1  700 mm  9 to 709  p1
/^  [0-9]+\.[0-9]+ / {
  size = $2; from = $4; until = $6; label = $7
  check((label in wanted) && wanted[label] == size, "a piece is repeated, or has the wrong length")
  while (current < stretches && from >= right[current]) { current++; previous = "" }
  check(stretches > 0 && from == left[current] && until == from + size, "a piece is misplaced")
  check(until <= right[current], "a piece is not all clear wood")
  check(follows[label] == "" || follows[label] == previous, "the grain is broken")

  kerf = right[current] - until < blade ? right[current] - until : blade
  left[current] = until + kerf
  pieces += size; sawdust += kerf; cut_pieces++
  previous = label
  delete wanted[label]
}

#   pieces 700 + saw cuts 4 + flaws 4 + scrap 192 = 900 mm
/^  pieces / {
  check(pieces > 0, "a board gets no piece")
  sums++; kept = ""; scrap = 0
  for (i = 1; i <= stretches; i++) {
    offcut = right[i] - left[i]
    if (offcut < keep) scrap += offcut
    else { kept = kept term("leftover", offcut); offcuts[" " offcut]++ }
  }

  sum = "  pieces " pieces " + saw cuts " sawdust term("end trim", trimmed) term("flaws", flawed)
  sum = sum term("scrap", scrap) kept " = " board " mm"
  check($0 == sum, "expected" sum)
  waste += sawdust + trimmed + scrap
}

# A label, and then the wood's row in the summary.
/^[0-9]+\.[0-9]+ / { labels++ }
FILENAME == "report" && $1 == wood { printed_waste = $3 }

END {
  if (failed) exit 1
  check(cut_pieces == listed_pieces && labels == listed_pieces, "a piece or a label is missing")
  check(sums == boards && printed_waste == waste, "a board's sum is missing, or the waste is wrong")
  for (kind in offcuts) on_rack[kind] += offcuts[kind]
  for (kind in saved) on_rack[kind] -= saved[kind]
  for (kind in on_rack) check(on_rack[kind] == 0, "the saved rack is wrong about" kind)
}
