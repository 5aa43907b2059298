// What carries over from some runs to the list of all their pieces.
part of cut_order

proof fn joining_keeps_pieces(runs: [Run]) {
  claim every piece: Piece {
    runs.flat_map(run => run).count_of(piece) == runs.sum(run => run.count_of(piece))
  }

  if runs.size > 0 { joining_keeps_pieces(runs[..runs.size - 1]) }
}

proof fn joining_keeps_order(runs: [Run]) {
  spec joined = runs.flat_map(run => run)

  claim if every run in runs { follow_on(run) } { follow_on(joined) }
  claim if every run in runs { run.size == 1 } {
    joined.size == runs.size and every at, run in runs { joined[at] == run[0] }
  }

  if runs.size > 0 { joining_keeps_order(runs[..runs.size - 1]) }
}
