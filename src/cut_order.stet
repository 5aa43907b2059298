// The order in which --shortest-first cuts the pieces of one clear stretch.
part proofs/cut_order

import ./job { Piece }

// A single piece, or a whole grain group.
type Run = List<Piece> where it.size > 0

// A grain group moves whole. It goes by its last piece and not its total length, since that piece
// is cut from the least wood. The first piece settles a tie, so that a group of 200 and 300 comes
// before a piece of 300.
pub fn shortest_first(pieces: [Piece]) -> List<Piece> {
  claim never panics
  claim is_permutation(result, pieces)
  claim if follow_on(pieces) { follow_on(result) }

  // With no grain group, the lengths only go up.
  claim if every piece in pieces { piece.grain is none } {
    every at in 1..result.size { result[at - 1].length <= result[at].length }
  }

  // Even with one, the last cut never leaves less wood to hold than it did.
  claim if pieces.last() is some(was_last) {
    result.last() is some(last) and last.length >= was_last.length
  }

  var runs = split_into_runs(pieces)
  proof joining_keeps_pieces(runs)
  runs.sort_by(run => (run[run.size - 1].length, run[0].length))
  proof joining_keeps_pieces(runs)
  proof joining_keeps_order(runs)
  runs.flat_map(run => run)
}

// Each piece of a grain group but its first comes directly after the one that's listed before it.
pub spec fn follow_on(pieces: [Piece]) -> Bool {
  every at, piece in pieces {
    if piece.grain is some(grain) and grain.position > 1 {
      at > 0 and pieces[at - 1].index == piece.index - 1
    }
  }
}

fn split_into_runs(pieces: [Piece]) -> List<Run> {
  claim never panics
  claim result.flat_map(run => run) == pieces
  claim if follow_on(pieces) {
    every run in result { follow_on(run) }
  }

  claim if every piece in pieces { piece.grain is none } {
    every run in result { run.size == 1 }
  }

  var runs = List<Run>(), first: Size = 0
  for end in 1..pieces.size + 1 {
    invariant runs.size <= first < end and runs.flat_map(run => run) == pieces[..first]
    invariant if follow_on(pieces) {
      (first == pieces.size or not pieces[first].continues_grain())
        and every run in runs { follow_on(run) }
    }

    invariant if every piece in pieces { piece.grain is none } {
      first == end - 1 and every run in runs { run.size == 1 }
    }

    if pieces.get(end) is some(next) and next.continues_grain() { continue }
    runs.push(pieces[first..end])
    first = end
  }

  runs
}
