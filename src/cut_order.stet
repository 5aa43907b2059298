// The order in which --shortest-first cuts the pieces of one clear stretch.
part proofs/cut_order

import ./job { Piece }

// Pieces that move together: a single piece, or a whole grain group.
type Bundle = List<Piece> where it.size > 0

// A grain group moves whole. It goes by its last piece and not its total length, since that piece
// is cut from the least wood. The first piece settles a tie, so that a group of 200 and 300 comes
// before a piece of 300.
pub fn shortest_first(pieces: [Piece]) -> List<Piece> {
  claim never panics
  claim is_permutation(result, pieces)
  claim if follow_on(pieces) { follow_on(result) }

  // With no grain group, the lengths only go up.
  claim if every piece in pieces { piece.grain is none } {
    every at in 1..result.size { result[at - 1].length <= result[at].length }
  }

  // Even with one, the last cut never leaves less wood to hold than it did.
  claim if pieces.last() is some(was_last) {
    result.last() is some(last) and last.length >= was_last.length
  }

  var bundles = split_into_bundles(pieces)
  proof joining_keeps_pieces(bundles)
  bundles.sort_by(bundle => (bundle[bundle.size - 1].length, bundle[0].length))
  proof joining_keeps_pieces(bundles)
  proof joining_keeps_order(bundles)
  bundles.flat_map(bundle => bundle)
}

// Each piece of a grain group but its first comes directly after the one that's listed before it.
pub spec fn follow_on(pieces: [Piece]) -> Bool {
  every at, piece in pieces {
    if piece.grain is some(grain) and grain.position > 1 {
      at > 0 and pieces[at - 1].index == piece.index - 1
    }
  }
}

fn split_into_bundles(pieces: [Piece]) -> List<Bundle> {
  claim never panics
  claim result.flat_map(bundle => bundle) == pieces
  claim if follow_on(pieces) {
    every bundle in result { follow_on(bundle) }
  }

  claim if every piece in pieces { piece.grain is none } {
    every bundle in result { bundle.size == 1 }
  }

  var bundles = List<Bundle>(), first: Size = 0
  for end in 1..pieces.size + 1 {
    invariant bundles.size <= first < end and bundles.flat_map(bundle => bundle) == pieces[..first]
    invariant if follow_on(pieces) {
      (first == pieces.size or not pieces[first].continues_grain())
        and every bundle in bundles { follow_on(bundle) }
    }

    invariant if every piece in pieces { piece.grain is none } {
      first == end - 1 and every bundle in bundles { bundle.size == 1 }
    }

    if pieces.get(end) is some(next) and next.continues_grain() { continue }
    bundles.push(pieces[first..end])
    first = end
  }

  bundles
}
