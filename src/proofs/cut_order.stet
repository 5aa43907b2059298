// What carries over from some bundles to the list of all their pieces.
part of cut_order

proof fn joining_keeps_pieces(bundles: [Bundle]) {
  claim every piece: Piece {
    bundles.flat_map(bundle => bundle).count_of(piece)
      == bundles.sum(bundle => bundle.count_of(piece))
  }

  if bundles.size > 0 { joining_keeps_pieces(bundles[..bundles.size - 1]) }
}

proof fn joining_keeps_order(bundles: [Bundle]) {
  spec joined = bundles.flat_map(bundle => bundle)

  claim if every bundle in bundles { follow_on(bundle) } { follow_on(joined) }
  claim if every bundle in bundles { bundle.size == 1 } {
    joined.size == bundles.size and every at, bundle in bundles { joined[at] == bundle[0] }
  }

  if bundles.size > 0 { joining_keeps_order(bundles[..bundles.size - 1]) }
}
