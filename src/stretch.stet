// One clear stretch of a board, with its pieces and saw cuts laid out from left to right.
import ./cut_order
import ./job { Blade, Extent, Length, Piece, Position, Shop }

// A piece and the saw cut after it. `start` is measured from the whole board's left end, and `kerf`
// is how much of the stretch that cut turns to dust.
pub data Cut { piece: Piece, start: Size, kerf: Blade }

pub data Overfull {}

// The offcut is at the right end, and is the whole stretch if there's no piece.
pub type Stretch {
  pub readonly extent: Extent,
  pub readonly cuts: List<Cut>,
  pub readonly offcut: Position,
}
  claim @cuts.sum(cut => cut.piece.length) + @cuts.sum(cut => cut.kerf) + @offcut
    == @extent.length()

pub fn lay_out(extent: Extent, pieces: [Piece], blade: Blade) -> Stretch {
  // It refuses only pieces that don't fit, counting one blade between each two.
  claim fails == (pieces.sum(piece => piece.length + blade) - blade > extent.length())
  claim if succeeds { result.extent == extent and result.is_cut_with(blade) }

  // The stretch has just these pieces, in this order.
  claim if succeeds {
    result.cuts.size == pieces.size and every i, cut in result.cuts { cut.piece == pieces[i] }
  }

  claim if succeeds {
    result.offcut == max(extent.length() - pieces.sum(piece => piece.length + blade), 0)
  }

  var cuts = List<Cut>(), start: Size = extent.start
  for at, piece in pieces {
    invariant start == min(extent.end, extent.start + pieces[..at].sum(each => each.length + blade))
    invariant are_one_blade_apart(cuts, blade)
    invariant if cuts.last() is some(last) { start == last.start + last.piece.length + last.kerf }

    spare = extent.end - start - piece.length
    if spare < 0 { fail Overfull {} }

    // At the end of the stretch, part or all of the blade is past the clear wood.
    kerf = min(blade, spare)
    cuts.push(Cut { piece, start, kerf })
    start += piece.length + kerf
  }

  Stretch { extent, cuts, offcut: extent.end - start }
}

// Lays the same pieces out again, so that the short ones come off while there's most wood to hold.
pub fn Stretch.shortest_first(self, blade: Blade) -> Stretch {
  proved require @is_cut_with(blade)
  claim never panics
  claim result.is_cut_with(blade) and result.is_reordering_of(self)
  claim if cut_order.follow_on(@pieces()) { cut_order.follow_on(result.pieces()) }

  pieces = cut_order.shortest_first(@cuts.map(cut => cut.piece))
  proof @ends_by_total(blade)
  reordered = lay_out(@extent, pieces, blade) catch _ {
    panic("pieces that fit do so in any order")
  }

  prove reordered.pieces() == pieces
  prove pieces.sum(piece => piece.length) == @pieces().sum(piece => piece.length)
  reordered
}

pub spec fn Stretch.pieces(self) -> [Piece] { @cuts.map(cut => cut.piece) }

// The same wood gives the same pieces, as much sawdust and the same offcut.
pub spec fn Stretch.is_reordering_of(self, other: Stretch) -> Bool {
  @extent == other.extent
    and is_permutation(@pieces(), other.pieces())
    and @cuts.sum(cut => cut.kerf) == other.cuts.sum(cut => cut.kerf)
    and @offcut == other.offcut
}

// The pieces start at the left, and are one blade apart. None hangs off an end, or loses any of its
// length to its neighbor's cut. An offcut is never longer on paper than it will be on the bench.
pub spec fn Stretch.is_cut_with(self, blade: Int) -> Bool {
  are_one_blade_apart(@cuts, blade)
    and (@cuts.is_empty() or @cuts[0].start == @extent.start)
    and every cut in @cuts {
      cut.is_within(@extent) and cut.kerf <= blade and (@offcut == 0 or cut.kerf == blade)
    }
}

spec fn Cut.is_within(self, extent: Extent) -> Bool {
  extent.start <= @start and @start + @piece.length + @kerf <= extent.end
}

spec fn are_one_blade_apart(cuts: [Cut], blade: Int) -> Bool {
  every i in 1..cuts.size {
    cuts[i - 1].kerf == blade
      and cuts[i].start == cuts[i - 1].start + cuts[i - 1].piece.length + blade
  }
}

// Returns none if the offcut is scrap.
pub fn Stretch.leftover(self, shop: Shop) -> Length? {
  if @offcut >= shop.keep { @offcut } else { none }
}

// Whether the pieces fit, and what they leave, goes by their total and not their order.
proof fn Stretch.ends_by_total(self, blade: Blade) {
  spec total = @pieces().sum(piece => piece.length + blade)

  require @is_cut_with(blade)

  claim total - blade <= @extent.length() and @offcut == max(@extent.length() - total, 0)

  if @cuts.last() is some(last) {
    others = @cuts[..@cuts.size - 1]
    prove every cut in others { cut.kerf == blade }
  }
}
