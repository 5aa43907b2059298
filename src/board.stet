// One board, with its pieces and saw cuts laid out from left to right.
import ./job { Blade, Length, Piece, Shop }

pub type Source = new | rack

// A piece and the saw cut after it. `start` is measured from the board's left end, and `kerf` is
// how much of the board that cut turns to dust.
pub data Cut { piece: Piece, start: Size, kerf: Blade }

pub data Overfull {}

pub type Board {
  pub readonly source: Source,
  pub readonly length: Length,
  pub readonly cuts: List<Cut>,
  pub readonly offcut: Size,
}
  claim @cuts.sum(cut => cut.piece.length) + @cuts.sum(cut => cut.kerf) + @offcut == @length

pub fn lay_out(source: Source, length: Length, pieces: [Piece], blade: Blade) -> Board {
  // It refuses only pieces that don't fit, counting one blade between each two.
  claim fails == (pieces.sum(piece => piece.length + blade) - blade > length)
  claim if succeeds { result.source == source and result.length == length }

  // The board has just these pieces, in this order.
  claim if succeeds {
    result.cuts.size == pieces.size and every i, cut in result.cuts { cut.piece == pieces[i] }
  }

  // No piece hangs off the end, or loses any of its length to its neighbor's cut.
  claim if succeeds {
    every cut in result.cuts { cut.start + cut.piece.length + cut.kerf <= length }
  }

  claim if succeeds and result.cuts.first() is some(first) { first.start == 0 }
  claim if succeeds { are_one_blade_apart(result.cuts, blade) }

  // An offcut is never longer on paper than it will be on the bench.
  claim if succeeds and result.offcut > 0 {
    every cut in result.cuts { cut.kerf == blade }
  }

  claim if succeeds {
    result.offcut == max(length - pieces.sum(piece => piece.length + blade), 0)
  }

  var cuts = List<Cut>(), start: Size = 0
  for at, piece in pieces {
    invariant start == min(length, pieces[..at].sum(each => each.length + blade))

    spare = length - start - piece.length
    if spare < 0 { fail Overfull {} }

    // At the end of the board, part or all of the blade cuts only air.
    kerf = min(blade, spare)
    cuts.push(Cut { piece, start, kerf })
    start += piece.length + kerf
  }

  Board { source, length, cuts, offcut: length - start }
}

// What `lay_out` promises of the saw cuts.
pub spec fn Board.is_cut_with(self, blade: Int) -> Bool {
  are_one_blade_apart(@cuts, blade)
    and (@cuts.is_empty() or @cuts[0].start == 0)
    and every cut in @cuts {
      cut.start + cut.piece.length + cut.kerf <= @length and (@offcut == 0 or cut.kerf == blade)
    }
}

spec fn are_one_blade_apart(cuts: [Cut], blade: Int) -> Bool {
  every i in 1..cuts.size {
    cuts[i - 1].kerf == blade
      and cuts[i].start == cuts[i - 1].start + cuts[i - 1].piece.length + blade
  }
}

// Where a board's length goes.
pub data Usage { pieces: Int, sawdust: Int, scrap: Int, leftover: Int }

pub fn Board.usage(self, shop: Shop) -> Usage {
  claim result.pieces + result.sawdust + result.scrap + result.leftover == @length
  claim result.pieces == @cuts.sum(cut => cut.piece.length)
  claim result.scrap + result.leftover == @offcut

  // Nothing that's worth keeping is thrown away, and nothing shorter is kept.
  claim 0 <= result.scrap < shop.keep
  claim result.leftover == 0 or (result.leftover == @offcut and @offcut >= shop.keep)

  leftover = if @offcut >= shop.keep { @offcut } else { 0 }
  Usage {
    pieces: @cuts.sum(cut => cut.piece.length),
    sawdust: @cuts.sum(cut => cut.kerf),
    scrap: @offcut - leftover,
    leftover,
  }
}

pub fn Usage.waste(self) -> Int { @sawdust + @scrap }
