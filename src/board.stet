// One board of a plan, which is cut as one or more clear stretches.
import ./job { Length, Shop, Trim }
import ./stretch { Cut, Stretch }

pub type Source = new | rack

// `length` is the whole board's, and `trim` comes off each end. The stretches are in order from
// left to right.
pub data Board { source: Source, length: Length, trim: Trim = 0, stretches: List<Stretch> }

pub fn Board.cuts(self) -> List<Cut> { @stretches.flat_map(part => part.cuts) }

// The offcuts that are worth keeping, from left to right.
pub fn Board.leftovers(self, shop: Shop) -> List<Length> {
  // Nothing that's worth keeping is thrown away, and nothing shorter is kept.
  claim every length: Length {
    result.count(each => each == length)
      == @stretches.count(part => part.offcut == length and length >= shop.keep)
  }

  @stretches.filter_map(part => part.leftover(shop))
}

pub spec fn Board.is_cut_with(self, blade: Int) -> Bool {
  @stretches.sum(part => part.extent.length()) + 2 * @trim == @length
    and every part in @stretches { part.is_cut_with(blade) }
}

// Where a board's length goes.
pub data Usage { pieces: Int, sawdust: Int, trim: Int, scrap: Int, leftovers: List<Length> }

pub fn Board.usage(self, shop: Shop) -> Usage {
  claim if @is_cut_with(shop.blade) {
    result.pieces + result.sawdust + result.trim + result.scrap + result.leftovers.sum() == @length
  }

  claim result.pieces == @stretches.sum(part => part.cuts.sum(cut => cut.piece.length))
  claim result.scrap + result.leftovers.sum() == @stretches.sum(part => part.offcut)

  Usage {
    pieces: @stretches.sum(part => part.cuts.sum(cut => cut.piece.length)),
    sawdust: @stretches.sum(part => part.cuts.sum(cut => cut.kerf)),
    trim: 2 * @trim,
    scrap: @stretches.sum(part => if part.leftover(shop) is none { part.offcut } else { 0 }),
    leftovers: @leftovers(shop),
  }
}

pub fn Usage.waste(self) -> Int { @sawdust + @trim + @scrap }
