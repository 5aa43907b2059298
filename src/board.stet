// One board of a plan, which is cut as one or more clear stretches.
import ./cut_order
import ./job { Blade, Extent, Length, Shop, Trim }
import ./leftover { are_clear_wood, flawed_length }
import ./stretch { Cut, Stretch }

pub type Source = new | rack

// `length` is the whole board's, and `trim` comes off each end. The flaws are as the rack
// listed them. The stretches are in order from left to right, even those that get no piece.
pub data Board {
  source: Source,
  length: Length,
  trim: Trim = 0,
  flaws: List<Extent> = [],
  stretches: List<Stretch>,
}

pub fn Board.cuts(self) -> List<Cut> { @stretches.flat_map(part => part.cuts) }

// The offcuts that are worth keeping, from left to right.
pub fn Board.leftovers(self, shop: Shop) -> List<Length> {
  // Nothing that's worth keeping is thrown away, and nothing shorter is kept.
  claim every length: Length {
    result.count(each => each == length)
      == @stretches.count(part => part.offcut == length and length >= shop.keep)
  }

  @stretches.filter_map(part => part.leftover(shop))
}

// Each stretch is put in order by itself.
pub fn Board.shortest_first(self, blade: Blade) -> Board {
  proved require @is_cut_with(blade)
  claim never panics
  claim result.is_cut_with(blade) and result.is_reordering_of(self)
  claim if @follows_grain() { result.follows_grain() }

  Board { ..self, stretches: @stretches.map(part => part.shortest_first(blade)) }
}

// It's the same board, and no piece has moved to another stretch.
pub spec fn Board.is_reordering_of(self, other: Board) -> Bool {
  Board { ..self, stretches: other.stretches } == other
    and @stretches.size == other.stretches.size
    and every at, part in @stretches { part.is_reordering_of(other.stretches[at]) }
}

pub spec fn Board.follows_grain(self) -> Bool {
  every part in @stretches { cut_order.follow_on(part.pieces()) }
}

// Its stretches are just its clear wood, and each is cut like a board of its own.
pub spec fn Board.is_cut_with(self, blade: Int) -> Bool {
  are_clear_wood(@stretches.map(part => part.extent), @trim, @length - @trim, @flaws, blade)
    and every part in @stretches { part.is_cut_with(blade) }
}

// Where a board's length goes.
pub data Usage {
  pieces: Int,
  sawdust: Int,
  trim: Int,
  flaws: Int,
  scrap: Int,
  leftovers: List<Length>,
}

pub fn Board.usage(self, shop: Shop) -> Usage {
  claim result.pieces
      + result.sawdust
      + result.trim
      + result.flaws
      + result.scrap
      + result.leftovers.sum()
    == @length
  claim result.pieces == @stretches.sum(part => part.cuts.sum(cut => cut.piece.length))
  claim result.scrap + result.leftovers.sum() == @stretches.sum(part => part.offcut)

  // The flaws' share is the wood that's really flawed, and not just whatever makes the sum right.
  claim if @is_cut_with(shop.blade) {
    result.flaws == flawed_length(@flaws, shop.blade, @length - @trim)
  }

  proof stretches_add_up(@stretches, shop)

  Usage {
    pieces: @stretches.sum(part => part.cuts.sum(cut => cut.piece.length)),
    sawdust: @stretches.sum(part => part.cuts.sum(cut => cut.kerf)),
    trim: 2 * @trim,
    flaws: @length - 2 * @trim - @stretches.sum(part => part.extent.length()),
    scrap: @stretches.sum(part => if part.leftover(shop) is none { part.offcut } else { 0 }),
    leftovers: @leftovers(shop),
  }
}

// Flaws aren't waste, or a flawed board would never be chosen.
pub fn Usage.waste(self) -> Int { @sawdust + @trim + @scrap }

proof fn stretches_add_up(stretches: [Stretch], shop: Shop) {
  claim stretches.sum(part => part.cuts.sum(cut => cut.piece.length))
      + stretches.sum(part => part.cuts.sum(cut => cut.kerf))
      + stretches.sum(part => part.offcut)
    == stretches.sum(part => part.extent.length())
  claim stretches.sum(part => if part.leftover(shop) is none { part.offcut } else { 0 })
      + stretches.filter_map(part => part.leftover(shop)).sum()
    == stretches.sum(part => part.offcut)

  if stretches.size > 0 { stretches_add_up(stretches[..stretches.size - 1], shop) }
}
