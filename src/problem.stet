// One wood's part of a job, reduced to bin packing.
//
// A *run* is a single piece or a whole grain-matched group. The packers only see runs, so they
// can't split a group or change its order.
//
// A board with n pieces needs n - 1 cuts between them. So one blade is added to the length of every
// piece and of every board, and then pieces fit exactly if their sizes add up to at most its size.
import ./job { Blade, Length, Piece, Shop, Wood, max_blade, max_length }

// A length with one blade added.
pub type Span = u16 where 1 <= it <= max_length + max_blade

// The run's pieces are `first..end` in the wood's list.
pub data Run { first: Size, end: Size, size: Span }

pub type Problem {
  pub readonly shop: Shop,
  pub readonly runs: List<Run>,  // longest first
  pub readonly rack: List<Span>,
  pub readonly stock: List<Span>,     // shortest first
  pub readonly aim_sizes: List<u16>,  // of the runs, and then 0 for no run
  pub readonly total_size: Int,       // of the runs
  pub readonly total_length: Int,     // of the pieces, without blades
}

// What a packer makes of a Problem. `boards` has the whole rack and then the new boards, and some
// of either may be unused. `homes` has each run's place in `boards`.
pub data Packing { boards: List<Span>, homes: List<u16>, waste: Int }

// No board is long enough for the run that begins with this piece.
pub data TooLong { piece: Piece, needed: Int }

pub fn Problem.new(shop: Shop, wood: Wood, leftovers: [Length]) -> Problem {
  longest = max(wood.stock.max() else 0, leftovers.max() else 0)
  var runs = List<Run>(), first: Size = 0
  for end in 1..=wood.pieces.size {
    if wood.pieces.get(end) is some(next) and next.continues_grain() { continue }
    needed = wood.pieces[first..end].sum(piece => piece.length + shop.blade) - shop.blade
    if needed > longest { fail TooLong { piece: wood.pieces[first], needed } }
    runs.push(Run { first, end, size: span(needed, shop.blade) })
    first = end
  }

  runs.sort_by(run => -Int(run.size))
  Problem {
    shop,
    runs,
    rack: leftovers.map(length => span(length, shop.blade)),
    stock: wood.stock.sorted().map(length => span(length, shop.blade)),
    aim_sizes: runs.map(run => u16(run.size)) + [u16(0)],
    total_size: runs.sum(run => Int(run.size)),
    total_length: wood.pieces.sum(piece => piece.length),
  }
}

// How much longer the runs are than the rack, in total.
pub fn Problem.shortfall(self) -> Int { @total_size - @rack.sum(each => Int(each)) }

fn span(length: Length, blade: Blade) -> Span { u16(length + blade) }
