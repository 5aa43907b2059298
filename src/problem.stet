// One wood's part of a job, reduced to bin packing.
//
// A *run* is a single piece or a whole grain-matched group. The packers only see runs, so they
// can't split a group or change its order.
//
// A board with n pieces needs n - 1 cuts between them. So one blade is added to the length of every
// piece and of every board, and then pieces fit exactly if their sizes add up to at most its size.
//
// To the packers, each clear stretch is a board of its own. So a leftover with flaws may be several
// boards, and a new board's size leaves out its end trim.
import ./job {
  Blade, Extent, Length, Piece, Position, Shop, Trim, Wood, are_matched, max_blade, max_count,
  max_length,
}
import ./leftover { Leftover, are_clear_wood, counted }

pub const max_room = max_length + max_blade

// A length with one blade added.
pub type Span = u16 where 1 <= it <= max_room

// The run's pieces are `first..end` in the wood's list.
pub data Run { first: Size, end: Size, size: Span }

// One leftover's stretches, which have the places from `first` on in the problem's rack.
pub data ClearWood { first: Size, stretches: List<Extent> }

pub fn ClearWood.end(self) -> Int { @first + @stretches.size }

pub type Problem {
  pub readonly shop: Shop,
  pub readonly trim: Trim,
  pub readonly runs: List<Run>,  // longest first
  pub readonly leftovers: List<ClearWood>,
  pub readonly rack: List<Span>,
  pub readonly stock: List<Span>,     // shortest first
  pub readonly aim_sizes: List<u16>,  // of the runs, and then 0 for no run
  pub readonly total_size: Int,       // of the runs
  pub readonly total_length: Int,     // of the pieces, without blades
}
  claim @runs.size <= max_count and @rack.size <= max_count and @stock.size <= max_length
  claim every later, run in @runs {
    every earlier in 0..later { @runs[earlier].size >= run.size }
  }
  claim every later, each in @stock {
    every earlier in 0..later { @stock[earlier] <= each }
  }
  claim divide_rack(@leftovers, @rack, @shop.blade)
  claim every each in @rack { 1 <= each - @shop.blade <= max_length }
  claim every each in @stock { 1 <= each - @shop.blade <= max_length - 2 * @trim }
  claim @aim_sizes.size == @runs.size + 1
    and @aim_sizes[@runs.size] == 0
    and every step, run in @runs { @aim_sizes[step] == run.size }
  claim @total_size == @runs.sum(run => Int(run.size))
  claim @total_length == length_in(@runs, @shop.blade)
  claim 0 <= @total_length <= max_count * max_length

// What a packer makes of a Problem. `boards` has the whole rack and then the new boards, and some
// of either may be unused. `homes` has each run's place in `boards`.
pub data Packing { boards: List<Span>, homes: List<u16>, waste: Int }

// No clear stretch is long enough for the run that begins with this piece.
pub data TooLong { piece: Piece, needed: Int, fits_whole_board: Bool }

// What has to be true of a wood and its leftovers for them to be planned. Reading the job and the
// rack makes sure of it.
pub spec fn is_valid_input(wood: Wood, leftovers: [Leftover]) -> Bool {
  wood.is_valid() and counted(leftovers) <= max_count
}

pub fn Problem.new(shop: Shop, wood: Wood, leftovers: [Leftover]) -> Problem {
  proved require is_valid_input(wood, leftovers)
  claim never panics
  claim if succeeds { result.shop == shop and result.is_made_from(wood, leftovers) }

  // It only refuses a piece or a grain group that's longer than every clear stretch.
  claim if fails TooLong { piece, needed, fits_whole_board } {
    (every length in wood.stock { length - 2 * wood.trim < needed })
      and (every each in leftovers { lacks_room(each, shop.blade, needed) })
      and fits_whole_board
        == (wood.stock.any(length => length >= needed)
          or leftovers.any(each => each.length >= needed))
      and begins_run(wood.pieces, shop.blade, piece, needed)
  }

  stock = trimmed_stock(wood)
  (clear_wood, rack) = divide(leftovers, shop.blade)
  longest = max(stock.max() else 0, rack.max() else 0)
  longest_whole = max(wood.stock.max() else 0, leftovers.map(each => each.length).max() else 0)
  prove every clear in clear_wood {
    every part in clear.stretches { part.length() <= longest }
  }

  prove every needed: Int {
    if needed > longest {
      every each in leftovers { lacks_room(each, shop.blade, needed) }
    }
  }

  runs = find_runs(wood.pieces, shop.blade, longest, longest_whole)
  Problem {
    shop,
    trim: wood.trim,
    runs,
    leftovers: clear_wood,
    rack: rack.map(length => span(length, shop.blade)),
    stock: stock.sorted().map(length => span(length, shop.blade)),
    aim_sizes: runs.map(run => u16(run.size)) + [u16(0)],
    total_size: runs.sum(run => Int(run.size)),
    total_length: wood.pieces.sum(piece => piece.length),
  }
}

// Returns the runs, longest first. `longest` is the longest clear stretch, and `longest_whole` the
// longest board.
fn find_runs(
  pieces: [Piece],
  blade: Blade,
  longest: Position,
  longest_whole: Position,
) -> List<Run> {
  proved require pieces.size <= max_count, job.are_numbered(pieces)
  claim never panics
  claim if succeeds {
    result.size == pieces.count(piece => not piece.continues_grain())
      and are_runs_of(result, pieces, blade, pieces.size)
      and length_in(result, blade) == pieces.sum(piece => piece.length)
      and every later, run in result {
        every earlier in 0..later { result[earlier].size >= run.size }
      }
  }

  claim if fails TooLong { piece, needed, fits_whole_board } {
    needed > longest
      and fits_whole_board == (needed <= longest_whole)
      and begins_run(pieces, blade, piece, needed)
  }

  var runs = List<Run>(), first: Size = 0
  for end in 1..pieces.size + 1 {
    invariant runs.size <= first < end
    invariant runs.size == pieces[..first].count(piece => not piece.continues_grain())
    invariant length_in(runs, blade) == pieces[..first].sum(piece => piece.length)
    invariant are_runs_of(runs, pieces, blade, first)
    invariant is_boundary(pieces, first)
      and every at in first + 1..end { not is_boundary(pieces, at) }

    if pieces.get(end) is some(next) and next.continues_grain() { continue }
    needed = pieces[first..end].sum(piece => piece.length + blade) - blade
    if needed > longest {
      fail TooLong { piece: pieces[first], needed, fits_whole_board: needed <= longest_whole }
    }

    prove needed + blade == pieces[first..end].sum(piece => piece.length) + (end - first) * blade
    prove pieces[first..end].count(piece => not piece.continues_grain()) == 1
    runs.push(Run { first, end, size: span(needed, blade) })
    first = end
  }

  runs.sort_by(run => -Int(run.size))
  runs
}

// Whether `piece` is the first of a run that needs a board of this length.
pub spec fn begins_run(pieces: [Piece], blade: Int, piece: Piece, needed: Int) -> Bool {
  any end in 0..=pieces.size {
    is_run(pieces, piece.index, end) and needed == size_of(pieces[piece.index..end], blade) - blade
  }
}

// What the trim leaves of each stock length, if it leaves anything.
fn trimmed_stock(wood: Wood) -> List<Length> {
  claim never panics
  claim result.size <= wood.stock.size
  claim every each in result {
    any length in wood.stock { each == length - 2 * wood.trim }
  }

  claim every length in wood.stock {
    length <= 2 * wood.trim or any each in result { each == length - 2 * wood.trim }
  }

  wood.stock.filter_map(length => Length.of(length - 2 * wood.trim))
}

// Returns each leftover's stretches, and the lengths of them all.
fn divide(leftovers: [Leftover], blade: Blade) -> (List<ClearWood>, List<Length>) {
  claim never panics
  claim are_clear_wood_of(result.0, leftovers, blade) and result.1.size <= counted(leftovers)
  claim divide_rack(result.0, result.1, 0)

  var clear_wood = List<ClearWood>(), lengths = List<Length>()
  for at, each in leftovers {
    invariant lengths.size <= counted(leftovers[..at]) and divide_rack(clear_wood, lengths, 0)

    clear = ClearWood { first: lengths.size, stretches: each.clear_stretches(blade) }
    lengths.extend(clear.stretches.map(part => part.length()))
    clear_wood.push(clear)
  }

  (clear_wood, lengths)
}

// Whether the rack is just the leftovers' stretches, in order.
spec fn divide_rack(leftovers: [ClearWood], rack: [Int], blade: Int) -> Bool {
  places_before(leftovers, leftovers.size) == rack.size and every at, clear in leftovers {
    clear.first == places_before(leftovers, at)
      and clear.end() <= rack.size
      and every number, part in clear.stretches {
        rack[clear.first + number] == part.length() + blade
      }
  }
}

pub spec fn are_clear_wood_of(found: [ClearWood], leftovers: [Leftover], blade: Int) -> Bool {
  found.size == leftovers.size and every at, each in leftovers {
    are_clear_wood(found[at].stretches, 0, each.length, each.flaws, blade)
  }
}

// Whether each of a leftover's clear stretches is shorter than `needed`.
spec fn lacks_room(subject: Leftover, blade: Int, needed: Int) -> Bool {
  any stretches: List<Extent> {
    are_clear_wood(stretches, 0, subject.length, subject.flaws, blade)
      and every part in stretches { part.length() < needed }
  }
}

pub spec fn places_before(leftovers: [ClearWood], at: Int) -> Int {
  if 0 < at <= leftovers.size { leftovers[at - 1].end() } else { 0 }
}

pub spec fn Problem.is_made_from(self, wood: Wood, leftovers: [Leftover]) -> Bool {
  are_runs_of(@runs, wood.pieces, @shop.blade, wood.pieces.size)
    and @runs.size == wood.pieces.count(piece => not piece.continues_grain())
    and @total_length == wood.pieces.sum(piece => piece.length)
    and @trim == wood.trim
    and are_clear_wood_of(@leftovers, leftovers, @shop.blade)
    and (every each in @stock {
      any length in wood.stock { each == length - 2 * @trim + @shop.blade }
    })
    and every length in wood.stock {
      length <= 2 * @trim or any each in @stock { each == length - 2 * @trim + @shop.blade }
    }
}

// Each of the first `count` pieces is in exactly one run, and the others are in none.
pub spec fn are_runs_of(runs: [Run], pieces: [Piece], blade: Int, count: Int) -> Bool {
  (every run in runs {
    is_run(pieces, run.first, run.end) and run.size == size_of(pieces[run.first..run.end], blade)
  }) and every index in 0..pieces.size { times_in(runs, index) == Int(index < count) }
}

// Whether `first..end` is one whole grain group, or a piece that's in none.
pub spec fn is_run(pieces: [Piece], first: Int, end: Int) -> Bool {
  0 <= first < end <= pieces.size
    and is_boundary(pieces, first)
    and is_boundary(pieces, end)
    and every at in first + 1..end { not is_boundary(pieces, at) }
}

pub spec fn is_boundary(pieces: [Piece], at: Int) -> Bool {
  not (0 < at < pieces.size and are_matched(pieces[at - 1], pieces[at]))
}

pub spec fn size_of(pieces: [Piece], blade: Int) -> Int {
  pieces.sum(piece => piece.length + blade)
}

// How much longer the runs are than the rack, in total.
pub fn Problem.shortfall(self) -> Int { @total_size - @rack.sum(each => Int(each)) }

fn span(length: Length, blade: Blade) -> Span { u16(length + blade) }

// How many of the runs have the piece at `index`.
pub spec fn times_in(runs: [Run], index: Int) -> Int {
  runs.count(run => run.first <= index < run.end)
}

// The length of the runs' pieces, without blades.
pub spec fn length_in(runs: [Run], blade: Int) -> Int {
  runs.sum(run => run.size - (run.end - run.first) * blade)
}
