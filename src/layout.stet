// Turns one wood's packing into boards, with each piece and saw cut in its place.
part proofs/layout

import ./board { Board }
import ./job { Extent, Piece, Shop, Wood }
import ./leftover { Leftover }
import ./problem {
  ClearWood, Packing, Problem, Run, are_clear_wood_of, is_boundary, is_run, length_in,
  places_before, size_of, times_in,
}
import ./rules {
  avoids_bad_wood, cuts_each_piece_once, has_a_cut, is_board_of, is_cut_from, keeps_grain,
  new_length, times_cut, times_kept, times_on, updates_rack, waste_in, waste_on,
}
import ./soundness {
  has_piece, is_sound, load, short_and_whole, taken_from, total_bought, total_stranded, total_taken,
}
import ./stretch { Stretch }

// Returns the boards that get a piece, and all of this wood that will then be on the rack.
pub fn cut_boards(
  wood: Wood,
  on_rack: [Leftover],
  problem: Problem,
  packing: Packing,
) -> (List<Board>, List<Leftover>) {
  proved require wood.is_valid(), problem.is_made_from(wood, on_rack), is_sound(problem, packing)
  claim never panics
  claim cuts_each_piece_once(wood.pieces, result.0) and keeps_grain(wood.pieces, result.0)
  claim every each in result.0 { avoids_bad_wood(each) and has_a_cut(each.stretches) }
  claim every each in result.0 {
    is_board_of(each, wood) and each.is_cut_with(problem.shop.blade)
  }

  claim updates_rack(result.0, problem.shop, on_rack, result.1)
  claim result.0.sum(each => waste_on(each, problem.shop)) == packing.waste
  claim new_length(result.0) == total_bought(problem, packing, packing.boards.size)

  shares = Shares { listed: wood.pieces, problem, packing, runs: group_runs(problem, packing) }
  (from_rack, untouched) = shares.cut_rack(on_rack)
  boards = from_rack + shares.cut_stock()
  prove every each in boards { shares.is_well_cut(each) }
  prove every each in boards { avoids_bad_wood(each) } by {
    rules.cuts_avoid_bad_wood(each, problem.shop.blade)
  }

  prove every index: Int { times_cut(boards, index) == times_in(problem.runs, index) }
  leftovers = untouched + offcuts_to_keep(boards, problem.shop)
  (boards, leftovers)
}

// A packing, with the runs on each of its boards.
type Shares { listed: [Piece], problem: read Problem, packing: read Packing, runs: List<List<Run>> }

// Returns the leftovers that get a piece, as boards, and then those that don't.
fn Shares.cut_rack(self, on_rack: [Leftover]) -> (List<Board>, List<Leftover>) {
  proved require @is_valid(), are_clear_wood_of(@problem.leftovers, on_rack, @problem.shop.blade)
  claim never panics
  claim @has_cut_rack(on_rack, result.0, result.1)

  var boards = List<Board>(), untouched = List<Leftover>()
  for at, each in on_rack {
    invariant every done in boards {
      @is_well_cut(done) and done.source is :rack and done.trim == 0
    }

    invariant every index: Int {
      times_cut(boards, index) == @times_before(places_before(@problem.leftovers, at), index)
    }

    invariant boards.sum(done => waste_on(done, @problem.shop))
      == @waste_before(places_before(@problem.leftovers, at))
        + total_stranded(@problem, @packing.homes, at)
    invariant are_divided(on_rack[..at], boards, untouched)

    clear = @problem.leftovers[at]
    prove clear.first == places_before(@problem.leftovers, at)
      and clear.end() == places_before(@problem.leftovers, at + 1) <= @problem.rack.size
    proof @knows_if_cut(clear.first, clear.end())
    if @runs[clear.first..clear.end()].all(runs => runs.is_empty()) {
      proof @skips_empty_boards(clear.first, clear.end())
      untouched.push(each)
    } else {
      stretches = @lay_out_stretches(clear)
      boards.push(Board { source: :rack, length: each.length, flaws: each.flaws, stretches })
    }
  }

  (boards, untouched)
}

fn Shares.lay_out_stretches(self, clear: ClearWood) -> List<Stretch> {
  proved require @is_valid(), clear.end() <= @problem.rack.size
  proved require every at, part in clear.stretches {
    @problem.rack[clear.first + at] == part.length() + @problem.shop.blade
  }

  claim never panics
  claim result.map(part => part.extent) == clear.stretches and @are_laid_out(clear, result)

  var stretches = List<Stretch>()
  for at, extent in clear.stretches {
    invariant stretches.size == at
      and every done, part in stretches { part.extent == clear.stretches[done] }
    invariant @are_laid_out(clear, stretches)

    proof @takes_one_step(clear.first + at)
    stretches.push(lay_out_runs(extent, @listed, @runs[clear.first + at], @problem.shop))
  }

  stretches
}

// Returns the new boards that get a piece.
fn Shares.cut_stock(self) -> List<Board> {
  proved require @is_valid()
  claim never panics
  claim @has_cut_stock(result, @runs.size)

  var boards = List<Board>()
  for place in @problem.rack.size..@runs.size {
    invariant @has_cut_stock(boards, place)

    proof @takes_one_step(place)
    if @runs[place].is_empty() { continue }
    trim = @problem.trim
    length = Int(@packing.boards[place]) - @problem.shop.blade + 2 * trim
    extent = Extent { start: trim, end: length - trim }
    clear = lay_out_runs(extent, @listed, @runs[place], @problem.shop)
    proof leftover.flawless_wood_is_clear(extent, @problem.shop.blade)
    prove [clear].map(part => part.extent) == [extent]
    boards.push(Board { source: :new, length, trim, stretches: [clear] })
  }

  boards
}

fn offcuts_to_keep(boards: [Board], shop: Shop) -> List<Leftover> {
  claim never panics
  claim every kind: Leftover {
    result.count(each => each == kind) == boards.sum(each => times_kept(each, shop, kind))
  }

  var kept = List<Leftover>()
  for at, subject in boards {
    invariant every kind: Leftover {
      kept.count(each => each == kind) == boards[..at].sum(each => times_kept(each, shop, kind))
    }

    offcuts = subject.leftovers(shop).map(length => Leftover { length })
    prove every kind: Leftover {
      offcuts.count(each => each == kind) == times_kept(subject, shop, kind)
    }

    kept.extend(offcuts)
  }

  kept
}

// Returns the runs on each of the packer's boards.
fn group_runs(problem: Problem, packing: Packing) -> List<List<Run>> {
  proved require is_sound(problem, packing)
  claim never panics
  claim result.size == packing.boards.size
  claim every place, runs in result {
    runs.sum(run => Int(run.size)) == load(problem.runs, packing.homes, place)
      and every run in runs { problem.runs.has(run) }
  }

  claim every index: Int {
    result.sum(runs => times_in(runs, index)) == times_in(problem.runs, index)
  }

  claim result.sum(runs => length_in(runs, problem.shop.blade))
    == length_in(problem.runs, problem.shop.blade)

  var runs_by_board = packing.boards.map(_ => List<Run>())
  for step, run in problem.runs {
    invariant runs_by_board.size == packing.boards.size
    invariant every place, runs in runs_by_board {
      runs.sum(each => Int(each.size)) == load(problem.runs, packing.homes[..step], place)
        and every each in runs { problem.runs.has(each) }
    }

    invariant every index: Int {
      runs_by_board.sum(runs => times_in(runs, index)) == times_in(problem.runs[..step], index)
    }

    invariant runs_by_board.sum(runs => length_in(runs, problem.shop.blade))
      == length_in(problem.runs[..step], problem.shop.blade)

    runs_by_board[packing.homes[step]].push(run)
  }

  runs_by_board
}

fn lay_out_runs(extent: Extent, listed: [Piece], runs: [Run], shop: Shop) -> Stretch {
  spec room = extent.length() + shop.blade - runs.sum(run => Int(run.size))
  proved require job.are_numbered(listed), room >= 0
  proved require every run in runs {
    is_run(listed, run.first, run.end)
      and run.size == size_of(listed[run.first..run.end], shop.blade)
  }

  claim never panics
  claim result.extent == extent and result.is_cut_with(shop.blade)
  claim result.cuts.is_empty() == runs.is_empty()
  claim are_in_order(listed, result.cuts.map(cut => cut.piece))
  claim every index: Int {
    result.cuts.count(cut => cut.piece.index == index) == times_in(runs, index)
  }

  claim waste_in(result, shop)
    == if runs.is_empty() {
      if extent.length() < shop.keep { extent.length() } else { 0 }
    } else {
      taken_from(shop, extent.length() + shop.blade, room) - length_in(runs, shop.blade)
    }

  pieces = pieces_in(runs, listed, shop.blade)
  laid_out = stretch.lay_out(extent, pieces, shop.blade) catch _ {
    panic("a sound packing overfills no board")
  }

  laid_out
}

fn pieces_in(runs: [Run], listed: [Piece], blade: job.Blade) -> List<Piece> {
  proved require job.are_numbered(listed)
  proved require every run in runs {
    is_run(listed, run.first, run.end) and run.size == size_of(listed[run.first..run.end], blade)
  }

  claim never panics
  claim are_in_order(listed, result)
  claim every index: Int {
    result.count(piece => piece.index == index) == times_in(runs, index)
  }

  claim size_of(result, blade) == runs.sum(run => Int(run.size))
  claim result.sum(piece => piece.length) == length_in(runs, blade)

  var pieces = List<Piece>()
  for at, run in runs {
    invariant size_of(pieces, blade) == runs[..at].sum(each => Int(each.size))
    invariant pieces.sum(piece => piece.length) == length_in(runs[..at], blade)

    prove every index: Int {
      listed[run.first..run.end].count(piece => piece.index == index)
        == Int(run.first <= index < run.end)
    } by {
      is_listed_once(listed, run.first, run.end, index)
    }

    pieces.extend(listed[run.first..run.end])
  }

  pieces
}

// Each of `pieces` is a listed one, and follows any that it's matched with.
pub spec fn are_in_order(listed: [Piece], pieces: [Piece]) -> Bool {
  every at, piece in pieces {
    listed.get(piece.index) == piece
      and (is_boundary(listed, piece.index) or (at > 0 and pieces[at - 1].index == piece.index - 1))
  }
}
