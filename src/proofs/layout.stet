// How the boards that are laid out so far stand to the packing that they come from.
part of layout

spec fn Shares.is_valid(self) -> Bool {
  job.are_numbered(@listed)
    and is_sound(@problem, @packing)
    and @runs.size == @packing.boards.size
    and every place, runs in @runs {
      runs.sum(run => Int(run.size)) == load(@problem.runs, @packing.homes, place)
        and every run in runs {
          is_run(@listed, run.first, run.end)
            and run.size == size_of(@listed[run.first..run.end], @problem.shop.blade)
        }
    }
}

// How many times the piece at `index` is on the packing's first `count` boards.
spec fn Shares.times_before(self, count: Int, index: Int) -> Int {
  if 0 <= count <= @runs.size { @runs[..count].sum(runs => times_in(runs, index)) } else { 0 }
}

// The waste on those of the packing's first `count` boards that have a piece.
spec fn Shares.waste_before(self, count: Int) -> Int {
  if not (0 <= count <= @runs.size) { return 0 }
  total_taken(@problem, @packing, count)
    - @runs[..count].sum(runs => length_in(runs, @problem.shop.blade))
}

spec fn Shares.is_in_order(self, part: Stretch) -> Bool {
  are_in_order(@listed, part.cuts.map(cut => cut.piece))
}

spec fn Shares.is_well_cut(self, subject: Board) -> Bool {
  subject.is_cut_with(@problem.shop.blade)
    and has_a_cut(subject.stretches)
    and every part in subject.stretches { @is_in_order(part) }
}

// Whether these are a leftover's first few stretches.
spec fn Shares.are_laid_out(self, clear: ClearWood, stretches: [Stretch]) -> Bool {
  end = clear.first + stretches.size
  (every part in stretches { part.is_cut_with(@problem.shop.blade) and @is_in_order(part) })
    and has_a_cut(stretches) == has_piece(@problem, @packing.homes, clear.first, end)
    and (every index: Int {
      times_on(stretches, index) == @times_before(end, index) - @times_before(clear.first, index)
    })
    and stretches.sum(part => waste_in(part, @problem.shop))
      == @waste_before(end)
        - @waste_before(clear.first)
        + short_and_whole(@problem, @packing.homes, clear, stretches.size)
}

spec fn are_divided(on_rack: [Leftover], boards: [Board], untouched: [Leftover]) -> Bool {
  every kind: Leftover {
    on_rack.count(each => each == kind)
      == boards.count(each => is_cut_from(each, kind)) + untouched.count(each => each == kind)
  }
}

spec fn Shares.has_cut_rack(
  self,
  on_rack: [Leftover],
  boards: [Board],
  untouched: [Leftover],
) -> Bool {
  (every each in boards {
    @is_well_cut(each) and each.source is :rack and each.trim == 0
  })
    and (every index: Int {
      times_cut(boards, index) == @times_before(@problem.rack.size, index)
    })
    and boards.sum(each => waste_on(each, @problem.shop))
      == @waste_before(@problem.rack.size) + total_stranded(@problem, @packing.homes, on_rack.size)
    and are_divided(on_rack, boards, untouched)
}

// Whether these are the new boards that come before the packing's board `end`.
spec fn Shares.has_cut_stock(self, boards: [Board], end: Int) -> Bool {
  first = @problem.rack.size
  (every each in boards {
    @is_well_cut(each)
      and each.source is :new
      and each.trim == @problem.trim
      and each.flaws.is_empty()
      and any span in @problem.stock { span == each.length - 2 * each.trim + @problem.shop.blade }
  })
    and (every index: Int {
      times_cut(boards, index) == @times_before(end, index) - @times_before(first, index)
    })
    and boards.sum(each => waste_on(each, @problem.shop))
      == @waste_before(end) - @waste_before(first)
    and new_length(boards) == total_bought(@problem, @packing, end)
}

proof fn Shares.takes_one_step(self, place: Int) {
  spec (runs, span) = (@runs[place], @packing.boards[place])
  spec room = span - runs.sum(run => Int(run.size))

  require @is_valid(), 0 <= place < @runs.size

  claim room >= 0 and runs.is_empty() == (load(@problem.runs, @packing.homes, place) == 0)
  claim every index: Int {
    @times_before(place + 1, index) == @times_before(place, index) + times_in(runs, index)
  }

  claim @waste_before(place + 1)
    == @waste_before(place)
      + taken_from(@problem.shop, span, room)
      + soundness.trimmed_from(@problem, place, span, room)
      - length_in(runs, @problem.shop.blade)
}

proof fn Shares.knows_if_cut(self, from: Int, until: Int) {
  require @is_valid(), 0 <= from <= until <= @runs.size
  claim @runs[from..until].all(runs => runs.is_empty())
    != has_piece(@problem, @packing.homes, from, until)
}

proof fn Shares.skips_empty_boards(self, from: Int, until: Int) {
  require @is_valid(),
    0 <= from <= until <= @runs.size,
    not has_piece(@problem, @packing.homes, from, until)
  claim every index: Int { @times_before(until, index) == @times_before(from, index) }
  claim @waste_before(until) == @waste_before(from)

  if from < until {
    @skips_empty_boards(from, until - 1)
    @takes_one_step(until - 1)
  }
}

proof fn is_listed_once(listed: [Piece], first: Int, end: Int, index: Int) {
  require 0 <= first <= end <= listed.size, every at, piece in listed { piece.index == at }
  claim listed[first..end].count(piece => piece.index == index) == Int(first <= index < end)
}
