// What it means for a packing to be right. Only claims use these, so they share no code with the
// packers that they judge.
import ./job { Shop }
import ./problem { ClearWood, Packing, Problem, Run, Span }

// Every run is on a board that's on the rack or can be bought, no board is overfilled, and the
// waste is counted right.
pub spec fn is_sound(problem: Problem, packing: Packing) -> Bool {
  are_available(problem, packing.boards)
    and packing.homes.size == problem.runs.size
    and (every home in packing.homes { home < packing.boards.size })
    and (every place, span in packing.boards { load(problem.runs, packing.homes, place) <= span })
    and packing.waste
      == total_taken(problem, packing, packing.boards.size)
        + total_stranded(problem, packing.homes, problem.leftovers.size)
        - problem.total_length
}

// The boards are the whole rack, and then only stock.
pub spec fn are_available(problem: Problem, boards: [Span]) -> Bool {
  boards.size >= problem.rack.size and every place, span in boards {
    if place < problem.rack.size { span == problem.rack[place] } else { problem.stock.has(span) }
  }
}

// Every run has a home on the rack, and no board is overfilled.
pub spec fn fits_rack(problem: Problem, homes: [Int]) -> Bool {
  homes.size == problem.runs.size
    and (every home in homes { 0 <= home < problem.rack.size })
    and every place, span in problem.rack { load(problem.runs, homes, place) <= span }
}

// The total size of the runs whose home is `place`. There may be homes for just the first few runs.
pub spec fn load(runs: [Run], homes: [Int], place: Int) -> Int {
  claim result >= 0
  claim if every home in homes { home != place } { result == 0 }

  last = homes.last() else return 0
  step = homes.size - 1
  load(runs, homes[..step], place) + if last == place { size_at(runs, step) } else { 0 }
}

pub spec fn size_at(runs: [Run], step: Int) -> Int {
  if 0 <= step < runs.size { runs[step].size } else { 0 }
}

// How much of a board's clear wood ends up as pieces, sawdust or scrap.
pub spec fn taken_from(shop: Shop, span: Int, room: Int) -> Int {
  length = span - shop.blade
  offcut = room - shop.blade
  if room == span { 0 } else if offcut >= shop.keep { length - offcut } else { length }
}

// The end trim of the board at `place`, which only comes off a new one that's cut.
pub spec fn trimmed_from(problem: Problem, place: Int, span: Int, room: Int) -> Int {
  if place >= problem.rack.size and room != span { 2 * problem.trim } else { 0 }
}

// Both of those, for the first `count` boards.
pub spec fn total_taken(problem: Problem, packing: Packing, count: Int) -> Int {
  range_list(0, count).sum(place => {
    (span, room) = (span_at(packing, place), final_room(problem, packing, place))
    taken_from(problem.shop, span, room) + trimmed_from(problem, place, span, room)
  })
}

// Once a leftover gets a piece, its flaws are all cut out. That *strands* each of its stretches
// that has no piece and is too short to keep. This is their length, on the first `count` leftovers.
pub spec fn total_stranded(problem: Problem, homes: [Int], count: Int) -> Int {
  claim result >= 0

  clear = problem.leftovers.get(count - 1) else return 0
  total_stranded(problem, homes, count - 1) + stranded_on(problem, homes, clear)
}

pub spec fn stranded_on(problem: Problem, homes: [Int], clear: ClearWood) -> Int {
  is_cut = has_piece(problem, homes, clear.first, clear.end())
  if is_cut { short_and_whole(problem, homes, clear, clear.stretches.size) } else { 0 }
}

pub spec fn has_piece(problem: Problem, homes: [Int], from: Int, until: Int) -> Bool {
  any place in from..until { load(problem.runs, homes, place) > 0 }
}

// The length of those among the first `count` stretches that have no piece and are too short to
// keep.
pub spec fn short_and_whole(problem: Problem, homes: [Int], clear: ClearWood, count: Int) -> Int {
  claim 0 <= result <= max(count, 0) * job.max_length

  part = clear.stretches.get(count - 1) else return 0
  is_whole = load(problem.runs, homes, clear.first + count - 1) == 0
  short_and_whole(problem, homes, clear, count - 1)
    + if is_whole and part.length() < problem.shop.keep { part.length() } else { 0 }
}

pub spec fn span_at(packing: Packing, place: Int) -> Int {
  if 0 <= place < packing.boards.size { packing.boards[place] } else { 0 }
}

pub spec fn final_room(problem: Problem, packing: Packing, place: Int) -> Int {
  span_at(packing, place) - load(problem.runs, packing.homes, place)
}

// The whole length of the new boards that are cut, among the first `count`.
pub spec fn total_bought(problem: Problem, packing: Packing, count: Int) -> Int {
  range_list(problem.rack.size, count).sum(place => {
    if load(problem.runs, packing.homes, place) > 0 {
      span_at(packing, place) - problem.shop.blade + 2 * problem.trim
    } else {
      0
    }
  })
}

// Whether there's stock that's long enough for every run.
pub spec fn has_stock_for_all(problem: Problem) -> Bool {
  every run in problem.runs {
    any span in problem.stock { span >= run.size }
  }
}
