// Why keeping one way for each set of runs loses no packing.
part of fit

// Whether just the set's runs have homes, none is beyond the board `last`, and no board is
// overfilled.
spec fn places(problem: Problem, set: Int, homes: [Int], last: Int) -> Bool {
  homes.size == problem.runs.size
    and (every step, home in homes {
      if is_in(set, step) {
        0 <= home <= last and home < problem.rack.size
      } else {
        home == nowhere
      }
    })
    and every place, span in problem.rack { load(problem.runs, homes, place) <= span }
}

spec fn is_way_for(problem: Problem, set: Int, found: Way?) -> Bool {
  way = found else return true
  way.reach.place <= problem.rack.size
    and places(problem, set, way.homes, way.reach.place)
    and load(problem.runs, way.homes, way.reach.place) <= way.reach.used
}

spec fn Reach.is_within(self, place: Int, used: Int) -> Bool {
  @place < place or (@place == place and @used <= used)
}

spec fn ends_by(found: Way?, place: Int, used: Int) -> Bool {
  found is some(way) and way.reach.is_within(place, used)
}

// Whether `after` reaches no further than `before` would with one more run, wherever that's put.
spec fn allows_for(rack: [Span], before: Way?, size: Int, after: Way?) -> Bool {
  every place, span in rack {
    every used in 0..=span - size {
      if ends_by(before, place, used) { ends_by(after, place, used + size) }
    }
  }
}

// Whether each of the set's first `count` runs has been tried as its last.
spec fn has_tried(problem: Problem, ways: [Way?], set: Int, count: Int, best: Way?) -> Bool {
  every step, run in problem.runs {
    if step < count and is_in(set, step) {
      ways.get(leaving_out(set, step)) is some(others)
        and allows_for(problem.rack, others, run.size, best)
    }
  }
}

spec fn are_best(problem: Problem, ways: [Way?]) -> Bool {
  ways.size > 0
    and ends_by(ways[0], 0, 0)
    and every set, way in ways { has_tried(problem, ways, set, problem.runs.size, way) }
}

// The way that's kept for a set reaches no further than any other.
proof fn keeps_up(problem: Problem, ways: [Way?], set: Int, homes: [Int], last: Int) {
  require problem.runs.size <= max_small_runs, ways.size == 1 << problem.runs.size
  require are_best(problem, ways), 0 <= set < ways.size
  require 0 <= last <= problem.rack.size, places(problem, set, homes, last)
  decreases set + last
  claim ends_by(ways[set], last, load(problem.runs, homes, last))

  if homes.find_where(home => home == last) is some(step) {
    moving_a_run(problem.runs, homes, step, nowhere)
    keeps_up(problem, ways, leaving_out(set, step), homes.with_item_at(step, nowhere), last)
  } else if last > 0 {
    keeps_up(problem, ways, set, homes, last - 1)
  } else {
    only_zero_is_empty(set, problem.runs.size)
  }
}

proof fn moving_a_run(runs: [Run], homes: [Int], step: Int, home: Int) {
  require 0 <= step < homes.size <= runs.size
  claim every place: Int {
    load(runs, homes.with_item_at(step, home), place)
      == load(runs, homes, place)
        + (if home == place { Int(runs[step].size) } else { 0 })
        - if homes[step] == place { Int(runs[step].size) } else { 0 }
  }

  others = homes[..homes.size - 1]
  if step < others.size { moving_a_run(runs, others, step, home) }
}

spec fn is_in(set: Int, step: Int) -> Bool {
  opaque

  claim if set == 0 { not result }

  0 <= set < 1 << max_small_runs and 0 <= step < max_small_runs and (set >> step) & 1 == 1
}

spec fn leaving_out(set: Int, step: Int) -> Int {
  opaque

  claim if is_in(set, step) {
    0 <= result < set and 0 <= step < max_small_runs and every other in 0..max_small_runs {
      is_in(result, other) == (is_in(set, other) and other != step)
    }
  }

  if 0 <= set < 1 << max_small_runs and 0 <= step < max_small_runs {
    set & ~(1 << step)
  } else {
    set
  }
}

proof fn only_zero_is_empty(set: Int, count: Int) {
  require 0 <= count <= max_small_runs, 0 <= set < 1 << count
  claim set == 0 or any step in 0..count { is_in(set, step) }
}

proof fn last_set_is_full(count: Int) {
  require 0 <= count <= max_small_runs
  claim every step in 0..count { is_in((1 << count) - 1, step) }
}
