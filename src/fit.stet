// Fits a few runs on the rack if there's any way to, without regard to waste.
//
// Any packing can be made by going along the rack, and never going back to a board. So of all the
// ways to place a set of runs, it's enough to keep the one that reaches least far. That comes from
// the best way to place all but one of them, which makes 12 steps for each of 4,096 sets at most.
part proofs/fit

import ./job { max_small_runs }
import ./problem { Packing, Problem, Run, Span, max_room }
import ./soundness { fits_rack, is_sound, load }
import ./waste { stranded_scrap, waste_from_cuts }

// A run's number in the problem.
type Step = Int where 0 <= it < max_small_runs

// A set has a bit for each run.
type RunSet = Int where 0 <= it < 1 << max_small_runs

// The last board that's been reached, and how much of it is taken.
data Reach { place: Size, used: u16 }

Reach is Ordered

// A way to place some of the runs. The home of each of the others is `nowhere`.
data Way { reach: Reach, homes: List<u16> }

const nowhere: u16 = 0xffff

// Returns none if the runs don't fit. A change here changes the plan that the seed `fit` makes.
pub fn pack(problem: Problem) -> Packing? {
  proved require problem.runs.size <= max_small_runs
  claim never panics
  claim terminates
  claim if result is some(packing) {
    is_sound(problem, packing) and fits_rack(problem, packing.homes)
  }

  claim if result is none {
    every homes: List<Int> { not fits_rack(problem, homes) }
  }

  start = Way { reach: Reach { place: 0, used: 0 }, homes: problem.runs.map(_ => nowhere) }
  var ways: List<Way?> = [start]
  for set in 1..1 << problem.runs.size {
    // Each set so far has its best way, if it has any.
    invariant ways.size == set and are_best(problem, ways)

    // That way places just the set's runs, and overfills no board.
    invariant every lower, way in ways { is_way_for(problem, lower, way) }

    ways.push(best_way(problem, ways, set))
  }

  proof last_set_is_full(problem.runs.size)
  prove every homes: List<Int> {
    if fits_rack(problem, homes) { ways[ways.size - 1] is not none }
  } by {
    keeps_up(problem, ways, ways.size - 1, homes, problem.rack.size)
  }

  whole = try ways[ways.size - 1]
  packing_with(problem, whole.homes)
}

// The packing that has each run at a given place on the rack, and buys nothing.
fn packing_with(problem: Problem, take homes: List<u16>) -> Packing {
  proved require fits_rack(problem, homes)
  claim never panics
  claim is_sound(problem, result) and result.homes == old homes

  var rooms = problem.rack.map(span => Int(span))
  for step, home in homes {
    invariant rooms.size == problem.rack.size and every place, span in problem.rack {
      span - step * max_room <= rooms[place] == span - load(problem.runs, homes[..step], place)
    }

    rooms[home] -= problem.runs[step].size
  }

  scrap = stranded_scrap(problem, rooms, proof_only(homes))
  Packing {
    waste: waste_from_cuts(problem, problem.rack, rooms) + scrap,
    boards: problem.rack,
    homes,
  }
}

// `ways` has the best way for each lower set.
fn best_way(problem: Problem, ways: [Way?], set: RunSet) -> Way? {
  proved require problem.runs.size <= max_small_runs, ways.size == set
  proved require every lower, way in ways { is_way_for(problem, lower, way) }
  claim never panics
  claim is_way_for(problem, set, result)
    and has_tried(problem, ways, set, problem.runs.size, result)

  var best: Way? = none
  for step, run in problem.runs {
    invariant is_way_for(problem, set, best) and has_tried(problem, ways, set, step, best)

    if not has(set, step) { continue }
    others = ways[without(set, step)] else continue
    reach = others.reach.after(run.size, problem.rack) else continue
    if best is some(way) and way.reach <= reach { continue }
    proof moving_a_run(problem.runs, others.homes, step, reach.place)
    var homes = others.homes
    homes[step] = u16(reach.place)
    best = Way { reach, homes }
  }

  best
}

// A run goes on the board that's been reached, or else on the next one that can hold it.
fn Reach.after(self, size: Span, rack: [Span]) -> Reach? {
  proved require @place <= rack.size
  claim never panics

  // The run fits there.
  claim if result is some(next) {
    @place <= next.place < rack.size
      and next.used == size + if next.place == @place { Int(@used) } else { 0 }
      and next.used <= rack[next.place]
  }

  // It fits nowhere sooner.
  claim every place, span in rack {
    every used in 0..=Int(span) - size {
      if @is_within(place, used) { result is some(next) and next.is_within(place, used + size) }
    }
  }

  if rack.get(@place) is some(span) and @used <= Int(span) - size {
    return Reach { place: @place, used: @used + size }
  }

  for place in @place + 1..rack.size {
    if size <= rack[place] { return Reach { place, used: size } }
  }

  none
}

fn has(set: RunSet, step: Step) -> Bool {
  claim result == is_in(set, step)

  (set >> step) & 1 == 1
}

fn without(set: RunSet, step: Step) -> RunSet {
  claim result == leaving_out(set, step)

  set & ~(1 << step)
}
