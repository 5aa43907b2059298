// The least waste that an unfinished packing can end with, however its other runs are placed. A try
// is given up once that's more than the best plan's waste, so the winner is the same.
//
// Waste is one blade for each piece, plus the room less one blade on each board that was cut and is
// too short to keep. Such a *stub* stays one, and only shrinks if a short run is put on it.
part proofs/outlook

import ./problem { Problem }
import ./proofs/stage { Stage, are_too_long, holds_one_run, size_between, size_splits }
import ./rows { Lane, Row, lane_count, lanes_where, row_of }

// Stubs are counted in this many bands of room. More would give a higher floor, but take longer.
const band_count = 6

// A band has the rooms from the last band's end up to its own. `first_run` is the longest that's
// shorter than its end.
type Band { end: u16, first_run: Size }

pub type Outlook {
  bands: List<Band> where it.size == band_count,

  // How many of the bands are too short for two runs.
  single_bands: Size,

  // The total size of the runs from each step on.
  sizes_left: List<u32>,
}
  claim every at, band in @bands {
    every lower in 0..at { @bands[lower].end <= band.end }
  }

pub spec fn Outlook.is_for(self, problem: Problem) -> Bool {
  runs = problem.runs
  @sizes_left.size == runs.size + 1
    and (every step, size in @sizes_left { size == size_between(runs, step, runs.size) })
    and (every band in @bands {
      band.end <= problem.shop.keep + problem.shop.blade
        and are_too_long(runs, band.first_run, band.end)
    })
    and 1 <= @single_bands <= band_count
    and holds_one_run(runs, @single_end())
}

spec fn Outlook.single_end(self) -> Int { @bands.get(@single_bands - 1)?.end else 0 }

pub fn Outlook.new(problem: Problem) -> Outlook {
  claim never panics
  claim result.is_for(problem)

  var sizes_left = List.filled(problem.runs.size + 1, u32(0))
  for step, run in reverse problem.runs {
    invariant every later in step..sizes_left.size {
      sizes_left[later] == size_between(problem.runs, later, problem.runs.size)
    }

    sizes_left[step] = sizes_left[step + 1] + run.size
  }

  // The bands divide the short runs evenly, so they tend to end just short of a common size.
  kept_room = problem.shop.keep + problem.shop.blade
  two_runs = min(2 * Int(problem.runs.last()?.size else 1), kept_room)
  short = problem.runs[first_shorter(problem, kept_room)..]
  var ends: List<Int> = [two_runs]
  for band in 1..band_count - 1 {
    invariant ends.size > 0 and ends[0] == two_runs and every end in ends { end <= kept_room }

    if short.is_empty() { break }
    ends.push(short[(short.size - 1) * band / (band_count - 2)].size)
  }

  ends.grow_to(band_count, kept_room)
  ends.sort()
  single_bands = ends.count(end => end <= two_runs)
  proof counted_ends_are_low(ends, two_runs)
  prove single_bands > 0 and holds_one_run(problem.runs, two_runs)
  Outlook {
    bands: ends.map(end => Band { end: u16(end), first_run: first_shorter(problem, end) }),
    single_bands,
    sizes_left,
  }
}

fn first_shorter(problem: Problem, room: Int) -> Size {
  claim are_too_long(problem.runs, result, room)

  problem.runs.partition_point(run => run.size >= room)
}

// For each band, how many stubs each lane has in it or below it, and their total room. A total
// stops at the largest u16, which can only lower the floor.
pub type Stubs {
  counts: [Row; band_count],
  totals: [Row; band_count],

  // The boards that were counted.
  pub readonly spans: ProofOnly<List<Row>>,
  pub readonly rooms: ProofOnly<List<Row>>,
}

pub spec fn Outlook.has_counted(self, stubs: Stubs) -> Bool {
  (spans, rooms) = (stubs.spans, stubs.rooms)
  spans.size > u16.max_value() or every band in 0..band_count {
    every lane in 0..lane_count {
      stubs.counts[band][lane] == count_below(spans, rooms, lane, @bands[band].end, spans.size)
        and stubs.totals[band][lane]
          <= total_below(spans, rooms, lane, @bands[band].end, spans.size)
    }
  }
}

// A board's room if it has been cut, and otherwise more than any band's end.
spec fn cut_room(spans: [Row], rooms: [Row], lane: Lane, place: Int) -> Int {
  if 0 <= place < min(spans.size, rooms.size) and rooms[place][lane] != spans[place][lane] {
    rooms[place][lane]
  } else {
    0xffff
  }
}

spec fn count_below(spans: [Row], rooms: [Row], lane: Lane, end: Int, count: Int) -> Int {
  claim 0 <= result <= max(count, 0)

  if count <= 0 { return 0 }
  count_below(spans, rooms, lane, end, count - 1)
    + Int(cut_room(spans, rooms, lane, count - 1) < end)
}

spec fn total_below(spans: [Row], rooms: [Row], lane: Lane, end: Int, count: Int) -> Int {
  if count <= 0 { return 0 }
  room = cut_room(spans, rooms, lane, count - 1)
  total_below(spans, rooms, lane, end, count - 1) + if room < end { room } else { 0 }
}

pub simd fn Outlook.count_stubs(self, spans: [Row], rooms: [Row]) -> Stubs {
  require spans.size <= rooms.size
  claim never panics
  claim result.spans == spans and result.rooms == rooms and @has_counted(result)

  var ends: [Row; band_count] = [[0; lane_count]; band_count], counts = ends, totals = ends
  for band in 0..band_count { ends[band] = [@bands[band].end; lane_count] }

  for place, whole in spans {
    invariant spans.size > u16.max_value() or every band in 0..band_count {
      every lane in 0..lane_count {
        counts[band][lane] == count_below(spans, rooms, lane, @bands[band].end, place)
          and totals[band][lane] <= total_below(spans, rooms, lane, @bands[band].end, place)
      }
    }

    left = rooms[place]
    cut = row_of(lane => if left[lane] == whole[lane] { 0xffff } else { left[lane] })
    if lanes_where(lane => cut[lane] < ends[band_count - 1][lane]) == 0 { continue }
    for band in 0..band_count { tally(cut, ends[band], edit counts[band], edit totals[band]) }
  }

  Stubs { counts, totals, spans: proof_only(spans), rooms: proof_only(rooms) }
}

inline fn tally(cut: Row, ends: Row, edit counts: Row, edit totals: Row) {
  claim every lane in 0..lane_count {
    is_below = cut[lane] < ends[lane]
    counts[lane] == if is_below { (old counts)[lane] +% 1 } else { (old counts)[lane] }
      and totals[lane] <= (old totals)[lane] + if is_below { cut[lane] } else { 0 }
  }

  for lane in 0..lane_count {
    is_below = cut[lane] < ends[lane]
    (count, total) = (counts[lane], totals[lane])
    grown = total.saturating_add(cut[lane])
    counts[lane] = if is_below { count +% 1 } else { count }
    totals[lane] = if is_below { grown } else { total }
  }
}

// Whether a lane's boards are those of a packing at this stage.
pub spec fn shows(spans: [Row], rooms: [Row], lane: Lane, stage: Stage) -> Bool {
  stage.board_count <= spans.size <= min(rooms.size, u16.max_value())
    and every place in 0..spans.size {
      spans[place][lane] - rooms[place][lane] == stage.load_before(stage.step, place)
        and if place < stage.board_count { rooms[place][lane] == stage.room(place) }
    }
}

// Returns a floor on the waste of a lane that has `board_count` boards, and is about to take
// `step`.
pub fn Outlook.least_waste(
  self,
  problem: Problem,
  stubs: Stubs,
  lane: Lane,
  step: Size,
  board_count: Size,
) -> Int {
  proved require step <= problem.runs.size, stubs.spans.size <= u16.max_value()
  proved require @is_for(problem), @has_counted(stubs)

  claim never panics

  // No way of finishing the lane's packing wastes less, whatever it buys and wherever runs go.
  claim every stage: Stage {
    if stage.is_at(problem, step, board_count) and shows(stubs.spans, stubs.rooms, lane, stage) {
      result <= stage.packing.waste
    }
  }

  prove every stage: Stage {
    if stage.is_at(problem, step, board_count) and shows(stubs.spans, stubs.rooms, lane, stage) {
      @tallies(stubs, lane, stage)
    }
  } by {
    @counts_tally(stubs, lane, stage)
  }

  // A board that ends up with less than a blade of room saves part of a cut. Any that the lane has
  // may do so, but a new one has to be filled first.
  blade = problem.shop.blade
  to_fill = if problem.stock.first() is some(shortest) {
    Int(@sizes_left[step]) / (Int(shortest) - blade)
  } else {
    0
  }

  saved_cuts = min(board_count + to_fill, problem.runs.size)
  prove every stage: Stage {
    if stage.is_at(problem, step, board_count) { stage.saved_cuts() * blade <= saved_cuts * blade }
  } by {
    stage.few_cuts_are_saved()
    prove stage.saved_cuts() <= saved_cuts
  }

  stub_room = max(@room_by_size(stubs, lane, step), @room_by_count(stubs, lane, step))
  problem.total_size - problem.total_length + stub_room - saved_cuts * blade
}

// Stubs can't lose more room than the total size of the runs that are short enough for them.
inline fn Outlook.room_by_size(self, stubs: Stubs, lane: Lane, step: Size) -> Int {
  claim every stage: Stage {
    if stage.step == step and @tallies(stubs, lane, stage) { loses_at_least(stage, result) }
  }

  prove every stage: Stage {
    if stage.is_valid() { loses_at_least(stage, 0) }
  } by {
    stage.has_no_stubs_below_zero()
    stage.waste_has_floor(0)
  }

  var room = 0
  for band in 0..band_count {
    invariant every stage: Stage {
      if stage.step == step and @tallies(stubs, lane, stage) { loses_at_least(stage, room) }
    }

    usable = @sizes_left[max(step, @bands[band].first_run)]
    prove every stage: Stage {
      if stage.step == step and @tallies(stubs, lane, stage) {
        loses_at_least(stage, stubs.totals[band][lane] - usable)
      }
    } by {
      stage.waste_has_floor(@bands[band].end)
      stage.only_short_runs_are_added(
        @bands[band].end,
        @bands[band].first_run,
        stage.problem.runs.size,
      )
    }

    room = max(room, Int(stubs.totals[band][lane]) - usable)
  }

  room
}

// Stubs that only hold one run do best if the longest of them get the longest runs that may fit.
inline fn Outlook.room_by_count(self, stubs: Stubs, lane: Lane, step: Size) -> Int {
  claim every stage: Stage {
    if stage.step == step and @tallies(stubs, lane, stage) { loses_at_least(stage, result) }
  }

  var room = Int(stubs.totals[@single_bands - 1][lane]), next = step
  spec total = room
  for band in reverse 0..@single_bands {
    invariant every stage: Stage {
      if stage.step == step and @tallies(stubs, lane, stage) {
        @pick_leads(stubs, lane, stage, band, next, total - room)
      }
    }

    spec (from, picked) = (next, total - room)
    below = if band == 0 { 0 } else { stubs.counts[band - 1][lane] }
    first = max(next, @bands[band].first_run)
    next = min(first + (stubs.counts[band][lane] - below), @sizes_left.size - 1)
    room -= @sizes_left[first] - @sizes_left[next]
    prove every stage: Stage {
      if stage.step == step and @tallies(stubs, lane, stage) {
        @pick_leads(stubs, lane, stage, band, next, total - room)
      }
    } by {
      @pick_keeps_lead(stubs, lane, stage, band, from, picked)
    }
  }

  prove every stage: Stage {
    if stage.step == step and @tallies(stubs, lane, stage) { loses_at_least(stage, room) }
  } by {
    stage.has_no_stubs_below_zero()
    stage.leads_after_skipping(0, @single_end(), next, stage.problem.runs.size, total - room)
    unfold stage.is_led_by(
      @single_end(),
      stage.problem.runs.size,
      stage.stub_count(@single_end()),
      total - room,
    )
    stage.waste_has_floor(@single_end())
  }

  room
}
