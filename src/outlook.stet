// The least waste that an unfinished packing can end with, however its other runs are placed. A try
// is given up once that's more than the best plan's waste, so the winner is the same.
//
// Waste is one blade for each piece, plus the room less one blade on each board that was cut and is
// too short to keep. Such a *stub* stays one, and only shrinks if a short run is put on it.
import ./problem { Problem }
import ./rows { Lane, Row, lane_count, lanes_where, row_of }

// Stubs are counted in this many bands of room. More would give a higher floor, but take longer.
const band_count = 6

// A band has the rooms from the last band's end up to its own. `first_run` is the longest that's
// shorter than its end.
type Band { end: u16, first_run: Size }

pub type Outlook {
  bands: List<Band> where it.size == band_count,

  // How many of the bands are too short for two runs.
  single_bands: Size,

  // The total size of the runs from each step on.
  sizes_left: List<u32>,
}

pub fn Outlook.new(problem: Problem) -> Outlook {
  var sizes_left = List.filled(problem.runs.size + 1, u32(0))
  for step, run in reverse problem.runs { sizes_left[step] = sizes_left[step + 1] + run.size }

  // The bands divide the short runs evenly, so they tend to end just short of a common size.
  kept_room = problem.shop.keep + problem.shop.blade
  two_runs = min(2 * Int(problem.runs.last()?.size else 1), kept_room)
  short = problem.runs[first_shorter(problem, kept_room)..]
  var ends: List<Int> = [two_runs]
  for band in 1..band_count - 1 {
    if short.is_empty() { break }
    ends.push(short[(short.size - 1) * band / (band_count - 2)].size)
  }

  ends.grow_to(band_count, kept_room)
  Outlook {
    bands: ends.sorted().map(end => Band { end: u16(end), first_run: first_shorter(problem, end) }),
    single_bands: ends.count(end => end <= two_runs),
    sizes_left,
  }
}

fn first_shorter(problem: Problem, room: Int) -> Size {
  problem.runs.partition_point(run => run.size >= room)
}

// For each band, how many stubs each lane has in it or below it, and their total room. A total
// stops at the largest u16, which can only lower the floor.
pub type Stubs { counts: [Row; band_count], totals: [Row; band_count] }

pub simd fn Outlook.count_stubs(self, spans: [Row], rooms: [Row]) -> Stubs {
  require spans.size <= rooms.size

  var ends: [Row; band_count] = [[0; lane_count]; band_count], counts = ends, totals = ends
  for band in 0..band_count { ends[band] = [@bands[band].end; lane_count] }
  for place, whole in spans {
    left = rooms[place]
    cut = row_of(lane => if left[lane] == whole[lane] { 0xffff } else { left[lane] })
    if lanes_where(lane => cut[lane] < ends[band_count - 1][lane]) == 0 { continue }
    for band in 0..band_count {
      for lane in 0..lane_count {
        is_below = cut[lane] < ends[band][lane]
        (count, total) = (counts[band][lane], totals[band][lane])
        grown = total.saturating_add(cut[lane])
        counts[band][lane] = if is_below { count +% 1 } else { count }
        totals[band][lane] = if is_below { grown } else { total }
      }
    }
  }

  Stubs { counts, totals }
}

// Returns a floor on the waste of a lane that has `board_count` boards, and is about to take
// `step`.
pub fn Outlook.least_waste(
  self,
  problem: Problem,
  stubs: Stubs,
  lane: Lane,
  step: Size,
  board_count: Size,
) -> Int {
  // A board that ends up with less than a blade of room saves part of a cut. Any that the lane has
  // may do so, but a new one has to be filled first.
  blade = problem.shop.blade
  to_fill = if problem.stock.first() is some(shortest) {
    Int(@sizes_left[step]) / (Int(shortest) - blade)
  } else {
    0
  }

  saved_cuts = min(board_count + to_fill, problem.runs.size)
  stub_room = max(@room_by_size(stubs, lane, step), @room_by_count(stubs, lane, step))
  problem.total_size - problem.total_length + stub_room - saved_cuts * blade
}

// Stubs can't lose more room than the total size of the runs that are short enough for them.
inline fn Outlook.room_by_size(self, stubs: Stubs, lane: Lane, step: Size) -> Int {
  var room = 0
  for band in 0..band_count {
    usable = @sizes_left[max(step, @bands[band].first_run)]
    room = max(room, Int(stubs.totals[band][lane]) - usable)
  }

  room
}

// Stubs that only hold one run do best if the longest of them get the longest runs that may fit.
inline fn Outlook.room_by_count(self, stubs: Stubs, lane: Lane, step: Size) -> Int {
  var room = Int(stubs.totals[@single_bands - 1][lane]), next = step
  for band in reverse 0..@single_bands {
    below = if band == 0 { 0 } else { stubs.counts[band - 1][lane] }
    first = max(next, @bands[band].first_run)
    next = min(first + (stubs.counts[band][lane] - below), @sizes_left.size - 1)
    room -= @sizes_left[first] - @sizes_left[next]
  }

  room
}
