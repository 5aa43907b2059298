// The vector packer. It follows 32 seeds at once, one in each 16-bit lane, and gives each the plan
// that the plain packer would.
//
// All lanes place the same run at each step. Row b of `rooms` has the room that's left on board b
// in every lane, so one pass down the rows finds each lane's best board, with masks and no
// branches.
import ./preferences { Preferences, Seed, tolerance_limit }
import ./problem { Packing, Problem, Span }

pub const lane_count = 32

pub type Lane = Int where 0 <= it < lane_count
type Row = [u16; lane_count]

// A board's rank is one number, and each kind of fit has its own range. Snug fits start at 0.
const first_aimed: u16 = tolerance_limit
const first_roomy: u16 = 2 * tolerance_limit
const first_awkward: u16 = 0x8000
const no_fit: u16 = 0xffff

// Lanes buy boards at different times. One that a lane doesn't have yet has no room, so nothing
// fits.
pub type Batch {
  likes: List<Preferences>,
  boards: List<Row>,
  rooms: List<Row>,
  homes: List<Row>,
  board_counts: [Size; lane_count],
  total_spans: [Int; lane_count],
  is_stuck: [Bool; lane_count],
}

// Lane k follows the seed `first_seed + k`.
pub fn pack(problem: Problem, first_seed: Seed) -> Batch {
  rack = problem.rack.map(span => [u16(span); lane_count])
  var batch = Batch {
    likes: List.filled_by(lane_count, lane => Preferences.new(problem, first_seed +% u32(lane))),
    boards: rack,
    rooms: rack,
    homes: [],
    board_counts: [rack.size; lane_count],
    total_spans: [problem.rack.sum(span => Int(span)); lane_count],
    is_stuck: [false; lane_count],
  }

  for step in 0..problem.runs.size { batch.place(problem, step) }
  batch
}

simd fn Batch.place(edit self, problem: Problem, step: Size) {
  size = problem.runs[step].size
  var wishes = Wishes {}
  for lane in 0..lane_count {
    if @total_spans[lane] < problem.total_size and @likes[lane].buys_ahead {
      _ = @buy(problem, lane, size)
    }

    wishes.tolerance[lane] = @likes[lane].tolerance
    wishes.roomy[lane] = @likes[lane].roomy
    wishes.aim[lane] = @likes[lane].aim(problem, step)
    wishes.mixer[lane] = @likes[lane].mixer(step)
  }

  var homes = scan(@rooms, size, wishes)
  for lane in 0..lane_count {
    if homes[lane] == no_fit {
      homes[lane] = @buy(problem, lane, size) else {
        @is_stuck[lane] = true
        continue
      }
    }

    @rooms[homes[lane]][lane] -= size
  }

  @homes.push(homes)
}

// Each lane's preferences for one step.
type Wishes {
  tolerance: Row = [0; lane_count],
  roomy: Row = [0; lane_count],
  aim: Row = [0; lane_count],
  mixer: Row = [0; lane_count],
}

// Returns each lane's best board for a run, or `no_fit`.
simd fn scan(rooms: [Row], size: Span, wishes: Wishes) -> Row {
  require rooms.size < no_fit

  var best_rank = [no_fit; lane_count], best_place = [no_fit; lane_count]
  for place, row in rooms {
    for lane in 0..lane_count {
      // A difference that wraps is 2^15 or more, which is above any tolerance.
      rest = row[lane] -% size
      past_aim = rest -% wishes.aim[lane]
      roomy_rank = first_roomy +% ((rest *% wishes.mixer[lane]) >> 2)

      var rank = first_awkward | rest
      rank = if rest >= wishes.roomy[lane] { roomy_rank } else { rank }
      rank = if past_aim <= wishes.tolerance[lane] { first_aimed +% past_aim } else { rank }
      rank = if rest <= wishes.tolerance[lane] { rest } else { rank }

      is_better = (row[lane] >= size) & (rank < best_rank[lane])
      best_rank[lane] = if is_better { rank } else { best_rank[lane] }
      best_place[lane] = if is_better { u16(place) } else { best_place[lane] }
    }
  }

  best_place
}

// Gives one lane a new board that can hold a run of `size`, and returns its place.
fn Batch.buy(edit self, problem: Problem, lane: Lane, size: Span) -> u16? {
  place = @board_counts[lane]
  span = try @likes[lane].new_board(problem, place, size)
  if place == @boards.size {
    @boards.push([0; lane_count])
    @rooms.push([0; lane_count])
  }

  @boards[place][lane] = span
  @rooms[place][lane] = span
  @board_counts[lane] += 1
  @total_spans[lane] += span
  u16(place)
}

// `bought` is the length of the new boards that were used.
pub data Cost { waste: Int, bought: Int }

// Returns each lane's cost, or none if it ran out of boards.
pub fn Batch.costs(self, problem: Problem) -> List<Cost?> {
  blade = u16(problem.shop.blade)
  first_new = problem.rack.size
  taken = used_length(@boards, @rooms, blade, u16(problem.shop.keep + problem.shop.blade))
  bought = used_length(@boards[first_new..], @rooms[first_new..], blade, u16.max_value())
  List.filled_by(lane_count, lane => {
    cost = Cost { waste: Int(taken[lane]) - problem.total_length, bought: bought[lane] }
    if @is_stuck[lane] { none } else { some(cost) }
  })
}

// Adds up the lengths of the boards that were cut, less the offcuts of those whose room is at least
// `kept_room`.
simd fn used_length(boards: [Row], rooms: [Row], blade: u16, kept_room: u16) -> [u32; lane_count] {
  require boards.size == rooms.size

  var total = [u32(0); lane_count]
  for place, spans in boards {
    for lane in 0..lane_count {
      // A span and a room both have one blade added. Nothing wraps: a room is at most its span, and
      // there are fewer than 2^16 boards.
      room = rooms[place][lane]
      spared = if room >= kept_room { room } else { blade }
      used = if room == spans[lane] { 0 } else { spans[lane] -% spared }
      total[lane] = total[lane] +% u32(used)
    }
  }

  total
}

pub fn Batch.packing(self, problem: Problem, lane: Lane) -> Packing? {
  cost = try @costs(problem)[lane]
  Packing {
    waste: cost.waste,
    boards: @boards[..@board_counts[lane]].map(row => row[lane]),
    homes: @homes.map(row => row[lane]),
  }
}
