// The vector packer. It follows 32 seeds at once, one in each 16-bit lane, and gives each the plan
// that the plain packer would.
//
// All lanes place the same run at each step. Row b of `rooms` has the room that's left on board b
// in every lane, so one pass down the rows finds each lane's best board, with masks and no
// branches.
import hint
import cpu/simd512
import ./lane_preferences { LanePreferences, Seeds }
import ./preferences { tolerance_limit }
import ./problem { Packing, Problem, Span }
import ./rows { Lane, Mask, Row, all_lanes, each_lane, lane_count, lanes_where, only, row_of }

// A board's rank is one number, and each kind of fit has its own range. Snug fits start at 0.
const first_aimed: u16 = tolerance_limit
const first_roomy: u16 = 2 * tolerance_limit
const first_awkward: u16 = 0x8000
const no_fit: u16 = 0xffff

// Lanes buy boards at different times. One that a lane doesn't have yet has no room, so nothing
// fits.
pub type Batch {
  likes: LanePreferences,
  boards: List<Row>,
  rooms: List<Row>,
  homes: List<Row>,
  board_counts: Row,

  // How much more wood each lane will buy before it's needed.
  shortfalls: [i32; lane_count],

  // The lanes that haven't run out of boards.
  live: Mask = all_lanes,
}

pub fn pack(problem: Problem, seeds: Seeds) -> Batch {
  rack = problem.rack.map(span => [u16(span); lane_count])
  var batch = Batch {
    likes: LanePreferences.new(problem, seeds),
    boards: rack,
    rooms: rack,
    homes: [],
    board_counts: [u16(rack.size); lane_count],
    shortfalls: [i32(problem.total_size - problem.rack.sum(span => Int(span))); lane_count],
  }

  each_lane(~batch.likes.buys_ahead, lane => { batch.shortfalls[lane] = 0 })
  for step in 0..problem.runs.size { batch.place(problem, step) }
  batch
}

simd fn Batch.place(edit self, problem: Problem, step: Size) {
  simd512.enable()
  size = problem.runs[step].size
  if lanes_where(lane => @shortfalls[lane] > 0) != 0 { @buy_ahead(problem, size) }

  wishes = Wishes {
    tolerance: @likes.tolerance,
    roomy: @likes.roomy,
    aim: @likes.aims(problem, step),
    mixer: @likes.mixers(step),
  }

  var homes = scan(@rooms, size, wishes)
  each_lane(lanes_where(lane => homes[lane] == no_fit), lane => {
    if @buy(problem, lane, size) is some(place) {
      homes[lane] = place
    } else {
      @live &= ~only(lane)
    }
  })

  each_lane(@live, lane => { @rooms[homes[lane]][lane] -= size })
  @homes.push(homes)
}

// Each lane's preferences for one step.
type Wishes { tolerance: Row, roomy: Row, aim: Row, mixer: Row }

// Returns each lane's best board for a run, or `no_fit`.
simd fn scan(rooms: [Row], size: Span, wishes: Wishes) -> Row {
  require rooms.size < no_fit

  var best_rank = [no_fit; lane_count], best_place = [no_fit; lane_count]
  for place, row in rooms {
    for lane in 0..lane_count {
      // A difference that wraps is 2^15 or more, which is above any tolerance.
      rest = row[lane] -% size
      past_aim = rest -% wishes.aim[lane]
      roomy_rank = first_roomy +% ((rest *% wishes.mixer[lane]) >> 2)

      var rank = first_awkward | rest
      rank = if rest >= wishes.roomy[lane] { roomy_rank } else { rank }
      rank = if past_aim <= wishes.tolerance[lane] { first_aimed +% past_aim } else { rank }
      rank = if rest <= wishes.tolerance[lane] { rest } else { rank }

      is_better = (row[lane] >= size) & (rank < best_rank[lane])
      best_rank[lane] = if is_better { rank } else { best_rank[lane] }
      best_place[lane] = if is_better { u16(place) } else { best_place[lane] }
    }
  }

  best_place
}

// The lanes that are still short of wood have bought a board at every step that had stock for it.
// So they have the most boards, and the next one begins a row.
simd fn Batch.buy_ahead(edit self, problem: Problem, size: Span) {
  simd512.enable()
  wanted = @likes.new_boards(problem, @boards.size, size) else return
  spans = row_of(lane => if @shortfalls[lane] > 0 { wanted[lane] } else { 0 })
  @boards.push(spans)
  @rooms.push(spans)
  @board_counts = row_of(lane => @board_counts[lane] + min(spans[lane], 1))
  for lane in 0..lane_count { @shortfalls[lane] -= i32(spans[lane]) }
}

// Gives one lane a new board that can hold a run of `size`, and returns its place.
simd fn Batch.buy(edit self, problem: Problem, lane: Lane, size: Span) -> u16? {
  hint.no_inline()
  place = @board_counts[lane]
  span = (try @likes.new_boards(problem, place, size))[lane]
  if place == @boards.size {
    @boards.push([0; lane_count])
    @rooms.push([0; lane_count])
  }

  @boards[place][lane] = span
  @rooms[place][lane] = span
  @board_counts[lane] += 1
  place
}

// `bought` is the length of the new boards that were used.
pub data Cost { waste: Int, bought: Int }

// Returns each lane's cost, or none if it ran out of boards.
pub fn Batch.costs(self, problem: Problem) -> List<Cost?> {
  blade = u16(problem.shop.blade)
  first_new = problem.rack.size
  taken = used_length(@boards, @rooms, blade, u16(problem.shop.keep + problem.shop.blade))
  bought = used_length(@boards[first_new..], @rooms[first_new..], blade, u16.max_value())
  List.filled_by(lane_count, lane => {
    cost = Cost { waste: Int(taken[lane]) - problem.total_length, bought: bought[lane] }
    if @live & only(lane) == 0 { none } else { some(cost) }
  })
}

// Adds up the lengths of the boards that were cut, less the offcuts of those whose room is at least
// `kept_room`.
simd fn used_length(boards: [Row], rooms: [Row], blade: u16, kept_room: u16) -> [u32; lane_count] {
  require boards.size == rooms.size

  var total = [u32(0); lane_count]
  for place, spans in boards {
    for lane in 0..lane_count {
      // A span and a room both have one blade added. Nothing wraps: a room is at most its span, and
      // there are fewer than 2^16 boards.
      room = rooms[place][lane]
      spared = if room >= kept_room { room } else { blade }
      used = if room == spans[lane] { 0 } else { spans[lane] -% spared }
      total[lane] = total[lane] +% u32(used)
    }
  }

  total
}

pub fn Batch.packing(self, problem: Problem, lane: Lane) -> Packing? {
  cost = try @costs(problem)[lane]
  Packing {
    waste: cost.waste,
    boards: @boards[..@board_counts[lane]].map(row => row[lane]),
    homes: @homes.map(row => row[lane]),
  }
}
