// The vector packer. It follows 32 seeds at once, one in each 16-bit lane, and gives each the plan
// that the plain packer would.
//
// All lanes place the same run at each step. The steps are taken in *stretches*, each of which
// scans only the boards that are open for its runs.
import ./boards_in_hand { BoardsInHand, max_repeated }
import ./lane_preferences { LanePreferences, Seeds }
import ./open_boards { OpenBoards, Wishes, too_long }
import ./outlook { Outlook, shows }
import ./preferences { Taste }
import ./problem { Packing, Problem, Span }
import ./proofs/stage { Stage }
import ./rows {
  Lane, Mask, Row, all_lanes, any_lane, each_lane, has_lane, lane_count, lanes_where, look_up, only,
  row_of,
}

// A stretch ends after this many steps, or sooner if a lane has begun this many new boards.
const stretch_steps = 32
const stretch_boards: u16 = 8

pub type Batch {
  pub readonly step: Size = 0,
  likes: LanePreferences = LanePreferences.blank(),
  boards: BoardsInHand,
  open: OpenBoards,

  // Each run's board. Until its stretch ends, that's a row of the open boards.
  homes: List<Row>? = none,

  aims: List<Row> = [],  // for the next few steps

  // How much more wood each lane will buy before it's needed, and the lanes for which that's any.
  shortfalls: [i32; lane_count] = [0; lane_count],
  buying: Mask = 0,

  // The lanes that haven't run out of boards or been given up.
  pub readonly live: Mask = 0,
}

// A batch can race one set of seeds after another, in the same memory.
pub fn Batch.new(problem: Problem) -> Batch {
  // A list that grows leaves its old blocks in the core's heap, so these start with room for the
  // boards that may be bought ahead, and a few more. The rounding lets each wood reuse the last
  // one's blocks.
  shortfall = max(problem.shortfall(), 0)
  ahead = problem.stock.first().map(shortest => shortfall / shortest) else 0
  expected_rows = (problem.rack.size + min(ahead, problem.runs.size) + 16).round_up(512)
  Batch { boards: BoardsInHand.new(expected_rows), open: OpenBoards.new(expected_rows) }
}

// Follows every seed to the end, and notes where each run goes.
pub fn pack(problem: Problem, seeds: Seeds) -> Batch {
  var batch = Batch.new(problem)
  batch.homes = List.filled(problem.runs.size, [u16(0); lane_count])
  batch.start(problem, seeds)
  while not batch.is_done(problem) { batch.advance(problem) }
  batch
}

// When to give up a try: once it's sure to waste more than `max_waste`. That takes time to check,
// so it isn't checked before the step `first_check`.
pub data Cutoff { max_waste: Int?, first_check: Int }

pub fn Batch.race(edit self, problem: Problem, outlook: Outlook, seeds: Seeds, cutoff: Cutoff) {
  proved require outlook.is_for(problem)

  @start(problem, seeds)
  while not @is_done(problem) {
    @advance(problem)
    max_waste = cutoff.max_waste else continue
    if cutoff.first_check <= @step < problem.runs.size { @drop_losers(problem, outlook, max_waste) }
  }
}

fn Batch.start(edit self, problem: Problem, seeds: Seeds) {
  (@step, @live) = (0, all_lanes)
  @likes = LanePreferences.new(problem, seeds)
  @boards.start_with(problem.rack)
  @open.clear()
  @aims.clear()

  shortfall = i32(problem.shortfall())
  @buying = if shortfall > 0 { @likes.buys_ahead } else { 0 }
  @shortfalls = [0; lane_count]
  each_lane(@buying, lane => { @shortfalls[lane] = shortfall })
  if @buying != 0 { _ = @buy_ahead(problem, 0) }
}

fn Batch.is_done(self, problem: Problem) -> Bool { @step == problem.runs.size or @live == 0 }

fn Batch.advance(edit self, problem: Problem) {
  end = min(@step + stretch_steps, problem.runs.size)
  (first, drawn) = (@step, @aims.size)
  @aims.grow_to(end - first, [0; lane_count])
  @likes.fill_aims(problem, first + drawn, edit @aims[drawn..])

  @open_for(problem, problem.runs[end - 1].size)
  homeless = @place_stretch(problem, end)
  if edit @homes is some(homes) { look_up(@boards.lent, edit homes[first..@step]) }
  @boards.take_back(@open)
  @aims.remove_range(0, @step - first)
  if homeless != 0 { @buy(problem, homeless) }
}

fn Batch.drop_losers(edit self, problem: Problem, outlook: Outlook, max_waste: Int) {
  proved require outlook.is_for(problem)

  // A try is only given up if every way of finishing it would waste more.
  claim every lane in 0..lane_count {
    if has_lane(old @live, lane) and not has_lane(@live, lane) {
      is_hopeless(problem, @boards, @step, lane, max_waste)
    }
  }

  spec was_live = @live
  stubs = outlook.count_stubs(@boards.spans, @boards.rooms)
  each_lane(@live, lane => {
    invariant every other in 0..lane_count {
      if has_lane(was_live, other) and not has_lane(@live, other) {
        is_hopeless(problem, @boards, @step, other, max_waste)
      }
    }

    floor = outlook.least_waste(problem, stubs, lane, @step, @boards.counts[lane])
    if floor > max_waste { @live &= ~only(lane) }
  })
}

spec fn is_hopeless(
  problem: Problem,
  boards: BoardsInHand,
  step: Int,
  lane: Lane,
  max_waste: Int,
) -> Bool {
  every stage: Stage {
    if stage.is_at(problem, step, boards.counts[lane])
        and shows(boards.spans, boards.rooms, lane, stage) {
      stage.packing.waste > max_waste
    }
  }
}

// A taste for the emptiest board begins new ones too fast for it to pay to ignore any.
inline fn repeated(problem: Problem, taste: Taste) -> [Span] {
  problem.stock.last_items(if taste is :emptiest { 0 } else { max_repeated })
}

// Opens the boards that runs of `size` or more could go on.
simd fn Batch.open_for(edit self, problem: Problem, size: Span) {
  var least: Row = [size; lane_count]
  each_lane(~@live, lane => { least[lane] = too_long })
  @boards.lend(least, repeated(problem, @likes.shared_taste), stretch_boards, edit @open)
  least_roomy = row_of(lane => min(least[lane] + @likes.roomy[lane], too_long))
  @open.list_blocks(least_roomy, @likes.shared_taste)
}

// Places runs, up to the step `end` at most. If some lanes have no room for a run, it stops before
// that step, and returns them.
simd fn Batch.place_stretch(edit self, problem: Problem, end: Size) -> Mask {
  match @likes.shared_taste {
    :fullest => @place_runs(problem, end, :fullest)
    :emptiest => @place_runs(problem, end, :emptiest)
    :scattered => @place_runs(problem, end, :scattered)
  }
}

inline fn Batch.place_runs(edit self, problem: Problem, end: Size, taste: Taste) -> Mask {
  var begun: Row = [0; lane_count]
  var never_snug: u16 = 0  // a size for which no lane has a snug fit
  first = @step
  for step in first..end {
    size = problem.runs[step].size
    wishes = Wishes {
      size,
      tolerance: @likes.tolerance,
      roomy: @likes.roomy,
      aim: @aims[step - first],
      mixer: @likes.mixers(step),
    }

    fits = @open.choose(wishes, taste, @live, size != never_snug)
    homeless = lanes_where(lane => fits.room[lane] == 0) & @live
    if homeless != 0 { return homeless }

    // A lane that isn't live may have no fit.
    rests = row_of(lane => fits.room[lane].saturating_sub(size))
    @open.cut(fits, rests, taste)
    if edit @homes is some(homes) { homes[step] = fits.slot }

    // A lane may have another snug fit if it has just taken one, or has just made one.
    snug = lanes_where(lane => min(rests[lane], rests[lane] -% size) <= wishes.tolerance[lane])
    never_snug = if snug & @live == 0 { size } else { 0 }
    for span in repeated(problem, taste) {
      begun = row_of(lane => if fits.room[lane] == span { begun[lane] +% 1 } else { begun[lane] })
    }

    @step = step + 1
    if @buying != 0 and @buy_ahead(problem, step + 1) { never_snug = 0 }
    if lanes_where(lane => begun[lane] >= stretch_boards) & @live != 0 { break }
  }

  0
}

// The lanes that are still short of wood have bought a board at every step that had stock for it.
// So they have the most boards, and the next one begins a row. Returns whether one is a snug fit.
simd fn Batch.buy_ahead(edit self, problem: Problem, step: Size) -> Bool {
  run = problem.runs.get(step) else return false
  wanted = @likes.new_boards(problem, @boards.spans.size, run.size) else return false
  spans = row_of(lane => if @shortfalls[lane] > 0 { wanted[lane] } else { 0 })
  @boards.add_lent(spans, @open.row_count)
  @open.push(spans, @likes.shared_taste)
  for lane in 0..lane_count { @shortfalls[lane] -= i32(spans[lane]) }
  @buying = lanes_where(lane => @shortfalls[lane] > 0)
  any_lane(lane => spans[lane] -% run.size <= @likes.tolerance[lane])
}

// Gives each of `lanes` a new board that can hold the next run.
simd fn Batch.buy(edit self, problem: Problem, lanes: Mask) {
  var waiting = lanes
  while waiting != 0 {
    place = @boards.counts[waiting.trailing_zeros()]
    wanted = @likes.new_boards(problem, place, problem.runs[@step].size) else break
    buyers = waiting & lanes_where(lane => @boards.counts[lane] == place)
    @boards.add(place, row_of(lane => if buyers & only(lane) != 0 { wanted[lane] } else { 0 }))
    waiting &= ~buyers
  }

  @live &= ~waiting
}

// `bought` is the length of the new boards that were used.
pub data Cost { waste: Int, bought: Int }

// Returns each lane's cost, or none if it ran out of boards or was given up.
pub fn Batch.costs(self, problem: Problem) -> List<Cost?> {
  blade = u16(problem.shop.blade)
  first_new = problem.rack.size
  kept_room = u16(problem.shop.keep + problem.shop.blade)
  taken = used_length(@boards.spans, @boards.rooms, 0, blade, kept_room)
  bought = used_length(@boards.spans, @boards.rooms, first_new, blade, u16.max_value())
  List.filled_by(lane_count, lane => {
    cost = Cost { waste: Int(taken[lane]) - problem.total_length, bought: bought[lane] }
    if @live & only(lane) == 0 { none } else { some(cost) }
  })
}

// Adds up the lengths of the boards that were cut, less the offcuts of those whose room is at least
// `kept_room`.
simd fn used_length(
  boards: [Row],
  rooms: [Row],
  first: Size,
  blade: u16,
  kept_room: u16,
) -> [u32; lane_count] {
  var total = [u32(0); lane_count]
  for place in first..boards.size {
    spans = boards[place]
    row = rooms[place]
    for lane in 0..lane_count {
      // A span and a room both have one blade added. Nothing wraps: a room is at most its span, and
      // there are fewer than 2^16 boards.
      room = row[lane]
      spared = if room >= kept_room { room } else { blade }
      used = if room == spans[lane] { 0 } else { spans[lane] -% spared }
      total[lane] = total[lane] +% u32(used)
    }
  }

  total
}

pub fn Batch.packing(self, problem: Problem, lane: Lane) -> Packing? {
  cost = try @costs(problem)[lane]
  homes = @homes else panic("only `pack` notes where the runs go")
  Packing {
    waste: cost.waste,
    boards: @boards.spans[..@boards.counts[lane]].map(row => row[lane]),
    homes: homes.map(row => row[lane]),
  }
}
