// The vector packer. It follows 32 seeds at once, one in each 16-bit lane, and gives each the plan
// that the plain packer would.
//
// All lanes place the same run at each step. The steps are taken in *stints*, each of which
// scans only the boards that are open for its runs.
part proofs/batch

import ./boards_in_hand { BoardsInHand, max_repeated }
import ./job { max_length }
import ./lane_preferences { LanePreferences, Seeds }
import ./open_boards { Fits, OpenBoards, Wishes, too_long }
import ./outlook { Outlook, shows }
import ./preferences { Seed, Taste }
import ./problem { ClearWood, Packing, Problem, Span, max_room, places_before }
import ./proofs/course { Course, Try, course_of, first_try, most_boards, plain_packing }
import ./proofs/loan { Loan, is_among, or_zero }
import ./proofs/stage { Stage }
import ./rows {
  Lane, Mask, Row, all_lanes, any_lane, cell, each_lane, has_lane, lane_count, lanes_where, look_up,
  only, row_of,
}
import ./soundness { has_piece, load, short_and_whole, total_bought, total_stranded, total_taken }

// A stint ends after this many steps, or sooner if a lane has begun this many new boards.
const stint_steps = 32
const stint_boards: u16 = 8

pub type Batch {
  pub readonly step: Size = 0,
  likes: LanePreferences = LanePreferences.blank(),
  boards: BoardsInHand,
  open: OpenBoards,

  // Each run's board. Until its stint ends, that's a row of the open boards.
  homes: List<Row>? = none,

  aims: List<Row> = [],  // for the next few steps

  // How much more wood each lane will buy before it's needed, and the lanes for which that's any.
  shortfalls: [i32; lane_count] = [0; lane_count],
  buying: Mask = 0,

  // The lanes that haven't run out of boards or been given up.
  pub readonly live: Mask = 0,

  pub readonly seeds: ProofOnly<Seeds> = proof_only([0; lane_count]),
  tries: ProofOnly<List<Try>> = proof_only([]),
  stint: ProofOnly<Stint> = proof_only(Stint { first: 0, least_size: 0 }),
}

// A batch can race one set of seeds after another, in the same memory.
pub fn Batch.new(problem: Problem) -> Batch {
  // A list that grows leaves its old blocks in the core's heap, so these start with room for the
  // boards that may be bought ahead, and a few more. The rounding lets each wood reuse the last
  // one's blocks.
  shortfall = max(problem.shortfall(), 0)
  ahead = problem.stock.first().map(shortest => shortfall / shortest) else 0
  expected_rows = (problem.rack.size + min(ahead, problem.runs.size) + 16).round_up(512)
  Batch { boards: BoardsInHand.new(expected_rows), open: OpenBoards.new(expected_rows) }
}

// Follows every seed to the end, and notes where each run goes.
pub fn pack(problem: Problem, seeds: Seeds) -> Batch {
  claim never panics
  claim terminates
  claim result.notes_homes()
  claim result.has_raced(problem, seeds, none)

  var batch = Batch.new(problem)
  batch.homes = List.filled(problem.runs.size, [u16(0); lane_count])
  batch.start(problem, seeds)
  while not batch.is_done(problem) {
    invariant batch.is_racing(problem, seeds, none) and batch.notes_homes()
    decreases batch.work_left(problem)

    batch.advance(problem)
  }

  batch
}

// When to give up a try: once it's sure to waste more than `max_waste`. That takes time to check,
// so it isn't checked before the step `first_check`.
pub data Cutoff { max_waste: Int?, first_check: Int }

pub fn Batch.race(edit self, problem: Problem, outlook: Outlook, seeds: Seeds, cutoff: Cutoff) {
  proved require outlook.is_for(problem), @suits(problem)
  claim never panics
  claim terminates
  claim @has_raced(problem, seeds, cutoff.max_waste)

  @start(problem, seeds)
  while not @is_done(problem) {
    invariant @is_racing(problem, seeds, cutoff.max_waste)
    decreases @work_left(problem)

    @advance(problem)
    max_waste = cutoff.max_waste else continue
    if cutoff.first_check <= @step < problem.runs.size { @drop_losers(problem, outlook, max_waste) }
  }
}

// Each live lane is where the plain packer would be, and each of the others couldn't have won.
pub spec fn Batch.is_racing(self, problem: Problem, seeds: Seeds, max_waste: Int?) -> Bool {
  @seeds == seeds
    and @is_between_stints(problem)
    and @has_aims_from(problem, @step)
    and every lane, seed in seeds {
      has_lane(@live, lane) or is_hopeless(problem, seed, max_waste)
    }
}

pub spec fn Batch.has_raced(self, problem: Problem, seeds: Seeds, max_waste: Int?) -> Bool {
  @is_racing(problem, seeds, max_waste) and @is_done(problem)
}

pub spec fn Batch.is_finished(self, problem: Problem) -> Bool {
  @is_between_stints(problem) and @is_done(problem)
}

// Whether the plain packer runs out of boards with this seed, or wastes more than `max_waste`.
pub spec fn is_hopeless(problem: Problem, seed: Seed, max_waste: Int?) -> Bool {
  packing = plain_packing(problem, seed) else return true
  max_waste is some(most) and packing.waste > most
}

fn Batch.start(edit self, problem: Problem, seeds: Seeds) {
  proved require @suits(problem)
  claim never panics
  claim @is_racing(problem, seeds, none)

  @seeds = proof_only(seeds)
  @tries = proof_only(range_list(0, lane_count).map(_ => first_try(problem)))
  (@step, @live) = (0, all_lanes)
  @likes = LanePreferences.new(problem, seeds)
  @boards.start_with(problem.rack)
  @open.clear()
  @aims.clear()

  shortfall = i32(problem.shortfall())
  @buying = if shortfall > 0 { @likes.buys_ahead } else { 0 }
  for lane in 0..lane_count {
    @shortfalls[lane] = if @buying & only(lane) != 0 { shortfall } else { 0 }
  }

  prove first_try(problem).boards.sum() == problem.total_size - shortfall
  prove every lane in 0..lane_count {
    course = @course(problem, lane)
    @tracks(problem, lane) and course.passes(course.after_buying_ahead(first_try(problem)))
  } by {
    @course(problem, lane).passes_its_start()
  }

  if @buying != 0 { _ = @buy_ahead(problem, 0) }
}

fn Batch.is_done(self, problem: Problem) -> Bool { @step == problem.runs.size or @live == 0 }

fn Batch.advance(edit self, problem: Problem) {
  proved require @live != 0
  proved require @is_between_stints(problem),
    @has_aims_from(problem, @step),
    @step < problem.runs.size
  claim never panics
  claim terminates
  claim @work_left(problem) < (old self).work_left(problem)
    and @notes_homes() == (old self).notes_homes()
  claim @is_between_stints(problem) and @has_aims_from(problem, @step)
  claim @only_loses_stuck_lanes(problem, old @live)

  end = min(@step + stint_steps, problem.runs.size)
  (first, drawn) = (@step, @aims.size)
  @aims.grow_to(end - first, [0; lane_count])
  @likes.fill_aims(problem, first + drawn, edit @aims[drawn..])

  @open_for(problem, problem.runs[end - 1].size)
  homeless = @place_stint(problem, end)
  @close_stint(proof_only(problem), first)
  @aims.remove_range(0, @step - first)
  prove homeless == 0 or has_lane(homeless, homeless.trailing_zeros())
  if homeless != 0 { @buy(problem, homeless) }
}

fn Batch.drop_losers(edit self, problem: Problem, outlook: Outlook, max_waste: Int) {
  proved require outlook.is_for(problem), @is_between_stints(problem)
  claim never panics
  claim @only_loses_hopeless_lanes(problem, old @live, max_waste)

  stubs = outlook.count_stubs(@boards.spans, @boards.rooms)
  each_lane(@live, lane => {
    proof { (old self).lane_shows_plain_stage(problem, lane) }
    floor = outlook.least_waste(problem, stubs, lane, @step, @boards.counts[lane])
    if floor > max_waste { @live &= ~only(lane) }
  })
}

// A taste for the emptiest board begins new ones too fast for it to pay to ignore any.
inline fn repeated(problem: Problem, taste: Taste) -> [Span] {
  problem.stock.last_items(if taste is :emptiest { 0 } else { max_repeated })
}

// Opens the boards that runs of `size` or more could go on.
simd fn Batch.open_for(edit self, problem: Problem, size: Span) {
  proved require @is_between_stints(problem)
  claim never panics
  claim @is_in_stint(problem) and @stint == Stint { first: @step, least_size: size }
  claim every lane in 0..lane_count {
    if has_lane(@live, lane) { @begun(problem, lane) == 0 }
  }

  @stint = proof_only(Stint { first: @step, least_size: size })
  least = row_of(lane => if @live & only(lane) != 0 { size } else { too_long })
  @boards.lend(least, repeated(problem, @likes.shared_taste), stint_boards, edit @open)
  least_roomy = row_of(lane => min(least[lane] + @likes.roomy[lane], too_long))
  @open.list_blocks(least_roomy, @likes.shared_taste)
}

fn Batch.close_stint(edit self, problem: ProofOnly<Problem>, first: Size) {
  proved require @is_in_stint(problem), @is_on_course(problem), first == @stint.first
  claim never panics
  claim @notes_homes() == (old self).notes_homes()
  claim @is_between_stints(problem)

  if edit @homes is some(homes) { look_up(@boards.lent, edit homes[first..@step]) }
  @boards.take_back(@open)
  prove every lane in 0..lane_count {
    if has_lane(@live, lane) { @rests(problem, lane) }
  } by {
    @boards.taking_back_ends_loan(
      old @boards,
      @open,
      (old self).loan(problem, lane),
      @try_in(lane).rooms,
    )
  }
}

// Places runs, up to the step `end` at most. If some lanes have no room for a run, it stops before
// that step, and returns them.
simd fn Batch.place_stint(edit self, problem: Problem, end: Size) -> Mask {
  proved require @can_place_until(problem, end)
  claim never panics
  claim @has_moved_on(problem, old self, result)
    and @step <= end
    and @notes_homes() == (old self).notes_homes()
  claim @is_in_stint(problem) and @is_on_course(problem) and @are_homeless(problem, result)

  match @likes.shared_taste {
    :fullest => @place_runs(problem, end, :fullest)
    :emptiest => @place_runs(problem, end, :emptiest)
    :scattered => @place_runs(problem, end, :scattered)
  }
}

inline fn Batch.place_runs(edit self, problem: Problem, end: Size, taste: Taste) -> Mask {
  proved require @can_place_until(problem, end), taste == @likes.shared_taste
  claim never panics
  claim @has_moved_on(problem, old self, result)
    and @step <= end
    and @notes_homes() == (old self).notes_homes()
  claim @is_in_stint(problem) and @is_on_course(problem) and @are_homeless(problem, result)

  var begun: Row = [0; lane_count]
  var never_snug: u16 = 0  // a size for which no lane has a snug fit
  first = @step
  prove has_lane(@live, @live.trailing_zeros())
  for step in first..end {
    invariant @notes_homes() == (old self).notes_homes() and (step > first or @tries == old @tries)
    invariant @step == step and @is_in_stint(problem) and @is_on_course(problem)
    invariant every lane in 0..lane_count {
      if has_lane(@live, lane) { @begun(problem, lane) <= begun[lane] < stint_boards }
    }

    invariant if problem.runs.get(step) is some(run) and run.size == never_snug {
      @has_no_snug_fit(run.size)
    }

    size = problem.runs[step].size
    fits = @choose_fits(problem, step, @aims[step - first], taste, size != never_snug)
    homeless = lanes_where(lane => fits.room[lane] == 0) & @live
    prove every lane in 0..lane_count {
      has_lane(homeless, lane) == (has_lane(@live, lane) and fits.room[lane] == 0)
    }

    if homeless != 0 { return homeless }

    // A lane that isn't live may have no fit.
    rests = row_of(lane => fits.room[lane].saturating_sub(size))
    @cut_fits(proof_only(problem), step, fits, rests, taste)

    // A lane may have another snug fit if it has just taken one, or has just made one.
    snug = lanes_where(lane => min(rests[lane], rests[lane] -% size) <= @likes.tolerance[lane])
    prove every lane in 0..lane_count {
      if snug & @live == 0 and has_lane(@live, lane) {
        min(rests[lane], rests[lane] -% size) > @likes.tolerance[lane]
      }
    }

    never_snug = if snug & @live == 0 { size } else { 0 }
    count_begun(edit begun, fits.room, repeated(problem, taste))

    if @buying != 0 and @buy_ahead(problem, step + 1) { never_snug = 0 }
    if lanes_where(lane => begun[lane] >= stint_boards) & @live != 0 { break }
  }

  0
}

inline fn Batch.choose_fits(
  edit self,
  problem: Problem,
  step: Size,
  aim: Row,
  taste: Taste,
  may_be_snug: Bool,
) -> Fits {
  proved require every lane in 0..lane_count { aim[lane] == @course(problem, lane).aim(step) }
  proved require @is_in_stint(problem),
    step == @step < problem.runs.size,
    taste == @likes.shared_taste
  proved require problem.runs[step].size >= @stint.least_size,
    may_be_snug or @has_no_snug_fit(problem.runs[step].size)
  proved require every lane in 0..lane_count {
    if has_lane(@live, lane) { @begun(problem, lane) < stint_boards }
  }

  claim never panics
  claim @open.has_slots(result.slot)
  claim @is_in_stint(problem)
  claim every lane in 0..lane_count {
    if has_lane(@live, lane) {
      @is_plain_fit(problem, result, lane)
        and @begun(problem, lane) == (old self).begun(problem, lane)
    }
  }

  wishes = Wishes {
    size: problem.runs[step].size,
    tolerance: @likes.tolerance,
    roomy: @likes.roomy,
    aim,
    mixer: @likes.mixers(step),
  }

  prove every lane in 0..lane_count {
    if has_lane(@live, lane) {
      wishes.of(lane) == @course(problem, lane).wish(step)
        and @open.can_choose(wishes, taste, @live, may_be_snug, lane)
    }
  }

  fits = @open.choose(wishes, taste, @live, may_be_snug)
  prove every lane in 0..lane_count {
    if has_lane(@live, lane) { @is_plain_fit(problem, fits, lane) }
  } by {
    @loan(problem, lane).best_is_open(@try_in(lane).rooms, wishes.of(lane))
  }

  fits
}

inline fn Batch.cut_fits(
  edit self,
  problem: ProofOnly<Problem>,
  step: Size,
  fits: Fits,
  rests: Row,
  taste: Taste,
) {
  spec size = problem.runs[step].size
  proved require @is_in_stint(problem),
    @is_on_course(problem),
    step == @step < problem.runs.size,
    taste == @likes.shared_taste
  proved require every lane in 0..lane_count {
    if has_lane(@live, lane) {
      @is_plain_fit(problem, fits, lane) and rests[lane] == fits.room[lane] - size
    }
  }

  proved require @open.has_slots(fits.slot), @open.row_count > 0
  claim never panics
  claim @notes_homes() == (old self).notes_homes()
  claim @step == step + 1 and @is_in_stint(problem) and @is_due_to_buy_ahead(problem)
  claim every lane in 0..lane_count {
    if has_lane(@live, lane) {
      @begun(problem, lane)
        <= (old self).begun(problem, lane)
          + Int(is_among(repeated(problem, taste), fits.room[lane]))
    }
  }

  claim @has_no_snug_fit(size) or any lane in 0..lane_count {
    has_lane(@live, lane) and min(rests[lane], rests[lane] -% size) <= @likes.tolerance[lane]
  }

  @tries = proof_only(@tries_after_cuts(fits, size))
  @open.cut(fits, rests, taste)
  if edit @homes is some(homes) { homes[step] = fits.slot }
  @step = step + 1
  prove every lane in 0..lane_count {
    course = @course(problem, lane)
    if has_lane(@live, lane) {
      @tracks(problem, lane)
        and @is_open(problem, lane)
        and course.passes(course.after_buying_ahead(@try_in(lane)))
        and @begun(problem, lane)
          <= (old self).begun(problem, lane)
            + Int(is_among(repeated(problem, taste), fits.room[lane]))
    }
  } by {
    (old self).loan(problem, lane)
      .survives_a_cut((old self).try_in(lane).rooms, fits.slot[lane], size)
    @course(problem, lane)
      .passes_after_placing((old self).try_in(lane), @boards.lent[fits.slot[lane]])
  }
}

inline fn count_begun(edit begun: Row, rooms: Row, spans: [Span]) {
  proved require spans.size <= max_repeated
  claim every lane in 0..lane_count {
    (old begun)[lane] >= stint_boards
      or begun[lane] >= (old begun)[lane] + Int(is_among(spans, rooms[lane]))
  }

  for at, span in spans {
    invariant every lane in 0..lane_count {
      (old begun)[lane] >= stint_boards
        or Int(is_among(spans[..at], rooms[lane])) <= begun[lane] - (old begun)[lane] <= at
    }

    begun = row_of(lane => if rooms[lane] == span { begun[lane] +% 1 } else { begun[lane] })
  }
}

// The lanes that are still short of wood have bought a board at every step that had stock for it.
// So they have the most boards, and the next one begins a row. Returns whether one is a snug fit.
simd fn Batch.buy_ahead(edit self, problem: Problem, step: Size) -> Bool {
  proved require @open.is_listed(), @open.row_count <= @boards.spans.size
  proved require @is_set_up(problem), @is_due_to_buy_ahead(problem), step == @step
  proved require every lane in 0..lane_count {
    if has_lane(@live, lane) { @tracks(problem, lane) }
  }

  claim never panics
  claim @is_set_up(problem) and @is_on_course(problem)
  claim every lane in 0..lane_count {
    if has_lane(@live, lane) and (old self).rests(problem, lane) { @rests(problem, lane) }
  }

  claim if (old self).is_in_stint(problem) {
    @is_in_stint(problem)
      and (every lane in 0..lane_count {
        if has_lane(@live, lane) { @begun(problem, lane) == (old self).begun(problem, lane) }
      })
      and if problem.runs.get(step) is some(next) and (old self).has_no_snug_fit(next.size) {
        result or @has_no_snug_fit(next.size)
      }
  }

  run = problem.runs.get(step) else return false
  wanted = @likes.new_boards(problem, @boards.spans.size, run.size) else return false
  spans = row_of(lane => if @shortfalls[lane] > 0 { wanted[lane] } else { 0 })
  prove every lane in 0..lane_count {
    if has_lane(@live, lane) {
      spans[lane] <= max_room
        and @tries_after_buying(spans)[lane]
          == @course(problem, lane).after_buying_ahead(@try_in(lane))
    }
  } by {
    unfold @course(problem, lane).offer(@boards.spans.size, step)
  }

  @tries = proof_only(@tries_after_buying(spans))
  @boards.add_lent(spans, @open.row_count)
  @open.push(spans, @likes.shared_taste)
  for lane in 0..lane_count { @shortfalls[lane] -= i32(spans[lane]) }
  @buying = lanes_where(lane => @shortfalls[lane] > 0)
  prove every lane in 0..lane_count {
    if has_lane(@live, lane) {
      @boards.has_gained(old @boards, lane, spans[lane]) and @tracks(problem, lane)
    }
  }

  prove every lane in 0..lane_count {
    if has_lane(@live, lane) and (old self).is_in_stint(problem) {
      @is_open(problem, lane) and @begun(problem, lane) == (old self).begun(problem, lane)
    }
  } by {
    loan = (old self).loan(problem, lane)
    loan.survives_a_new_row(
      (old self).try_in(lane).rooms,
      @boards.rooms,
      u16(old @boards.spans.size),
      spans[lane],
    )
    prove @loan(problem, lane).lent == loan.lent + [u16(old @boards.spans.size)]
  }

  any_lane(lane => spans[lane] -% run.size <= @likes.tolerance[lane])
}

// Gives each of `lanes` a new board that can hold the next run.
simd fn Batch.buy(edit self, problem: Problem, lanes: Mask) {
  proved require @is_between_stints(problem), @are_homeless(problem, lanes)
  claim never panics
  claim terminates
  claim if (old self).all_have_room_but(problem, lanes) { @all_have_room_but(problem, 0) }
  claim @is_between_stints(problem) and @only_loses_stuck_lanes(problem, old @live)

  var waiting = lanes
  while waiting != 0 {
    invariant @is_between_stints(problem) and @are_homeless(problem, waiting)
    invariant if (old self).all_have_room_but(problem, lanes) {
      @all_have_room_but(problem, waiting)
    }

    decreases waiting

    prove has_lane(waiting, waiting.trailing_zeros())
    place = @boards.counts[waiting.trailing_zeros()]
    wanted = @likes.new_boards(problem, place, problem.runs[@step].size) else break
    buyers = waiting & lanes_where(lane => @boards.counts[lane] == place)
    prove every lane in 0..lane_count {
      has_lane(buyers, lane) == (has_lane(waiting, lane) and @boards.counts[lane] == place)
    }

    spans = row_of(lane => if buyers & only(lane) != 0 { wanted[lane] } else { 0 })
    prove every lane in 0..lane_count {
      if has_lane(buyers, lane) {
        @course(problem, lane).passes(@tries_after_buying(spans)[lane])
          and @course(problem, lane).has_room(@tries_after_buying(spans)[lane])
          and place < most_boards(problem, @step + 1)
      } else {
        spans[lane] == 0
      }
    } by {
      if has_lane(buyers, lane) {
        unfold @course(problem, lane).offer(place, @step)
        @course(problem, lane).passes_after_buying(@try_in(lane))
      }
    }

    prove place < most_boards(problem, @step + 1)
    @tries = proof_only(@tries_after_buying(spans))
    @boards.add(place, spans)
    waiting &= ~buyers
  }

  prove every lane in 0..lane_count {
    if has_lane(waiting, lane) { plain_packing(problem, @seeds[lane]) is none }
  } by {
    @course(problem, lane).passes_after_buying(@try_in(lane))
  }

  @live &= ~waiting
}

// `bought` is the whole length of the new boards that were used.
pub data Cost { waste: Int, bought: Int }

// Returns each lane's cost, or none if it ran out of boards or was given up.
pub fn Batch.costs(self, problem: Problem) -> List<Cost?> {
  proved require @is_finished(problem)
  claim never panics
  claim result.size == lane_count and every lane, outcome in result {
    if outcome is some(found) {
      has_lane(@live, lane) and is_plain_cost(problem, @seeds[lane], found)
    } else {
      not has_lane(@live, lane)
    }
  }

  blade = u16(problem.shop.blade)
  first_new = problem.rack.size
  kept_room = u16(problem.shop.keep + problem.shop.blade)
  ends = u16(2 * problem.trim)
  (spans, rooms) = (@boards.spans, @boards.rooms)
  from_rack = used_length(spans, rooms, 0, first_new, blade, kept_room, 0)
  from_stock = used_length(spans, rooms, first_new, spans.size, blade, kept_room, ends)
  stranded = stranded_scrap(problem, rooms)
  bought = used_length(spans, rooms, first_new, spans.size, blade, u16.max_value(), ends)
  prove every lane in 0..lane_count {
    if has_lane(@live, lane) {
      is_plain_cost(problem, @seeds[lane], Cost {
        waste: from_rack[lane] + from_stock[lane] + stranded[lane] - problem.total_length,
        bought: bought[lane],
      })
    }
  } by {
    @lane_ends_as_plain(problem, lane)
  }

  List.filled_by(lane_count, lane => {
    taken = Int(from_rack[lane]) + from_stock[lane] + stranded[lane]
    cost = Cost { waste: taken - problem.total_length, bought: bought[lane] }
    if @live & only(lane) == 0 { none } else { some(cost) }
  })
}

pub spec fn is_plain_cost(problem: Problem, seed: Seed, cost: Cost) -> Bool {
  plain_packing(problem, seed) is some(packing)
    and cost.waste == packing.waste
    and cost.bought == total_bought(problem, packing, packing.boards.size)
}

// Adds up the lengths of the boards in `first..until` that were cut, each with `ends` of trim, less
// the offcuts of those whose room is at least `kept_room`.
simd fn used_length(
  boards: [Row],
  rooms: [Row],
  first: Size,
  until: Size,
  blade: u16,
  kept_room: u16,
  ends: u16,
) -> [u32; lane_count] {
  proved require until <= boards.size <= u16.max_value()
  claim every lane in 0..lane_count {
    result[lane] == used_between(boards, rooms, lane, first, until, blade, kept_room, ends)
  }

  var total = [u32(0); lane_count]
  for place in first..until {
    spans = boards[place]
    row = rooms[place]
    for lane in 0..lane_count {
      // A span and a room both have one blade added. Nothing wraps: a room is at most its span, and
      // there are fewer than 2^16 boards.
      room = row[lane]
      spared = if room >= kept_room { room } else { blade }
      used = if room == spans[lane] { 0 } else { spans[lane] -% spared +% ends }
      total[lane] = total[lane] +% u32(used)
    }
  }

  total
}

// Adds up the clear stretches that have no piece and are too short to keep, on each cut leftover.
simd fn stranded_scrap(problem: Problem, rooms: [Row]) -> [u32; lane_count] {
  proved require problem.rack.size <= rooms.size
  claim never panics
  claim every lane in 0..lane_count {
    result[lane] == stranded_in(rooms, lane, problem, problem.leftovers.size)
  }

  var total = [u32(0); lane_count]
  for at, clear in problem.leftovers {
    invariant every lane in 0..lane_count {
      total[lane]
        == stranded_in(rooms, lane, problem, at)
        <= places_before(problem.leftovers, at) * max_length
    }

    if clear.stretches.size < 2 { continue }
    var is_cut: Row = [0; lane_count], scrap = [u32(0); lane_count]
    for number, part in clear.stretches {
      invariant every lane in 0..lane_count {
        scrap[lane] == scrap_in(rooms, lane, problem, clear, number)
          and (is_cut[lane] != 0) == is_cut_in(rooms, lane, problem, clear, number)
      }

      (span, row) = (problem.rack[clear.first + number], rooms[clear.first + number])
      short = if part.length() < problem.shop.keep { u32(part.length()) } else { 0 }
      is_cut = row_of(lane => if row[lane] == span { is_cut[lane] } else { 1 })
      for lane in 0..lane_count {
        scrap[lane] += if row[lane] == span { short } else { 0 }
      }
    }

    for lane in 0..lane_count {
      total[lane] += if is_cut[lane] == 0 { 0 } else { scrap[lane] }
    }
  }

  total
}

pub fn Batch.packing(self, problem: Problem, lane: Lane) -> Packing? {
  proved require @notes_homes()
  proved require @is_finished(problem)
  claim never panics
  claim if has_lane(@live, lane) {
    result == plain_packing(problem, @seeds[lane])
  } else {
    result is none
  }

  proof if has_lane(@live, lane) { @lane_ends_as_plain(problem, lane) }
  cost = try @costs(problem)[lane]
  homes = @homes else panic("only `pack` notes where the runs go")
  Packing {
    waste: cost.waste,
    boards: @boards.spans[..@boards.counts[lane]].map(row => row[lane]),
    homes: homes.map(row => row[lane]),
  }
}
