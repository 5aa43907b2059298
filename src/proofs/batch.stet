// How a batch's rows stand for its live lanes' tries, between stints and during one.
part of lanes

spec fn Batch.try_in(self, lane: Lane) -> Try {
  @tries.get(lane) else Try { boards: [], rooms: [], homes: [] }
}

spec fn Batch.course(self, problem: Problem, lane: Lane) -> Course {
  course_of(problem, @seeds[lane])
}

spec fn Batch.is_set_up(self, problem: Problem) -> Bool {
  @likes.is_for(problem)
    and (every lane in 0..lane_count { @likes.courses[lane] == @course(problem, lane) })
    and @boards.is_padded()
    and @step <= problem.runs.size
    and problem.rack.size <= @boards.spans.size <= problem.rack.size + @step + 1
    and @suits(problem)
}

pub spec fn Batch.suits(self, problem: Problem) -> Bool {
  homes = @homes else return true
  homes.size == problem.runs.size
}

pub spec fn Batch.notes_homes(self) -> Bool { @homes is not none }

spec fn Batch.has_aims_from(self, problem: Problem, first: Int) -> Bool {
  first + @aims.size <= problem.runs.size and every at, row in @aims {
    every lane in 0..lane_count { row[lane] == @course(problem, lane).aim(first + at) }
  }
}

// Whether a lane has its try's boards, and knows how much wood it's short of.
spec fn Batch.tracks(self, problem: Problem, lane: Lane) -> Bool {
  so_far = @try_in(lane)
  @boards.is_tidy(lane)
    and @boards.spans_of(lane) == so_far.boards
    and so_far.rooms.size == so_far.boards.size
    and so_far.homes.size == @step
    and if @course(problem, lane).is_short(so_far) {
      @shortfalls[lane] == problem.total_size - so_far.boards.sum()
        and has_lane(@buying, lane)
        and @boards.counts[lane] == @boards.spans.size
    } else {
      @shortfalls[lane] <= 0
    }
}

spec fn Batch.has_homes(self, lane: Lane, until: Int) -> Bool {
  if @homes is some(homes) {
    every step in 0..until {
      cell(homes, step, lane) == or_zero(@try_in(lane).homes, step)
    }
  } else {
    true
  }
}

spec fn Batch.is_on_course(self, problem: Problem) -> Bool {
  every lane in 0..lane_count {
    if has_lane(@live, lane) { @course(problem, lane).passes(@try_in(lane)) }
  }
}

spec fn Batch.is_due_to_buy_ahead(self, problem: Problem) -> Bool {
  @boards.spans.size <= problem.rack.size + @step and every lane in 0..lane_count {
    course = @course(problem, lane)
    if has_lane(@live, lane) { course.passes(course.after_buying_ahead(@try_in(lane))) }
  }
}

spec fn Batch.rests(self, problem: Problem, lane: Lane) -> Bool {
  @tracks(problem, lane)
    and @boards.rooms_of(lane) == @try_in(lane).rooms
    and @has_homes(lane, @step)
}

spec fn Batch.is_between_stints(self, problem: Problem) -> Bool {
  @is_set_up(problem) and @is_on_course(problem) and every lane in 0..lane_count {
    if has_lane(@live, lane) { @rests(problem, lane) }
  }
}

// A stint's first step, and the size of its shortest run.
spec data Stint { first: Int, least_size: Int }

spec fn Batch.loan(self, problem: Problem, lane: Lane) -> Loan {
  @boards.loan(@open, lane, @stint.least_size, repeated(problem, @likes.shared_taste), stint_boards)
}

spec fn Batch.begun(self, problem: Problem, lane: Lane) -> Int {
  @loan(problem, lane).begun(@try_in(lane).rooms)
}

spec fn Batch.has_open_homes(self, lane: Lane) -> Bool {
  homes = @homes else return true
  every step in @stint.first..@step {
    slot = cell(homes, step, lane)
    slot < @open.row_count
      and @boards.lent.get(slot) is some(home)
      and home == or_zero(@try_in(lane).homes, step)
  }
}

spec fn Batch.is_open(self, problem: Problem, lane: Lane) -> Bool {
  @open.is_ready(lane, @likes.shared_taste)
    and @open.floor[lane] == min(@stint.least_size + @likes.roomy[lane], too_long)
    and @loan(problem, lane).shows(@try_in(lane).rooms)
    and @has_homes(lane, @stint.first)
    and @has_open_homes(lane)
}

spec fn Batch.has_noted_slots(self) -> Bool {
  homes = @homes else return true
  every step, slots in homes {
    if @stint.first <= step < @step { @open.row_count > 0 and @open.has_slots(slots) }
  }
}

spec fn Batch.is_in_stint(self, problem: Problem) -> Bool {
  @is_set_up(problem)
    and @boards.has_lent(@open.row_count)
    and @open.is_listed()
    and @has_noted_slots()
    and 0 <= @stint.first <= @step
    and every lane in 0..lane_count {
      if has_lane(@live, lane) { @tracks(problem, lane) and @is_open(problem, lane) }
    }
}

spec fn Batch.can_place_until(self, problem: Problem, end: Int) -> Bool {
  @is_in_stint(problem)
    and @is_on_course(problem)
    and @has_aims_from(problem, @step)
    and @live != 0
    and @step < end <= min(problem.runs.size, @step + @aims.size)
    and @stint.least_size == problem.runs[end - 1].size
    and every lane in 0..lane_count {
      if has_lane(@live, lane) { @begun(problem, lane) == 0 }
    }
}

// Whether `lanes` are all live, and have no room for their next run.
spec fn Batch.are_homeless(self, problem: Problem, lanes: Mask) -> Bool {
  every lane in 0..lane_count {
    if has_lane(lanes, lane) {
      has_lane(@live, lane)
        and @step < problem.runs.size
        and not @course(problem, lane).has_room(@try_in(lane))
    }
  }
}

spec fn Batch.all_have_room_but(self, problem: Problem, homeless: Mask) -> Bool {
  every lane in 0..lane_count {
    if has_lane(@live, lane) {
      has_lane(homeless, lane) or @course(problem, lane).has_room(@try_in(lane))
    }
  }
}

// A stint places a run, or else finds all the lanes that need a board for it.
spec fn Batch.has_moved_on(self, problem: Problem, before: Batch, homeless: Mask) -> Bool {
  @step > before.step
    or (@step == before.step
      and @tries == before.tries
      and homeless != 0
      and @all_have_room_but(problem, homeless))
}

spec fn Batch.work_left(self, problem: Problem) -> Int {
  2 * max(problem.runs.size - @step, 0) + Int(not @all_have_room_but(problem, 0))
}

spec fn Batch.has_no_snug_fit(self, size: Int) -> Bool {
  every lane in 0..lane_count {
    if has_lane(@live, lane) {
      every room in @open.column(lane) {
        not (size <= room <= min(size + @likes.tolerance[lane], max_room))
      }
    }
  }
}

// Whether a lane's fit is the board that the plain packer would choose.
spec fn Batch.is_plain_fit(self, problem: Problem, fits: Fits, lane: Lane) -> Bool {
  require @step < problem.runs.size

  (course, rooms) = (@course(problem, lane), @try_in(lane).rooms)
  if fits.room[lane] == 0 { return not course.has_room(@try_in(lane)) }
  @open.is_best(fits, course.wish(@step), lane, @likes.shared_taste)
    and @boards.lent.get(fits.slot[lane]) is some(home)
    and course.wish(@step).prefers(rooms, home)
    and rooms[home] == fits.room[lane]
}

spec fn Batch.tries_after_cuts(self, fits: Fits, size: Int) -> [Try] {
  range_list(0, lane_count)
    .map(lane => @try_in(lane).with_run(@boards.lent.get(fits.slot[lane]) else 0, size))
}

spec fn Batch.tries_after_buying(self, spans: Row) -> [Try] {
  range_list(0, lane_count).map(lane => if spans[lane] == 0 {
    @try_in(lane)
  } else {
    @try_in(lane).with_board(spans[lane])
  })
}

// The lanes that are lost on the way to `self` are those whose boards run out.
spec fn Batch.only_loses_stuck_lanes(self, problem: Problem, was_live: Mask) -> Bool {
  every lane in 0..lane_count {
    if has_lane(was_live, lane) and not has_lane(@live, lane) {
      plain_packing(problem, @seeds[lane]) is none
    }
  }
}

spec fn Batch.only_loses_hopeless_lanes(
  self,
  problem: Problem,
  was_live: Mask,
  max_waste: Int,
) -> Bool {
  every lane in 0..lane_count {
    if has_lane(@live, lane) {
      has_lane(was_live, lane)
    } else {
      not has_lane(was_live, lane) or is_hopeless(problem, @seeds[lane], max_waste)
    }
  }
}

proof fn Batch.lane_shows_plain_stage(self, problem: Problem, lane: Lane) {
  require @rests(problem, lane), @course(problem, lane).passes(@try_in(lane)), @is_set_up(problem)
  claim if plain_packing(problem, @seeds[lane]) is some(packing) {
    stage = Stage { problem, packing, step: @step, board_count: @boards.counts[lane] }
    stage.is_at(problem, @step, @boards.counts[lane])
      and shows(@boards.spans, @boards.rooms, lane, stage)
  }

  @course(problem, lane).passes_stages(@try_in(lane), plain_packing(problem, @seeds[lane]))
  prove every place in 0..@boards.counts[lane] {
    @boards.spans[place][lane] == @try_in(lane).boards[place]
      and @boards.rooms[place][lane] == @try_in(lane).rooms[place]
  }
}

spec fn used_between(
  spans: [Row],
  rooms: [Row],
  lane: Lane,
  from: Int,
  until: Int,
  blade: u16,
  kept_room: u16,
  ends: u16,
) -> Int {
  decreases max(until - from, 0)
  claim 0 <= result <= max(until - from, 0) * u16.max_value()

  if until <= from { return 0 }
  (span, room) = (cell(spans, until - 1, lane), cell(rooms, until - 1, lane))
  spared = if room >= kept_room { room } else { blade }
  used_between(spans, rooms, lane, from, until - 1, blade, kept_room, ends)
    + if room == span { 0 } else { span -% spared +% ends }
}

// What a lane's first `until` rows say was taken from its boards, and was bought.
spec fn taken_in(spans: [Row], rooms: [Row], lane: Lane, problem: Problem, until: Int) -> Int {
  (blade, first_new) = (u16(problem.shop.blade), problem.rack.size)
  kept_room = u16(problem.shop.keep + blade)
  used_between(spans, rooms, lane, 0, min(until, first_new), blade, kept_room, 0)
    + used_between(spans, rooms, lane, first_new, until, blade, kept_room, u16(2 * problem.trim))
}

spec fn bought_in(spans: [Row], rooms: [Row], lane: Lane, problem: Problem, until: Int) -> Int {
  (blade, ends) = (u16(problem.shop.blade), u16(2 * problem.trim))
  used_between(spans, rooms, lane, problem.rack.size, until, blade, u16.max_value(), ends)
}

proof fn rows_add_up(
  spans: [Row],
  rooms: [Row],
  lane: Lane,
  problem: Problem,
  packing: Packing,
  until: Int,
) {
  spec count = min(until, packing.boards.size)

  require until >= 0, soundness.is_sound(problem, packing)
  require every place in 0..until {
    cell(spans, place, lane) == soundness.span_at(packing, place)
      and cell(rooms, place, lane) == soundness.final_room(problem, packing, place)
  }

  claim taken_in(spans, rooms, lane, problem, until) == total_taken(problem, packing, count)
  claim bought_in(spans, rooms, lane, problem, until) == total_bought(problem, packing, count)

  if until > 0 { rows_add_up(spans, rooms, lane, problem, packing, until - 1) }
}

spec fn is_whole_in(rooms: [Row], lane: Lane, problem: Problem, place: Int) -> Bool {
  problem.rack.get(place) is some(span) and cell(rooms, place, lane) == span
}

// These two are about a leftover's first `count` stretches.
spec fn is_cut_in(
  rooms: [Row],
  lane: Lane,
  problem: Problem,
  clear: ClearWood,
  count: Int,
) -> Bool {
  count > 0
    and (is_cut_in(rooms, lane, problem, clear, count - 1)
      or not is_whole_in(rooms, lane, problem, clear.first + count - 1))
}

spec fn scrap_in(rooms: [Row], lane: Lane, problem: Problem, clear: ClearWood, count: Int) -> Int {
  claim 0 <= result <= max(count, 0) * max_length

  part = clear.stretches.get(count - 1) else return 0
  is_whole = is_whole_in(rooms, lane, problem, clear.first + count - 1)
  scrap_in(rooms, lane, problem, clear, count - 1)
    + if is_whole and part.length() < problem.shop.keep { part.length() } else { 0 }
}

// What a lane's rows say is stranded on the first `count` leftovers.
spec fn stranded_in(rooms: [Row], lane: Lane, problem: Problem, count: Int) -> Int {
  clear = problem.leftovers.get(count - 1) else return 0
  size = clear.stretches.size
  is_cut = size > 1 and is_cut_in(rooms, lane, problem, clear, size)
  stranded_in(rooms, lane, problem, count - 1)
    + if is_cut { scrap_in(rooms, lane, problem, clear, size) } else { 0 }
}

spec fn shows_whole_boards(rooms: [Row], lane: Lane, problem: Problem, homes: [Int]) -> Bool {
  every place in 0..problem.rack.size {
    is_whole_in(rooms, lane, problem, place) == (load(problem.runs, homes, place) == 0)
  }
}

proof fn rows_show_scrap(
  rooms: [Row],
  lane: Lane,
  problem: Problem,
  homes: [Int],
  clear: ClearWood,
  count: Int,
) {
  require shows_whole_boards(rooms, lane, problem, homes)
  require 0 <= count <= clear.stretches.size, clear.end() <= problem.rack.size
  claim scrap_in(rooms, lane, problem, clear, count)
    == short_and_whole(problem, homes, clear, count)
  claim is_cut_in(rooms, lane, problem, clear, count)
    == has_piece(problem, homes, clear.first, clear.first + count)

  if count > 0 {
    rows_show_scrap(rooms, lane, problem, homes, clear, count - 1)
  }
}

proof fn rows_show_stranded(rooms: [Row], lane: Lane, problem: Problem, homes: [Int], count: Int) {
  require shows_whole_boards(rooms, lane, problem, homes), 0 <= count <= problem.leftovers.size
  claim stranded_in(rooms, lane, problem, count) == total_stranded(problem, homes, count)

  if count > 0 {
    clear = problem.leftovers[count - 1]
    rows_show_stranded(rooms, lane, problem, homes, count - 1)
    rows_show_scrap(rooms, lane, problem, homes, clear, clear.stretches.size)
  }
}

proof fn Batch.lane_ends_as_plain(self, problem: Problem, lane: Lane) {
  spec (spans, rooms) = (@boards.spans, @boards.rooms)

  require @is_finished(problem), has_lane(@live, lane)

  claim plain_packing(problem, @seeds[lane]) is some(packing)
    and @try_in(lane).is_like(packing)
    and taken_in(spans, rooms, lane, problem, spans.size)
        + stranded_in(rooms, lane, problem, problem.leftovers.size)
      == packing.waste + problem.total_length
    and bought_in(spans, rooms, lane, problem, spans.size)
      == total_bought(problem, packing, packing.boards.size)

  @course(problem, lane).passes_stages(@try_in(lane), plain_packing(problem, @seeds[lane]))
  prove every place in 0..@boards.counts[lane] {
    cell(spans, place, lane) == @try_in(lane).boards[place]
      and cell(rooms, place, lane) == @try_in(lane).rooms[place]
  }

  if plain_packing(problem, @seeds[lane]) is some(packing) {
    rows_add_up(spans, rooms, lane, problem, packing, spans.size)
    rows_show_stranded(rooms, lane, problem, packing.homes, problem.leftovers.size)
  }
}
