// A sound packing as it stood before one of its steps, and what that says about its waste. These
// lemmas are the reasons for the floor in ../outlook.stet.
import ../problem { Packing, Problem, Run }
import ../soundness { final_room, is_sound, load, size_at, span_at, taken_from }

pub spec data Stage { problem: Problem, packing: Packing, step: Int, board_count: Int }

pub spec fn Stage.is_valid(self) -> Bool {
  is_sound(@problem, @packing)
    and 0 <= @step <= @problem.runs.size
    and @problem.rack.size <= @board_count <= @packing.boards.size
    and every earlier in 0..@step { @packing.homes[earlier] < @board_count }
}

pub spec fn Stage.is_at(self, problem: Problem, step: Int, board_count: Int) -> Bool {
  @problem == problem and @step == step and @board_count == board_count and @is_valid()
}

pub spec fn Stage.home(self, step: Int) -> Int {
  if 0 <= step < @packing.homes.size { @packing.homes[step] } else { -1 }
}

pub spec fn Stage.load_before(self, step: Int, place: Int) -> Int {
  if 0 <= step <= @packing.homes.size {
    load(@problem.runs, @packing.homes[..step], place)
  } else {
    0
  }
}

pub spec fn Stage.room(self, place: Int) -> Int {
  span_at(@packing, place) - @load_before(@step, place)
}

// Whether a board has been cut, and has less room than `end`.
pub spec fn Stage.is_stub(self, place: Int, end: Int) -> Bool {
  @load_before(@step, place) > 0 and @room(place) < end
}

pub spec fn Stage.stub_count(self, end: Int) -> Int {
  range_list(0, @packing.boards.size).count(place => @is_stub(place, end))
}

pub spec fn Stage.stub_total(self, end: Int) -> Int {
  range_list(0, @packing.boards.size)
    .sum(place => if @is_stub(place, end) { @room(place) } else { 0 })
}

// How many runs will go on those stubs before the step `until`, and their total size.
pub spec fn Stage.added_count(self, end: Int, until: Int) -> Int {
  range_list(@step, until).count(step => @is_stub(@home(step), end))
}

pub spec fn Stage.added_size(self, end: Int, until: Int) -> Int {
  range_list(@step, until)
    .sum(step => if @is_stub(@home(step), end) { size_at(@problem.runs, step) } else { 0 })
}

// The room that those stubs will still have when the packing is done.
pub spec fn Stage.lost_room(self, end: Int) -> Int {
  @stub_total(end) - @added_size(end, @problem.runs.size)
}

pub spec fn size_between(runs: [Run], from: Int, until: Int) -> Int {
  claim result >= 0

  range_list(from, until).sum(step => size_at(runs, step))
}

pub proof fn size_splits(runs: [Run], from: Int, middle: Int, until: Int) {
  require from <= middle <= until
  claim size_between(runs, from, until)
    == size_between(runs, from, middle) + size_between(runs, middle, until)
}

proof fn Stage.load_grows(self, from: Int, until: Int, place: Int) {
  require 0 <= from <= until <= @packing.homes.size
  claim @load_before(from, place) <= @load_before(until, place)

  if from < until { @load_grows(from, until - 1, place) }
}

pub proof fn Stage.has_no_stubs_below_zero(self) {
  require @is_valid()
  claim @stub_count(0) == 0 and @lost_room(0) == 0

  prove every place in 0..@packing.boards.size { not @is_stub(place, 0) }
}

// A run fits in what's left of its board.
proof fn Stage.run_fits(self, step: Int) {
  require @is_valid(), @step <= step < @problem.runs.size
  claim @load_before(@step, @home(step)) <= @load_before(step, @home(step))
  claim @load_before(step, @home(step)) + size_at(@problem.runs, step)
    <= span_at(@packing, @home(step))
}

// What some boards gain can be added up by board, or by run.
proof fn Stage.gains_add_up(self, from: Int, until: Int, is_chosen: fn(Int) -> Bool) {
  require @is_valid(), 0 <= from <= until <= @problem.runs.size
  claim range_list(0, @packing.boards.size).sum(place => if is_chosen(place) {
    @load_before(until, place) - @load_before(from, place)
  } else {
    0
  })
    == range_list(from, until)
      .sum(step => if is_chosen(@home(step)) { size_at(@problem.runs, step) } else { 0 })

  if from < until {
    @gains_add_up(from, until - 1, is_chosen)
    sum_differs_at(
      range_list(0, @packing.boards.size),
      @home(until - 1),
      place => if is_chosen(place) {
        @load_before(until, place) - @load_before(from, place)
      } else {
        0
      },
      place => if is_chosen(place) {
        @load_before(until - 1, place) - @load_before(from, place)
      } else {
        0
      },
    )
  }
}

// Whether a board's waste may be less than its room and a blade for each piece.
spec fn Stage.may_save_cut(self, place: Int) -> Bool {
  @load_before(@problem.runs.size, place) > 0
    and (place < @board_count or final_room(@problem, @packing, place) < @problem.shop.blade)
}

pub spec fn Stage.saved_cuts(self) -> Int {
  range_list(0, @packing.boards.size).count(place => @may_save_cut(place))
}

pub proof fn Stage.waste_has_floor(self, end: Int) {
  require @is_valid(), end <= @problem.shop.keep + @problem.shop.blade
  claim @packing.waste
    >= @problem.total_size
      - @problem.total_length
      + @lost_room(end)
      - @saved_cuts() * @problem.shop.blade

  @taken_has_floor(end, @packing.boards.size)
  @gains_add_up(0, @problem.runs.size, _ => true)
  @gains_add_up(@step, @problem.runs.size, place => @is_stub(place, end))
  prove @problem.total_size == size_between(@problem.runs, 0, @problem.runs.size)
}

proof fn Stage.taken_has_floor(self, end: Int, count: Int) {
  spec places = range_list(0, count)
  spec last = @problem.runs.size

  require @is_valid(),
    end <= @problem.shop.keep + @problem.shop.blade,
    0 <= count <= @packing.boards.size

  claim soundness.total_taken(@problem, @packing, count)
    >= places.sum(place => @load_before(last, place))
      + places.sum(place => if @is_stub(place, end) { @room(place) } else { 0 })
      - places.sum(place => if @is_stub(place, end) {
        @load_before(last, place) - @load_before(@step, place)
      } else {
        0
      })
      - places.count(place => @may_save_cut(place)) * @problem.shop.blade

  if count > 0 {
    @taken_has_floor(end, count - 1)
    @load_grows(@step, last, count - 1)
  }
}

// Each run cuts at most one more board.
proof fn Stage.few_are_cut(self, until: Int) {
  require @is_valid(), 0 <= until <= @problem.runs.size
  claim range_list(0, @packing.boards.size).count(place => @load_before(until, place) > 0) <= until

  if until > 0 {
    @few_are_cut(until - 1)
    count_differs_at(
      range_list(0, @packing.boards.size),
      @home(until - 1),
      place => @load_before(until, place) > 0,
      place => @load_before(until - 1, place) > 0,
    )
  }
}

// A new board only saves a cut once it holds more than the shortest stock's length.
proof fn Stage.few_are_filled(self, shortest: Int, count: Int) {
  require @is_valid(), 0 <= count <= @packing.boards.size, shortest > 0
  require every span in @problem.stock { shortest <= span - @problem.shop.blade }
  claim (range_list(0, count).count(place => @may_save_cut(place)) - min(count, @board_count))
      * shortest
    <= range_list(0, count)
      .sum(place => @load_before(@problem.runs.size, place) - @load_before(@step, place))

  if count > 0 {
    @few_are_filled(shortest, count - 1)
    @load_grows(@step, @problem.runs.size, count - 1)
  }
}

pub proof fn Stage.few_cuts_are_saved(self) {
  require @is_valid()
  claim @saved_cuts() <= @problem.runs.size
  claim @saved_cuts()
    <= @board_count
      + if @problem.stock.first() is some(shortest) {
        size_between(@problem.runs, @step, @problem.runs.size) / (shortest - @problem.shop.blade)
      } else {
        0
      }

  @few_are_cut(@problem.runs.size)
  @gains_add_up(@step, @problem.runs.size, _ => true)
  if @problem.stock.first() is some(shortest) {
    @few_are_filled(shortest - @problem.shop.blade, @packing.boards.size)
  } else {
    prove @packing.boards.size == @board_count
  }
}

// The runs before `first` are too long for stubs below `end`.
pub spec fn are_too_long(runs: [Run], first: Int, end: Int) -> Bool {
  0 <= first <= runs.size and every step in 0..first { runs[step].size >= end }
}

pub proof fn Stage.only_short_runs_are_added(self, end: Int, first: Int, until: Int) {
  require @is_valid(), are_too_long(@problem.runs, first, end), @step <= until <= @problem.runs.size
  claim @added_size(end, until) <= size_between(@problem.runs, max(@step, first), until)

  if @step < until {
    @only_short_runs_are_added(end, first, until - 1)
    @run_fits(until - 1)
  }
}

// A stub below `end` has no room for two runs.
pub spec fn holds_one_run(runs: [Run], end: Int) -> Bool {
  every run in runs { end <= 2 * run.size }
}

proof fn Stage.gains_whole_runs(self, top: Int, until: Int, place: Int) {
  spec gain = @load_before(until, place) - @load_before(@step, place)

  require @is_valid(), holds_one_run(@problem.runs, top), @step <= until <= @problem.runs.size

  claim gain == 0 or (gain > 0 and 2 * gain >= top)

  if @step < until { @gains_whole_runs(top, until - 1, place) }
}

spec fn Stage.has_gained(self, low: Int, top: Int, until: Int, place: Int) -> Bool {
  @is_stub(place, top)
    and not @is_stub(place, low)
    and @load_before(until, place) > @load_before(@step, place)
}

// Each run that's too long for the stubs below `low` uses up a stub above them.
proof fn Stage.each_run_takes_a_stub(self, low: Int, top: Int, until: Int) {
  require @is_valid(), holds_one_run(@problem.runs, top), @step <= until
  require until == @step or are_too_long(@problem.runs, until, low)
  claim @added_count(top, until)
    == range_list(0, @packing.boards.size).count(place => @has_gained(low, top, until, place))

  if @step < until {
    @each_run_takes_a_stub(low, top, until - 1)
    @run_fits(until - 1)
    @gains_whole_runs(top, until - 1, @home(until - 1))
    count_differs_at(
      range_list(0, @packing.boards.size),
      @home(until - 1),
      place => @has_gained(low, top, until, place),
      place => @has_gained(low, top, until - 1, place),
    )
  }
}

// Say that `count` runs before `until` are picked for the stubs, and have a total of `size`. That
// pick leads if the packing can't catch up, even with the longest runs that it has left.
pub spec fn Stage.is_led_by(self, top: Int, until: Int, count: Int, size: Int) -> Bool {
  opaque
  behind = count - @added_count(top, until)
  @step <= until <= @problem.runs.size
    and behind >= 0
    and @added_size(top, until) + behind * size_at(@problem.runs, until) <= size
}

proof fn Stage.leads_after_one_run(self, top: Int, step: Int, count: Int, size: Int) {
  require 0 <= step < @problem.runs.size, @is_led_by(top, step, count, size)
  claim if @added_count(top, step + 1) <= count { @is_led_by(top, step + 1, count, size) }
  claim @is_led_by(top, step + 1, count + 1, size + size_at(@problem.runs, step))

  this = size_at(@problem.runs, step)
  behind = count - @added_count(top, step + 1)
  prove @added_size(top, step + 1) + behind * this <= size
}

// A pick keeps its lead if it passes over runs that are too long for the stubs that it has left.
pub proof fn Stage.leads_after_skipping(
  self,
  low: Int,
  top: Int,
  from: Int,
  until: Int,
  size: Int,
) {
  spec count = @stub_count(top) - @stub_count(low)

  require @is_valid(), holds_one_run(@problem.runs, top), low <= top, @step <= from <= until
  require from == until or are_too_long(@problem.runs, until, low)
  require @is_led_by(top, from, count, size)

  claim @is_led_by(top, until, count, size)

  if from < until {
    @leads_after_skipping(low, top, from, until - 1, size)
    @each_run_takes_a_stub(low, top, until)
    @leads_after_one_run(top, until - 1, count, size)
  }
}

// It also keeps its lead if it takes the next `more` runs, or all that there are.
pub proof fn Stage.leads_after_taking(self, top: Int, from: Int, more: Int, count: Int, size: Int) {
  spec until = min(from + more, @problem.runs.size)

  require more >= 0, 0 <= from <= @problem.runs.size, @is_led_by(top, from, count, size)

  claim @is_led_by(top, until, count + more, size + size_between(@problem.runs, from, until))

  if more > 0 {
    @leads_after_taking(top, from, more - 1, count, size)
    if from + more <= @problem.runs.size {
      @leads_after_one_run(
        top,
        until - 1,
        count + more - 1,
        size + size_between(@problem.runs, from, until - 1),
      )
    }
  }
}
