// The course that one seed takes, as a model. Each packer is proved to follow it, and that's why
// they agree.
import ../plain
import ../preferences { Preferences, Seed }
import ../problem { Packing, Problem, Span, max_room }
import ./stage { Stage }
import ../soundness { is_sound, load, size_at }

// Each kind of fit has this many ranks, and a lower rank is better.
pub const ranks_per_kind = 0x1_0000
pub const no_fit = 4 * ranks_per_kind

// What one seed wants at one step.
pub spec data Wish { size: Span, tolerance: u16, roomy: u16, aim: u16, mixer: u16 }

pub spec fn Wish.fits(self, room: Int) -> Bool { @size <= room <= max_room }

pub spec fn Wish.is_snug(self, room: Int) -> Bool { @fits(room) and room - @size <= @tolerance }

pub spec fn Wish.rank(self, room: Int) -> Int {
  opaque

  claim 0 <= result <= no_fit and (result < no_fit) == @fits(room)
  claim (result < ranks_per_kind) == @is_snug(room)

  if not @fits(room) { return no_fit }
  rest = room - @size
  if rest <= @tolerance { return rest }
  if 0 <= rest - @aim <= @tolerance { return ranks_per_kind + rest - @aim }
  if rest >= @roomy { return 2 * ranks_per_kind + Int(u16(rest) *% @mixer) / 4 }
  3 * ranks_per_kind + rest
}

// Whether `best` is the first of the rooms with the lowest rank.
pub spec fn Wish.prefers(self, rooms: [Int], best: Int) -> Bool {
  0 <= best < rooms.size
    and @fits(rooms[best])
    and every other, room in rooms { @rank(rooms[best]) + Int(other < best) <= @rank(room) }
}

pub spec fn Wish.best_of(self, rooms: [Int]) -> Int? {
  opaque

  claim if result is some(best) {
    @prefers(rooms, best)
  } else {
    every room in rooms { not @fits(room) }
  }

  last = try rooms.last()
  best = @best_of(rooms[..rooms.size - 1])
  rank = if best is some(place) and rooms.get(place) is some(room) { @rank(room) } else { no_fit }
  if @rank(last) < rank { rooms.size - 1 } else { best }
}

// A packing that's under way.
pub spec data Try { boards: List<Int>, rooms: List<Int>, homes: List<Int> }

pub spec fn Try.with_board(self, span: Int) -> Try {
  Try { boards: @boards + [span], rooms: @rooms + [span], homes: @homes }
}

pub spec fn Try.with_run(self, home: Int, size: Int) -> Try {
  room = @rooms.get(home) else return self
  Try { boards: @boards, rooms: @rooms.with_item_at(home, room - size), homes: @homes + [home] }
}

pub spec fn Try.is_like(self, packing: Packing) -> Bool {
  @boards == packing.boards and @homes == packing.homes
}

pub spec data Course { problem: Problem, likes: Preferences }

pub spec fn course_of(problem: Problem, seed: Seed) -> Course {
  opaque

  claim result.problem == problem and result.likes.suits(problem)

  Course { problem, likes: Preferences.new(problem, seed) }
}

pub spec fn Course.wish(self, step: Int) -> Wish {
  require 0 <= step < @problem.runs.size

  Wish {
    size: @problem.runs[step].size,
    tolerance: @likes.tolerance,
    roomy: @likes.roomy,
    aim: @aim(step),
    mixer: @mixer(step),
  }
}

// These three are opaque so that proofs don't look into the hash.
pub spec fn Course.aim(self, step: Int) -> u16 {
  opaque

  claim result <= max_room

  if 0 <= step < @problem.runs.size { @likes.aim(@problem, step) } else { 0 }
}

pub spec fn Course.mixer(self, step: Int) -> u16 {
  opaque

  claim match @likes.taste {
    :fullest => result == 1
    :emptiest => result == 0xffff
    :scattered => result % 2 == 1
  }

  @likes.mixer(if 0 <= step < @problem.runs.size { step } else { 0 })
}

// The span of the board to buy as number `place`, or 0 if no stock can hold the run.
pub spec fn Course.offer(self, place: Int, step: Int) -> Int {
  opaque

  claim 0 <= result <= max_room
  claim if @likes.suits(@problem) and 0 <= place <= 0xffff and has_stock(@problem, step) {
    result >= size_at(@problem.runs, step)
  }

  run = @problem.runs.get(step) else return 0
  if not (@likes.suits(@problem) and 0 <= place <= 0xffff) { return 0 }
  if @likes.new_board(@problem, place, run.size) is some(span) { span } else { 0 }
}

pub spec fn has_stock(problem: Problem, step: Int) -> Bool {
  problem.runs.get(step) is some(run) and any span in problem.stock { span >= run.size }
}

pub spec fn Course.is_short(self, so_far: Try) -> Bool {
  @likes.buys_ahead and so_far.boards.sum() < @problem.total_size
}

pub spec fn Course.has_room(self, so_far: Try) -> Bool {
  any room in so_far.rooms { room >= size_at(@problem.runs, so_far.homes.size) }
}

pub spec fn Course.after_buying(self, so_far: Try) -> Try {
  step = so_far.homes.size
  if has_stock(@problem, step) {
    so_far.with_board(@offer(so_far.boards.size, step))
  } else {
    so_far
  }
}

pub spec fn Course.after_buying_ahead(self, so_far: Try) -> Try {
  if @is_short(so_far) { @after_buying(so_far) } else { so_far }
}

// How a try ends, once it has bought ahead for its next run. It's none if the boards run out.
pub spec fn Course.end_from(self, so_far: Try) -> Try? {
  opaque

  decreases max(@problem.runs.size - so_far.homes.size, 0)

  step = so_far.homes.size
  if step >= @problem.runs.size { return so_far }
  ready = if @has_room(so_far) { so_far } else { @after_buying(so_far) }
  home = try @wish(step).best_of(ready.rooms)
  @end_from(@after_buying_ahead(ready.with_run(home, @problem.runs[step].size)))
}

pub spec fn first_try(problem: Problem) -> Try {
  rack = problem.rack.map(span => Int(span))
  Try { boards: rack, rooms: rack, homes: [] }
}

pub spec fn Course.end(self) -> Try? { @end_from(@after_buying_ahead(first_try(@problem))) }

pub spec fn Course.ends_as(self, outcome: Packing?) -> Bool {
  if outcome is some(packing) {
    @end() is some(done) and done.is_like(packing)
  } else {
    @end() is none
  }
}

pub proof fn Course.placing_keeps_end(self, so_far: Try, home: Int) {
  spec step = so_far.homes.size

  require step < @problem.runs.size, @wish(step).prefers(so_far.rooms, home)

  claim @end_from(so_far)
    == @end_from(@after_buying_ahead(so_far.with_run(home, @problem.runs[step].size)))
}

pub proof fn Course.buying_keeps_end(self, so_far: Try) {
  spec step = so_far.homes.size

  require step < @problem.runs.size, not @has_room(so_far)
  require @likes.suits(@problem), so_far.boards.size <= 0xffff

  claim if has_stock(@problem, step) {
    @end_from(so_far) == @end_from(@after_buying(so_far)) and @has_room(@after_buying(so_far))
  } else {
    @end_from(so_far) is none
  }
}

// The plain packer's answer, with what's proved of it.
pub spec fn plain_packing(problem: Problem, seed: Seed) -> Packing? {
  opaque

  claim course_of(problem, seed).ends_as(result)
  claim if result is some(packing) { is_sound(problem, packing) }

  plain.pack(problem, seed)
}

pub spec fn Try.adds_up(self, problem: Problem) -> Bool {
  problem.rack.size <= @boards.size == @rooms.size
    and @homes.size <= problem.runs.size
    and (every home in @homes { 0 <= home < @boards.size })
    and every place, span in @boards {
      span <= max_room and 0 <= @rooms[place] == span - load(problem.runs, @homes, place)
    }
}

// A try buys at most one board at each step that has stock, so it never has more than this.
pub spec fn most_boards(problem: Problem, steps: Int) -> Int {
  claim problem.rack.size <= result <= problem.rack.size + max(steps, 0)

  if steps <= 0 {
    problem.rack.size
  } else {
    most_boards(problem, steps - 1) + Int(has_stock(problem, steps - 1))
  }
}

// Whether a try is on this course, and has bought ahead for its next run.
pub spec fn Course.passes(self, so_far: Try) -> Bool {
  opaque
  spec most = most_boards(@problem, so_far.homes.size + 1)
  claim if result {
    so_far.rooms.size == so_far.boards.size <= most and so_far.rooms.all(room => room <= max_room)
  }

  claim if result and @is_short(so_far) { so_far.boards.size == most }

  step = so_far.homes.size
  @likes.suits(@problem)
    and @end_from(so_far) == @end()
    and so_far.adds_up(@problem)
    and so_far.boards.size <= most_boards(@problem, step + 1)
    and (so_far.boards.size <= most_boards(@problem, step) or @has_room(so_far))
    and (not @is_short(so_far) or so_far.boards.size == most_boards(@problem, step + 1))
}

pub proof fn Course.passes_its_start(self) {
  require @likes.suits(@problem)
  claim @passes(@after_buying_ahead(first_try(@problem)))
}

pub proof fn Course.passes_after_placing(self, so_far: Try, home: Int) {
  spec step = so_far.homes.size
  spec placed = so_far.with_run(home, size_at(@problem.runs, step))

  require @passes(so_far), step < @problem.runs.size, @wish(step).prefers(so_far.rooms, home)

  claim @passes(@after_buying_ahead(placed))

  @placing_keeps_end(so_far, home)
}

pub proof fn Course.passes_after_buying(self, so_far: Try) {
  spec step = so_far.homes.size

  require @passes(so_far), step < @problem.runs.size, not @has_room(so_far)

  claim if has_stock(@problem, step) {
    @passes(@after_buying(so_far))
      and @has_room(@after_buying(so_far))
      and so_far.boards.size < most_boards(@problem, step + 1)
  } else {
    @end() is none
  }

  @buying_keeps_end(so_far)
  unfold @passes(@after_buying(so_far))
}

proof fn Course.end_only_adds(self, so_far: Try) {
  decreases max(@problem.runs.size - so_far.homes.size, 0)
  claim if @end_from(so_far) is some(done) {
    so_far.boards.is_prefix_of(done.boards) and so_far.homes.is_prefix_of(done.homes)
  }

  step = so_far.homes.size
  ready = if @has_room(so_far) { so_far } else { @after_buying(so_far) }
  if step < @problem.runs.size and @wish(step).best_of(ready.rooms) is some(home) {
    @end_only_adds(@after_buying_ahead(ready.with_run(home, @problem.runs[step].size)))
  }
}

// A try on the course is a stage of the packing that the course ends in.
pub proof fn Course.passes_stages(self, so_far: Try, outcome: Packing?) {
  spec step = so_far.homes.size

  require @passes(so_far), @ends_as(outcome)

  claim if step == @problem.runs.size { outcome is some(packing) and so_far.is_like(packing) }
  claim if outcome is some(packing) and is_sound(@problem, packing) {
    stage = Stage { problem: @problem, packing, step, board_count: so_far.boards.size }
    stage.is_valid()
      and so_far.boards.is_prefix_of(packing.boards)
      and (every place, room in so_far.rooms { room == stage.room(place) })
      and every place: Int {
        place < so_far.boards.size or stage.load_before(step, place) == 0
      }
  }

  @end_only_adds(so_far)
}
