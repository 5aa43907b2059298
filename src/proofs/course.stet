// The course that one seed takes, as a model. Each packer is proved to follow it, and that's why
// they agree.
import ../job { max_blade, max_length }
import ../preferences { Preferences, Seed }
import ../problem { Packing, Problem, Span }
import ../soundness { load, size_at }

pub const max_room = max_length + max_blade

// Each kind of fit has this many ranks, and a lower rank is better.
pub const ranks_per_kind = 0x1_0000
pub const no_fit = 4 * ranks_per_kind

// What one seed wants at one step.
pub spec data Wish { size: Span, tolerance: u16, roomy: u16, aim: u16, mixer: u16 }

pub spec fn Wish.fits(self, room: Int) -> Bool { @size <= room <= max_room }

pub spec fn Wish.is_snug(self, room: Int) -> Bool { @fits(room) and room - @size <= @tolerance }

pub spec fn Wish.rank(self, room: Int) -> Int {
  opaque

  claim 0 <= result <= no_fit and (result < no_fit) == @fits(room)
  claim (result < ranks_per_kind) == @is_snug(room)

  if not @fits(room) { return no_fit }
  rest = room - @size
  if rest <= @tolerance { return rest }
  if 0 <= rest - @aim <= @tolerance { return ranks_per_kind + rest - @aim }
  if rest >= @roomy { return 2 * ranks_per_kind + Int(u16(rest) *% @mixer) / 4 }
  3 * ranks_per_kind + rest
}

// Whether `best` is the first of the rooms with the lowest rank.
pub spec fn Wish.prefers(self, rooms: [Int], best: Int) -> Bool {
  0 <= best < rooms.size
    and @fits(rooms[best])
    and every other, room in rooms { @rank(rooms[best]) + Int(other < best) <= @rank(room) }
}

pub spec fn Wish.best_of(self, rooms: [Int]) -> Int? {
  opaque

  claim if result is some(best) {
    @prefers(rooms, best)
  } else {
    every room in rooms { not @fits(room) }
  }

  last = try rooms.last()
  best = @best_of(rooms[..rooms.size - 1])
  rank = if best is some(place) and rooms.get(place) is some(room) { @rank(room) } else { no_fit }
  if @rank(last) < rank { rooms.size - 1 } else { best }
}

// A packing that's under way.
pub spec data Try { boards: List<Int>, rooms: List<Int>, homes: List<Int> }

pub spec fn Try.with_board(self, span: Int) -> Try {
  Try { boards: @boards + [span], rooms: @rooms + [span], homes: @homes }
}

pub spec fn Try.with_run(self, home: Int, size: Int) -> Try {
  room = @rooms.get(home) else return self
  Try { boards: @boards, rooms: @rooms.with_item_at(home, room - size), homes: @homes + [home] }
}

pub spec fn Try.is_like(self, packing: Packing) -> Bool {
  @boards == packing.boards.map(span => Int(span))
    and @homes == packing.homes.map(home => Int(home))
}

pub spec data Course { problem: Problem, likes: Preferences }

pub spec fn course_of(problem: Problem, seed: Seed) -> Course {
  Course { problem, likes: Preferences.new(problem, seed) }
}

pub spec fn Course.wish(self, step: Int) -> Wish {
  require 0 <= step < @problem.runs.size

  Wish {
    size: @problem.runs[step].size,
    tolerance: @likes.tolerance,
    roomy: @likes.roomy,
    aim: @aim(step),
    mixer: @mixer(step),
  }
}

// These three are opaque so that proofs don't look into the hash.
pub spec fn Course.aim(self, step: Int) -> u16 {
  opaque

  claim result <= max_room

  if 0 <= step < @problem.runs.size { @likes.aim(@problem, step) } else { 0 }
}

pub spec fn Course.mixer(self, step: Int) -> u16 {
  opaque
  if 0 <= step < @problem.runs.size { @likes.mixer(step) } else { 1 }
}

// The span of the board to buy as number `place`, or 0 if no stock can hold the run.
pub spec fn Course.offer(self, place: Int, step: Int) -> Int {
  opaque

  claim 0 <= result <= max_room
  claim if @likes.suits(@problem) and 0 <= place <= 0xffff and has_stock(@problem, step) {
    result >= size_at(@problem.runs, step)
  }

  run = @problem.runs.get(step) else return 0
  if not (@likes.suits(@problem) and 0 <= place <= 0xffff) { return 0 }
  if @likes.new_board(@problem, place, run.size) is some(span) { span } else { 0 }
}

pub spec fn has_stock(problem: Problem, step: Int) -> Bool {
  problem.runs.get(step) is some(run) and any span in problem.stock { span >= run.size }
}

pub spec fn Course.is_short(self, so_far: Try) -> Bool {
  @likes.buys_ahead and so_far.boards.sum() < @problem.total_size
}

pub spec fn Course.has_room(self, so_far: Try) -> Bool {
  any room in so_far.rooms { room >= size_at(@problem.runs, so_far.homes.size) }
}

pub spec fn Course.after_buying(self, so_far: Try) -> Try {
  step = so_far.homes.size
  if has_stock(@problem, step) {
    so_far.with_board(@offer(so_far.boards.size, step))
  } else {
    so_far
  }
}

pub spec fn Course.after_buying_ahead(self, so_far: Try) -> Try {
  if @is_short(so_far) { @after_buying(so_far) } else { so_far }
}

// How a try ends, once it has bought ahead for its next run. It's none if the boards run out.
pub spec fn Course.end_from(self, so_far: Try) -> Try? {
  opaque

  decreases max(@problem.runs.size - so_far.homes.size, 0)

  step = so_far.homes.size
  if step >= @problem.runs.size { return so_far }
  ready = if @has_room(so_far) { so_far } else { @after_buying(so_far) }
  home = try @wish(step).best_of(ready.rooms)
  @end_from(@after_buying_ahead(ready.with_run(home, @problem.runs[step].size)))
}

pub spec fn first_try(problem: Problem) -> Try {
  rack = problem.rack.map(span => Int(span))
  Try { boards: rack, rooms: rack, homes: [] }
}

pub spec fn Course.end(self) -> Try? { @end_from(@after_buying_ahead(first_try(@problem))) }

pub spec fn Course.ends_as(self, outcome: Packing?) -> Bool {
  if outcome is some(packing) {
    @end() is some(done) and done.is_like(packing)
  } else {
    @end() is none
  }
}

pub proof fn Course.placing_keeps_end(self, so_far: Try, home: Int) {
  spec step = so_far.homes.size

  require step < @problem.runs.size, @wish(step).prefers(so_far.rooms, home)

  claim @end_from(so_far)
    == @end_from(@after_buying_ahead(so_far.with_run(home, @problem.runs[step].size)))

  prove @wish(step).best_of(so_far.rooms) == home
  prove @has_room(so_far)
  unfold @end_from(so_far)
}

pub proof fn Course.buying_keeps_end(self, so_far: Try) {
  spec step = so_far.homes.size

  require step < @problem.runs.size, not @has_room(so_far)
  require @likes.suits(@problem), so_far.boards.size <= 0xffff

  claim if has_stock(@problem, step) {
    @end_from(so_far) == @end_from(@after_buying(so_far)) and @has_room(@after_buying(so_far))
  } else {
    @end_from(so_far) is none
  }

  unfold @end_from(so_far)
  if has_stock(@problem, step) {
    prove @after_buying(so_far).rooms[so_far.rooms.size] >= size_at(@problem.runs, step)
    prove @has_room(@after_buying(so_far))
    unfold @end_from(@after_buying(so_far))
  }
}
