// Turns a job and a rack into boards to cut, and the rack as it will be afterward.
part proofs/plan

import ./board { Board }
import ./cut_order
import ./fit
import ./job { Extent, Job, Piece, Shop, Wood, max_count, wood_key }
import ./job_seed { WoodSeed }
import ./leftover { Leftover, counted }
import ./plain
import ./preferences { Seed }
import ./problem {
  ClearWood, Packing, Problem, Run, is_boundary, is_run, length_in, places_before, size_of,
  times_in,
}
import ./proofs/course { plain_packing }
import ./rack { Rack }
import ./rules {
  avoids_bad_wood, cuts_each_piece_once, differ_only_in_order, has_a_cut, is_cut_from, keeps_grain,
  new_length, times_cut, times_kept, times_on, updates_rack, waste_in, waste_on,
}
import ./search { Tries }
import ./soundness {
  fits_rack, has_piece, is_sound, load, short_and_whole, taken_from, total_bought, total_stranded,
  total_taken,
}
import ./stretch { Stretch }

// Woods don't share boards, so each has a search and a winning seed of its own.
pub type Method = search(Tries) | replay(List<WoodSeed>)

pub type WoodPlan {
  pub readonly wood: Wood,
  pub readonly seed: WoodSeed,
  pub readonly boards: List<Board>,
  pub readonly leftovers: List<Leftover>,  // all of this wood that will be on the rack
}
  claim job.are_numbered(@wood.pieces)
  claim cuts_each_piece_once(@wood.pieces, @boards)
  claim keeps_grain(@wood.pieces, @boards)
  claim every each in @boards { avoids_bad_wood(each) and has_a_cut(each.stretches) }
  claim every each in @boards {
    match each.source {
      :new => @wood.stock.has(each.length) and each.trim == @wood.trim and each.flaws.is_empty()
      :rack => each.trim == 0
    }
  }

pub data Plan { shop: Shop, woods: List<WoodPlan>, rack: Rack }

pub type PlanError =
  | too_long(wood: Text, run: problem.TooLong)
  | out_of_boards(wood: Text)
  | no_fit(wood: Text)
  | not_small(wood: Text)
  | wrong_seed_count(expected: Int)

pub fn make(take order: Job, old_rack: Rack, method: Method) -> Plan {
  proved require order.is_valid(), old_rack.is_within_limit()

  claim never panics
  claim terminates

  // Every wood gets a plan, for the job's blade. WoodPlan's own claims say what's in one.
  claim if succeeds {
    result.shop == old order.shop
      and result.woods.size == old order.woods.size
      and every index, part in result.woods {
        part.wood == (old order.woods)[index]
          and every each in part.boards { each.is_cut_with(result.shop.blade) }
      }
  }

  // Each wood takes its own leftovers and puts its own offcuts back, and other woods' stay.
  claim if succeeds {
    leaves_rack(result.woods, result.shop, old_rack, result.rack)
  }

  // Each wood's seed remakes its plan. After a search, no other seed that was tried gives a better
  // one.
  claim if succeeds {
    every index, part in result.woods { is_chosen_by(method, index, part, result.shop, old_rack) }
  }

  // A job gets a plan if there's stock that's long enough, once trimmed, for each piece and group.
  claim if every wood in old order.woods { has_long_stock(wood, old order.shop.blade) } {
    fails == (method is :replay(seeds) and not are_seeds_for(seeds, old order.woods))
  }

  // A search only refuses a job if there's a wood that none of its seeds can cut. If that wood is
  // small, there's no way to cut it at all.
  claim if fails and method is :search(tries) {
    any wood in old order.woods {
      may_be_refused(old order.shop, wood, old_rack.under(wood_key(wood.name)), tries)
    }
  }

  if method is :replay(seeds) { check_seeds(seeds, order.woods) }

  shop = order.shop
  var woods = List<WoodPlan>(), new_rack = old_rack
  for index, wood in take order.woods {
    invariant woods.size == index and leaves_rack(woods, shop, old_rack, new_rack)
    invariant every at, part in woods {
      part.wood == (old order.woods)[at]
        and every each in part.boards { each.is_cut_with(shop.blade) }
        and is_chosen_by(method, at, part, shop, old_rack)
    }

    on_rack = old_rack.leftovers(wood.name)
    planned = match method {
      :search(tries) => search_wood(shop, wood, on_rack, tries)
      :replay(seeds) => replay_wood(shop, wood, on_rack, seeds[index])
    }

    prove planned.is_for(shop, (old order.woods)[index], on_rack)
    prove is_chosen_by(method, index, planned, shop, old_rack)
    prove every part in woods { wood_key(part.wood.name) != wood_key(planned.wood.name) }
    new_rack.set_leftovers(planned.wood.name, planned.leftovers)
    prove updates_rack(planned.boards, shop, on_rack, new_rack.under(wood_key(planned.wood.name)))
    woods.push(planned)
  }

  Plan { shop, woods, rack: new_rack }
}

fn check_seeds(seeds: [WoodSeed], woods: [Wood]) {
  claim fails == not are_seeds_for(seeds, woods)

  if seeds.size != woods.size { fail PlanError.wrong_seed_count(woods.size) }
  for index, wood in woods {
    if seeds[index] is :fit and not wood.is_small() { fail PlanError.not_small(wood.name) }
  }
}

// Changes only the order of the cuts. That comes after the search, so it can't affect what wins.
pub fn Plan.put_shortest_first(edit self) {
  proved require @fits_blade()

  claim never panics
  claim terminates
  claim @fits_blade() and @shop == old @shop and identical(@rack, old @rack)
  claim @woods.size == old @woods.size
    and every index, part in @woods { part.is_reordering_of((old @woods)[index], @shop) }

  @woods = @woods.map(part => part.shortest_first(@shop))
}

fn WoodPlan.shortest_first(self, shop: Shop) -> WoodPlan {
  proved require every each in @boards { each.is_cut_with(shop.blade) }
  claim never panics
  claim result.is_reordering_of(self, shop)
  claim every each in result.boards { each.is_cut_with(shop.blade) }

  boards = @boards.map(each => each.shortest_first(shop.blade))
  proof @allows_reordering(boards, shop)
  WoodPlan { ..self, boards }
}

spec fn Plan.fits_blade(self) -> Bool {
  every part in @woods {
    every each in part.boards { each.is_cut_with(@shop.blade) }
  }
}

spec fn WoodPlan.is_reordering_of(self, other: WoodPlan, shop: Shop) -> Bool {
  @wood == other.wood
    and @seed == other.seed
    and @leftovers == other.leftovers
    and differ_only_in_order(@boards, other.boards, shop)
}

spec fn leaves_rack(woods: [WoodPlan], shop: Shop, before: Rack, after: Rack) -> Bool {
  (every part in woods {
    key = wood_key(part.wood.name)
    updates_rack(part.boards, shop, before.under(key), after.under(key))
  })
    and every key: Text {
      after.under(key) == before.under(key) or any part in woods { wood_key(part.wood.name) == key }
    }
}

spec fn has_long_stock(wood: Wood, blade: Int) -> Bool {
  every end in 0..=wood.pieces.size {
    every first in 0..end {
      if is_run(wood.pieces, first, end) {
        any length in wood.stock {
          size_of(wood.pieces[first..end], blade) - blade <= length - 2 * wood.trim
        }
      }
    }
  }
}

spec fn are_seeds_for(seeds: [WoodSeed], woods: [Wood]) -> Bool {
  seeds.size == woods.size
    and every index, wood in woods { seeds[index] is not :fit or wood.is_small() }
}

spec fn is_chosen_by(
  method: Method,
  index: Int,
  part: WoodPlan,
  shop: Shop,
  old_rack: Rack,
) -> Bool {
  on_rack = old_rack.under(wood_key(part.wood.name))
  part.is_replayed(shop, on_rack) and match method {
    :search(tries) => part.is_best_of(tries, shop, on_rack)
    :replay(seeds) => seeds.get(index) == part.seed
  }
}

spec fn WoodPlan.is_for(self, shop: Shop, wood: Wood, on_rack: [Leftover]) -> Bool {
  @wood == wood
    and (every each in @boards { each.is_cut_with(shop.blade) })
    and updates_rack(@boards, shop, on_rack, @leftovers)
}

spec fn WoodPlan.is_replayed(self, shop: Shop, on_rack: [Leftover]) -> Bool {
  replayed(shop, @wood, on_rack, @seed) == self
}

// `fit` never takes the place of a try that works.
spec fn WoodPlan.is_best_of(self, tries: Int, shop: Shop, on_rack: [Leftover]) -> Bool {
  :number(own) = @seed else return fails_every_try(shop, @wood, on_rack, tries)
  own < tries and every seed: Seed {
    if seed < tries and replayed(shop, @wood, on_rack, :number(seed)) is some(other) {
      @standing(shop, own) <= other.standing(shop, seed)
    }
  }
}

// The least waste wins, then the least new wood, and then the lowest seed.
spec fn WoodPlan.standing(self, shop: Shop, seed: Seed) -> (Int, Int, Int) {
  (@boards.sum(each => waste_on(each, shop)), new_length(@boards), Int(seed))
}

spec fn may_be_refused(shop: Shop, wood: Wood, on_rack: [Leftover], tries: Int) -> Bool {
  fails_every_try(shop, wood, on_rack, tries)
    and not (wood.is_small() and has_a_way(shop, wood, on_rack))
}

// Whether the pieces and grain groups can be shared out among the rack's clear stretches.
spec fn has_a_way(shop: Shop, wood: Wood, on_rack: [Leftover]) -> Bool {
  if not wood.is_valid() or counted(on_rack) > max_count { return false }
  task = task_or_none(shop, wood, on_rack) else return false
  any homes: List<Int> { fits_rack(task, homes) }
}

// It's none just if some run is longer than every stretch. See `replay_or_none` for why it's code.
fn task_or_none(shop: Shop, wood: Wood, on_rack: [Leftover]) -> Problem? {
  proved require wood.is_valid(), counted(on_rack) <= max_count

  task_for(shop, wood, on_rack) catch _ { return none }
}

spec fn fails_every_try(shop: Shop, wood: Wood, on_rack: [Leftover], tries: Int) -> Bool {
  every seed: Seed {
    seed >= tries or replayed(shop, wood, on_rack, :number(seed)) is none
  }
}

// The plan that `--seed` gives for one wood.
spec fn replayed(shop: Shop, wood: Wood, on_rack: [Leftover], seed: WoodSeed) -> WoodPlan? {
  if not wood.is_valid() or counted(on_rack) > max_count { return none }
  if seed is :fit and not wood.is_small() { return none }
  replay_or_none(shop, wood, on_rack, seed)
}

// Claims go through this, since a proof only sees into code that builds lists if it's known to
// return, as it is here whenever the result isn't none.
fn replay_or_none(shop: Shop, wood: Wood, on_rack: [Leftover], seed: WoodSeed) -> WoodPlan? {
  proved require wood.is_valid(), counted(on_rack) <= max_count, seed is not :fit or wood.is_small()

  replay_wood(shop, wood, on_rack, seed) catch _ { return none }
}

fn replay_wood(shop: Shop, take wood: Wood, on_rack: [Leftover], seed: WoodSeed) -> WoodPlan {
  proved require wood.is_valid(), counted(on_rack) <= max_count, seed is not :fit or wood.is_small()
  claim never panics
  claim if succeeds {
    result.is_for(shop, old wood, on_rack) and result.seed == seed
  }

  claim if has_long_stock(old wood, shop.blade) { never fails }

  task = task_for(shop, wood, on_rack)
  prove if has_long_stock(wood, shop.blade) { soundness.has_stock_for_all(task) }
  prove if task.runs.is_empty() { fits_rack(task, []) }
  packing = match seed {
    :number(number) => plain.pack(task, number) else fail PlanError.out_of_boards(wood.name)
    :fit => fit.pack(task) else fail PlanError.no_fit(wood.name)
  }

  plan_wood(wood, on_rack, task, seed, packing)
}

fn search_wood(shop: Shop, take wood: Wood, on_rack: [Leftover], tries: Tries) -> WoodPlan {
  proved require wood.is_valid(), counted(on_rack) <= max_count
  claim never panics
  claim if succeeds {
    result.is_for(shop, old wood, on_rack)
      and result.is_replayed(shop, on_rack)
      and result.is_best_of(tries, shop, on_rack)
  }

  claim if fails { may_be_refused(shop, old wood, on_rack, tries) }
  claim if has_long_stock(old wood, shop.blade) { never fails }

  task = task_for(shop, wood, on_rack)
  prove every seed: Seed { plain_packing(task, seed) == plain.pack(task, seed) }
  prove if has_long_stock(wood, shop.blade) { plain_packing(task, 0) is not none }
  winner = search.best(task, tries) else {
    if not wood.is_small() { fail PlanError.out_of_boards(wood.name) }
    return replay_wood(shop, wood, on_rack, :fit)
  }

  // The proofs rule this out for the source. One plain run also checks the built vector code, and
  // costs little beside a search.
  packing = plain.pack(task, winner.seed) else panic("the plain packer ran out of boards")
  if packing != winner.packing { panic("the vector and plain packers disagree") }
  plan_wood(wood, on_rack, task, :number(winner.seed), packing)
}

fn task_for(shop: Shop, wood: Wood, on_rack: [Leftover]) -> Problem {
  proved require wood.is_valid(), counted(on_rack) <= max_count

  Problem.new(shop, wood, on_rack) catch run { fail PlanError.too_long(wood.name, run) }
}

fn plan_wood(
  take wood: Wood,
  on_rack: [Leftover],
  task: Problem,
  seed: WoodSeed,
  packing: Packing,
) -> WoodPlan {
  proved require wood.is_valid(), task.is_made_from(wood, on_rack), is_sound(task, packing)
  claim never panics
  claim result.wood == old wood and result.seed == seed
  claim every each in result.boards { each.is_cut_with(task.shop.blade) }
  claim updates_rack(result.boards, task.shop, on_rack, result.leftovers)
  claim result.boards.sum(each => waste_on(each, task.shop)) == packing.waste
  claim new_length(result.boards) == total_bought(task, packing, packing.boards.size)

  shares = Shares { listed: wood.pieces, task, packing, runs: group_runs(task, packing) }
  (from_rack, untouched) = shares.cut_rack(on_rack)
  boards = from_rack + shares.cut_stock()
  prove every each in boards { shares.is_well_cut(each) }
  prove every each in boards { avoids_bad_wood(each) } by {
    rules.cuts_avoid_bad_wood(each, task.shop.blade)
  }

  prove every index: Int { times_cut(boards, index) == times_in(task.runs, index) }
  leftovers = untouched + offcuts_to_keep(boards, task.shop)
  WoodPlan { wood, seed, boards, leftovers }
}

// A packing, with the runs on each of its boards.
type Shares { listed: [Piece], task: read Problem, packing: read Packing, runs: List<List<Run>> }

// Returns the leftovers that get a piece, as boards, and then those that don't.
fn Shares.cut_rack(self, on_rack: [Leftover]) -> (List<Board>, List<Leftover>) {
  proved require @is_valid(), problem.are_clear_wood_of(@task.leftovers, on_rack, @task.shop.blade)
  claim never panics
  claim @has_cut_rack(on_rack, result.0, result.1)

  var boards = List<Board>(), untouched = List<Leftover>()
  for at, each in on_rack {
    invariant every done in boards {
      @is_well_cut(done) and done.source is :rack and done.trim == 0
    }

    invariant every index: Int {
      times_cut(boards, index) == @times_before(places_before(@task.leftovers, at), index)
    }

    invariant boards.sum(done => waste_on(done, @task.shop))
      == @waste_before(places_before(@task.leftovers, at))
        + total_stranded(@task, @packing.homes, at)
    invariant are_divided(on_rack[..at], boards, untouched)

    clear = @task.leftovers[at]
    prove clear.first == places_before(@task.leftovers, at)
      and clear.end() == places_before(@task.leftovers, at + 1) <= @task.rack.size
    proof @knows_if_cut(clear.first, clear.end())
    if @runs[clear.first..clear.end()].all(runs => runs.is_empty()) {
      proof @skips_empty_boards(clear.first, clear.end())
      untouched.push(each)
    } else {
      stretches = @lay_out_stretches(clear)
      boards.push(Board { source: :rack, length: each.length, flaws: each.flaws, stretches })
    }
  }

  (boards, untouched)
}

fn Shares.lay_out_stretches(self, clear: ClearWood) -> List<Stretch> {
  proved require @is_valid(), clear.end() <= @task.rack.size
  proved require every at, part in clear.stretches {
    @task.rack[clear.first + at] == part.length() + @task.shop.blade
  }

  claim never panics
  claim result.map(part => part.extent) == clear.stretches and @are_laid_out(clear, result)

  var stretches = List<Stretch>()
  for at, extent in clear.stretches {
    invariant stretches.size == at
      and every done, part in stretches { part.extent == clear.stretches[done] }
    invariant @are_laid_out(clear, stretches)

    proof @takes_one_step(clear.first + at)
    stretches.push(lay_out_runs(extent, @listed, @runs[clear.first + at], @task.shop))
  }

  stretches
}

// Returns the new boards that get a piece.
fn Shares.cut_stock(self) -> List<Board> {
  proved require @is_valid()
  claim never panics
  claim @has_cut_stock(result, @runs.size)

  var boards = List<Board>()
  for place in @task.rack.size..@runs.size {
    invariant @has_cut_stock(boards, place)

    proof @takes_one_step(place)
    if @runs[place].is_empty() { continue }
    trim = @task.trim
    length = Int(@packing.boards[place]) - @task.shop.blade + 2 * trim
    extent = Extent { start: trim, end: length - trim }
    clear = lay_out_runs(extent, @listed, @runs[place], @task.shop)
    proof leftover.flawless_wood_is_clear(extent, @task.shop.blade)
    prove [clear].map(part => part.extent) == [extent]
    boards.push(Board { source: :new, length, trim, stretches: [clear] })
  }

  boards
}

fn offcuts_to_keep(boards: [Board], shop: Shop) -> List<Leftover> {
  claim never panics
  claim every kind: Leftover {
    result.count(each => each == kind) == boards.sum(each => times_kept(each, shop, kind))
  }

  var kept = List<Leftover>()
  for at, subject in boards {
    invariant every kind: Leftover {
      kept.count(each => each == kind) == boards[..at].sum(each => times_kept(each, shop, kind))
    }

    offcuts = subject.leftovers(shop).map(length => Leftover { length })
    prove every kind: Leftover {
      offcuts.count(each => each == kind) == times_kept(subject, shop, kind)
    }

    kept.extend(offcuts)
  }

  kept
}

// Returns the runs on each of the packer's boards.
fn group_runs(task: Problem, packing: Packing) -> List<List<Run>> {
  proved require is_sound(task, packing)
  claim never panics
  claim result.size == packing.boards.size
  claim every place, runs in result {
    runs.sum(run => Int(run.size)) == load(task.runs, packing.homes, place)
      and every run in runs { task.runs.has(run) }
  }

  claim every index: Int {
    result.sum(runs => times_in(runs, index)) == times_in(task.runs, index)
  }

  claim result.sum(runs => length_in(runs, task.shop.blade))
    == length_in(task.runs, task.shop.blade)

  var runs_by_board = packing.boards.map(_ => List<Run>())
  for step, run in task.runs {
    invariant runs_by_board.size == packing.boards.size
    invariant every place, runs in runs_by_board {
      runs.sum(each => Int(each.size)) == load(task.runs, packing.homes[..step], place)
        and every each in runs { task.runs.has(each) }
    }

    invariant every index: Int {
      runs_by_board.sum(runs => times_in(runs, index)) == times_in(task.runs[..step], index)
    }

    invariant runs_by_board.sum(runs => length_in(runs, task.shop.blade))
      == length_in(task.runs[..step], task.shop.blade)

    runs_by_board[packing.homes[step]].push(run)
  }

  runs_by_board
}

fn lay_out_runs(extent: Extent, listed: [Piece], runs: [Run], shop: Shop) -> Stretch {
  spec room = extent.length() + shop.blade - runs.sum(run => Int(run.size))
  proved require job.are_numbered(listed), room >= 0
  proved require every run in runs {
    is_run(listed, run.first, run.end)
      and run.size == size_of(listed[run.first..run.end], shop.blade)
  }

  claim never panics
  claim result.extent == extent and result.is_cut_with(shop.blade)
  claim result.cuts.is_empty() == runs.is_empty()
  claim are_in_order(listed, result.cuts.map(cut => cut.piece))
  claim every index: Int {
    result.cuts.count(cut => cut.piece.index == index) == times_in(runs, index)
  }

  claim waste_in(result, shop)
    == if runs.is_empty() {
      if extent.length() < shop.keep { extent.length() } else { 0 }
    } else {
      taken_from(shop, extent.length() + shop.blade, room) - length_in(runs, shop.blade)
    }

  pieces = pieces_in(runs, listed, shop.blade)
  laid_out = stretch.lay_out(extent, pieces, shop.blade) catch _ {
    panic("a sound packing overfills no board")
  }

  laid_out
}

fn pieces_in(runs: [Run], listed: [Piece], blade: job.Blade) -> List<Piece> {
  proved require job.are_numbered(listed)
  proved require every run in runs {
    is_run(listed, run.first, run.end) and run.size == size_of(listed[run.first..run.end], blade)
  }

  claim never panics
  claim are_in_order(listed, result)
  claim every index: Int {
    result.count(piece => piece.index == index) == times_in(runs, index)
  }

  claim size_of(result, blade) == runs.sum(run => Int(run.size))
  claim result.sum(piece => piece.length) == length_in(runs, blade)

  var pieces = List<Piece>()
  for at, run in runs {
    invariant size_of(pieces, blade) == runs[..at].sum(each => Int(each.size))
    invariant pieces.sum(piece => piece.length) == length_in(runs[..at], blade)

    prove every index: Int {
      listed[run.first..run.end].count(piece => piece.index == index)
        == Int(run.first <= index < run.end)
    } by {
      is_listed_once(listed, run.first, run.end, index)
    }

    pieces.extend(listed[run.first..run.end])
  }

  pieces
}

proof fn is_listed_once(listed: [Piece], first: Int, end: Int, index: Int) {
  require 0 <= first <= end <= listed.size, every at, piece in listed { piece.index == at }
  claim listed[first..end].count(piece => piece.index == index) == Int(first <= index < end)
}

// Each of `pieces` is a listed one, and follows any that it's matched with.
spec fn are_in_order(listed: [Piece], pieces: [Piece]) -> Bool {
  every at, piece in pieces {
    listed.get(piece.index) == piece
      and (is_boundary(listed, piece.index) or (at > 0 and pieces[at - 1].index == piece.index - 1))
  }
}
