// Chooses one wood's packing, by a search or from a seed. Below the code are the terms in which
// `make` says that a plan is the best, or that a wood may be refused.
part of plan

fn search_wood(shop: Shop, take wood: Wood, on_rack: [Leftover], tries: Tries) -> WoodPlan {
  proved require is_valid_input(wood, on_rack)
  claim never panics
  claim if succeeds {
    result.is_for(shop, old wood, on_rack)
      and result.is_replayed(shop, on_rack)
      and result.is_best_of(tries, shop, on_rack)
  }

  claim if fails { may_be_refused(shop, old wood, on_rack, tries) }
  claim if has_long_stock(old wood, shop.blade) { never fails }

  problem = problem_for(shop, wood, on_rack)
  prove every seed: Seed { plain_packing(problem, seed) == plain.pack(problem, seed) }
  prove if has_long_stock(wood, shop.blade) { plain_packing(problem, 0) is not none }
  winner = search.best(problem, tries) else {
    if not wood.is_small() { fail PlanError.out_of_boards(wood.name) }
    return replay_wood(shop, wood, on_rack, :fit)
  }

  // The proofs rule this out for the source. One plain run also checks the built vector code, and
  // costs little beside a search.
  packing = plain.pack(problem, winner.seed) else panic("the plain packer ran out of boards")
  if packing != winner.packing { panic("the vector and plain packers disagree") }
  plan_wood(wood, on_rack, problem, :number(winner.seed), packing)
}

fn replay_wood(shop: Shop, take wood: Wood, on_rack: [Leftover], seed: WoodSeed) -> WoodPlan {
  proved require is_valid_input(wood, on_rack), is_seed_for(seed, wood)
  claim never panics
  claim if succeeds {
    result.is_for(shop, old wood, on_rack) and result.seed == seed
  }

  claim if has_long_stock(old wood, shop.blade) { never fails }

  problem = problem_for(shop, wood, on_rack)
  prove if has_long_stock(wood, shop.blade) { soundness.has_stock_for_all(problem) }
  prove if problem.runs.is_empty() { fits_rack(problem, []) }
  packing = match seed {
    :number(number) => plain.pack(problem, number) else fail PlanError.out_of_boards(wood.name)
    :fit => fit.pack(problem) else fail PlanError.no_fit(wood.name)
  }

  plan_wood(wood, on_rack, problem, seed, packing)
}

fn problem_for(shop: Shop, wood: Wood, on_rack: [Leftover]) -> Problem {
  proved require is_valid_input(wood, on_rack)

  Problem.new(shop, wood, on_rack) catch run { fail PlanError.too_long(wood.name, run) }
}

fn plan_wood(
  take wood: Wood,
  on_rack: [Leftover],
  problem: Problem,
  seed: WoodSeed,
  packing: Packing,
) -> WoodPlan {
  proved require wood.is_valid(), problem.is_made_from(wood, on_rack), is_sound(problem, packing)
  claim never panics
  claim result.wood == old wood and result.seed == seed
  claim every each in result.boards { each.is_cut_with(problem.shop.blade) }
  claim updates_rack(result.boards, problem.shop, on_rack, result.leftovers)
  claim result.boards.sum(each => waste_on(each, problem.shop)) == packing.waste
  claim new_length(result.boards) == total_bought(problem, packing, packing.boards.size)

  (boards, leftovers) = layout.cut_boards(wood, on_rack, problem, packing)
  WoodPlan { wood, seed, boards, leftovers }
}

spec fn WoodPlan.is_for(self, shop: Shop, wood: Wood, on_rack: [Leftover]) -> Bool {
  @wood == wood
    and (every each in @boards { each.is_cut_with(shop.blade) })
    and updates_rack(@boards, shop, on_rack, @leftovers)
}

spec fn WoodPlan.is_replayed(self, shop: Shop, on_rack: [Leftover]) -> Bool {
  replayed(shop, @wood, on_rack, @seed) == self
}

// `fit` never takes the place of a try that works.
spec fn WoodPlan.is_best_of(self, tries: Int, shop: Shop, on_rack: [Leftover]) -> Bool {
  :number(own) = @seed else return fails_every_try(shop, @wood, on_rack, tries)
  own < tries and every seed: Seed {
    if seed < tries and replayed(shop, @wood, on_rack, :number(seed)) is some(other) {
      @standing(shop, own) <= other.standing(shop, seed)
    }
  }
}

// The least waste wins, then the least new wood, and then the lowest seed.
spec fn WoodPlan.standing(self, shop: Shop, seed: Seed) -> (Int, Int, Int) {
  (@boards.sum(each => waste_on(each, shop)), new_length(@boards), Int(seed))
}

spec fn may_be_refused(shop: Shop, wood: Wood, on_rack: [Leftover], tries: Int) -> Bool {
  fails_every_try(shop, wood, on_rack, tries)
    and not (wood.is_small() and has_a_way(shop, wood, on_rack))
}

// Whether the pieces and grain groups can be shared out among the rack's clear stretches.
spec fn has_a_way(shop: Shop, wood: Wood, on_rack: [Leftover]) -> Bool {
  if not is_valid_input(wood, on_rack) { return false }
  problem = problem_or_none(shop, wood, on_rack) else return false
  any homes: List<Int> { fits_rack(problem, homes) }
}

// It's none just if some run is longer than every stretch. See `replay_or_none` for why it's code.
fn problem_or_none(shop: Shop, wood: Wood, on_rack: [Leftover]) -> Problem? {
  proved require is_valid_input(wood, on_rack)

  problem_for(shop, wood, on_rack) catch _ { return none }
}

spec fn fails_every_try(shop: Shop, wood: Wood, on_rack: [Leftover], tries: Int) -> Bool {
  every seed: Seed {
    seed >= tries or replayed(shop, wood, on_rack, :number(seed)) is none
  }
}

// The plan that `--seed` gives for one wood.
spec fn replayed(shop: Shop, wood: Wood, on_rack: [Leftover], seed: WoodSeed) -> WoodPlan? {
  if not (is_valid_input(wood, on_rack) and is_seed_for(seed, wood)) { return none }
  replay_or_none(shop, wood, on_rack, seed)
}

// Claims go through this, since a proof only sees into code that builds lists if it's known to
// return, as it is here whenever the result isn't none.
fn replay_or_none(shop: Shop, wood: Wood, on_rack: [Leftover], seed: WoodSeed) -> WoodPlan? {
  proved require is_valid_input(wood, on_rack), is_seed_for(seed, wood)

  replay_wood(shop, wood, on_rack, seed) catch _ { return none }
}
