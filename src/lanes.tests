import sim
import ./likeness
import ./plain
import ./preferences { Preferences, Seed }
import ./samples { Sample, kitchen_problems, new_wood, problem_of, shop_problem }

fn seeds_from(first: Seed) -> Seeds {
  var seeds: Seeds = [first; lane_count]
  for lane in 0..lane_count { seeds[lane] = first +% u32(lane) }
  seeds
}

// Each taste has a scan of its own, which only runs if all the lanes share it.
fn seeds_with(taste: Taste?, problem: Problem, first: Seed) -> Seeds {
  var seeds = seeds_from(first), next = first
  wanted = taste else return seeds
  for edit seed in seeds {
    while Preferences.new(problem, next).taste != wanted { next = next +% 1 }
    seed = next
    next = next +% 1
  }

  seeds
}

fn expect_same_as_plain(problem: Problem, first_seed: Seed, taste: Taste? = none) {
  seeds = seeds_with(taste, problem, first_seed)
  batch = pack(problem, seeds)
  for lane, seed in seeds {
    expect batch.packing(problem, lane) == plain.pack(problem, seed)
  }
}

test "every lane gets the plain packer's plan" (sample: Sample, first_seed: Seed, taste: Taste?) {
  if sample.problem() is some(problem) { expect_same_as_plain(problem, first_seed, taste) }
}

test "every lane gets the plain packer's plan for a real kitchen" {
  taste: Taste? = each(none, some(Taste.fullest), some(Taste.emptiest), some(Taste.scattered))
  for problem in kitchen_problems() { expect_same_as_plain(problem, 0, taste) }
}

test "every lane gets the plain packer's plan when lengths repeat" (
  first_seed: Seed,
  taste: Taste?,
) {
  expect_same_as_plain(shop_problem(), first_seed, taste)
}

test "the longest and shortest lengths don't overflow a lane" (first_seed: Seed, taste: Taste?) {
  lines = "stock 30000 1\n2 x 30000\n1 x 29999\n3 x 14998\n4 x 1"
  expect_same_as_plain(problem_of(lines, [30_000, 1]), first_seed, taste)
}

test "there can be more stock lengths than lanes" (first_seed: Seed, taste: Taste?) {
  lengths = List.filled_by(40, index => "{500 + 50 * index}").join(" ")
  expect_same_as_plain(problem_of("stock {lengths}\n9 x 700\n9 x 320"), first_seed, taste)
}

// With one seed in every lane, no other lane prompts a scan that this one should have asked for.
test "a board that's bought ahead can be a snug fit at once" {
  problem = problem_of("stock 1000 2900\n24 x 1000")
  seed = u32(each(0..16))
  expect pack(problem, [seed; lane_count]).packing(problem, 0) == plain.pack(problem, seed)
}

test "a seed by itself gets the plain packer's plan" (seed: Seed) {
  problem = shop_problem()
  expect pack(problem, [seed; lane_count]).packing(problem, 0) == plain.pack(problem, seed)
}

test "a lane that runs out of boards doesn't disturb the others" {
  // It only fits as 500 + 490 and 400 + 300.
  problem = problem_of("1 x 500\n1 x 490\n1 x 400\n1 x 300", [1000, 710])
  costs = pack(problem, seeds_from(0)).costs(problem)
  expect costs.has(none) and costs.has(Cost { waste: 20, bought: 0 })
  expect_same_as_plain(problem, 0)
}

test "a race gives up no try that would match the cutoff" (
  first_seed: Seed,
  taste: Taste?,
  pacer: Lane,
) {
  problem = shop_problem()
  outlook = Outlook.new(problem)
  seeds = seeds_with(taste, problem, first_seed)
  costs = pack(problem, seeds).costs(problem).map(cost => cost else panic("there's stock"))
  cutoff = Cutoff { max_waste: costs[pacer].waste, first_check: 0 }

  // Nothing may be left over from the batch's last race.
  var batch = Batch.new(problem)
  batch.race(problem, outlook, seeds_from(0), cutoff)
  batch.race(problem, outlook, seeds, cutoff)
  for lane, outcome in batch.costs(problem) {
    expect outcome == costs[lane] or (outcome is none and costs[lane].waste > costs[pacer].waste)
  }
}

// The search only shows its winner. This looks at every lane of batches like the search's, which
// have similar seeds, share their memory and lose lanes as they go.
test "in race after race, each lane has the plain packer's cost, or was rightly given up" (
  first_seed: u16,
  skipped: u8,
) {
  problem = shop_problem()
  outlook = Outlook.new(problem)
  distances = likeness.order(problem, first_seed, 260 * lane_count)[Int(skipped) * lane_count..]
  var batch = Batch.new(problem)
  for group in distances[..4 * lane_count].chunks(lane_count) {
    var seeds = seeds_from(first_seed)
    for lane, distance in group { seeds[lane] = u32(first_seed) + distance }
    expected = seeds.map(seed => plain_cost(problem, seed))
    max_waste = expected[Sim.below(lane_count)].waste
    batch.race(problem, outlook, seeds, Cutoff { max_waste, first_check: 0 })
    for lane, cost in batch.costs(problem) {
      expect cost == expected[lane] or (cost is none and expected[lane].waste > max_waste)
    }
  }
}

fn plain_cost(problem: Problem, seed: Seed) -> Cost {
  packing = plain.pack(problem, seed) else panic("there's stock")
  Cost { waste: packing.waste, bought: new_wood(problem, packing) }
}

test "a race stops early if every try is hopeless" {
  problem = problem_of("stock 1000\n200 x 900")
  var batch = Batch.new(problem)
  batch.race(problem, Outlook.new(problem), seeds_from(0), Cutoff {
    max_waste: 500,
    first_check: 0,
  })

  expect batch.live == 0 and batch.step <= stint_steps
}
