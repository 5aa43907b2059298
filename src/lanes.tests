import arrays
import ./plain
import ./preferences { Seed }
import ./samples { Sample, kitchen_problems, problem_of, shop_problem }

fn seeds_from(first: Seed) -> Seeds { arrays.filled_by(lane => first +% u32(lane)) }

fn expect_same_as_plain(problem: Problem, first_seed: Seed) {
  batch = pack(problem, seeds_from(first_seed))
  for lane in 0..lane_count {
    expect batch.packing(problem, lane) == plain.pack(problem, first_seed +% u32(lane))
  }
}

test "every lane gets the plain packer's plan" (sample: Sample, first_seed: Seed) {
  if sample.problem() is some(problem) { expect_same_as_plain(problem, first_seed) }
}

test "every lane gets the plain packer's plan for a real kitchen" {
  for problem in kitchen_problems() { expect_same_as_plain(problem, 0) }
}

test "every lane gets the plain packer's plan when lengths repeat" (first_seed: Seed) {
  expect_same_as_plain(shop_problem(), first_seed)
}

test "the longest and shortest lengths don't overflow a lane" (first_seed: Seed) {
  lines = "stock 30000 1\n2 x 30000\n1 x 29999\n3 x 14998\n4 x 1"
  expect_same_as_plain(problem_of(lines, [30_000, 1]), first_seed)
}

test "a lane that runs out of boards doesn't disturb the others" {
  // It only fits as 500 + 490 and 400 + 300.
  problem = problem_of("1 x 500\n1 x 490\n1 x 400\n1 x 300", [1000, 710])
  costs = pack(problem, seeds_from(0)).costs(problem)
  expect costs.has(none) and costs.has(Cost { waste: 20, bought: 0 })
  expect_same_as_plain(problem, 0)
}
