import ./plain
import ./preferences { Seed }
import ./problem { Packing }
import ./samples { Sample, problem_of, shop_problem }

// Returns the floor before each step, and after the last.
fn floors(problem: Problem, packing: Packing) -> List<Int> {
  outlook = Outlook.new(problem)
  spans = packing.boards.map(span => [u16(span); lane_count])
  var rooms = copy spans, board_count = problem.rack.size, found = List<Int>()
  for step in 0..=problem.runs.size {
    stubs = outlook.count_stubs(spans[..board_count], rooms)
    found.push(outlook.least_waste(problem, stubs, 0, step, board_count))
    home = packing.homes.get(step) else break
    rooms[home][0] -= problem.runs[step].size
    board_count = max(board_count, Int(home) + 1)
  }

  found
}

fn expect_floor_holds(problem: Problem, seed: Seed) {
  packing = plain.pack(problem, seed) else return
  for floor in floors(problem, packing) { expect floor <= packing.waste }
}

test "no plan ends below a floor that it was given" (sample: Sample, seed: Seed) {
  if sample.problem() is some(problem) { expect_floor_holds(problem, seed) }
}

test "no plan for a shop ends below a floor that it was given" (seed: Seed) {
  expect_floor_holds(shop_problem(), seed)
}

test "the floor foresees that each stub holds only one more run" {
  // By size alone, the short runs could fill all three stubs.
  problem = problem_of("3 x 750\n6 x 150", [1000, 1000, 1000, 456])
  packing = plain.pack(problem, 0) else panic("the rack is enough")
  expect floors(problem, packing)[3] == packing.waste
}

test "the floor allows for new boards that are filled with no last cut" {
  problem = problem_of("stock 1003\n8 x 500")
  packing = plain.pack(problem, 0) else panic("there's stock")
  expect floors(problem, packing).max() == packing.waste
}
