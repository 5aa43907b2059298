import ./plain
import ./samples { Sample, flawed, kitchen_problems, new_wood, problem_of, problem_with }

// This covers part of one batch, whole batches and a ragged end.
type FewTries = Int where 1 <= it <= 70

fn plain_best(problem: Problem, tries: Tries) -> Winner? {
  var tried = List<Winner>()
  for seed in 0..tries {
    if plain.pack(problem, u32(seed)) is some(packing) {
      tried.push(Winner { seed: u32(seed), packing })
    }
  }

  tried.min_by(one => (one.packing.waste, new_wood(problem, one.packing), one.seed))
}

test "it picks what a plain search picks" (sample: Sample, tries: FewTries) {
  if sample.problem() is some(problem) { expect best(problem, tries) == plain_best(problem, tries) }
}

test "it picks what a plain search picks, over two rounds in which tries are given up" {
  problem = problem_of("stock 2440 3050\n14 x 715\n9 x 503\n16 x 353\n1 x 290\n6 x 203", [940, 410])
  expect best(problem, 2 * first_round + 1) == plain_best(problem, 2 * first_round + 1)
}

test "it picks what a plain search picks for a real kitchen, with the default 8,192 tries" {
  set_time_limit(120s)
  problem = kitchen_problems()[each(0..3)]
  expect best(problem, 8192) == plain_best(problem, 8192)
}

// Returns each seed that beats all those before it.
fn plain_records(problem: Problem, tries: Tries) -> List<Winner> {
  var records = List<Winner>()
  for seed in 0..tries {
    packing = plain.pack(problem, u32(seed)) else continue
    if records.last() is some(record)
        and (record.packing.waste, new_wood(problem, record.packing))
          <= (packing.waste, new_wood(problem, packing)) {
      continue
    }

    records.push(Winner { seed: u32(seed), packing })
  }

  records
}

// The rounds that begin at 16,384 and 81,920 are as large as any gets, and this job's last record
// comes after both.
test "a better seed wins as soon as it's tried, through rounds of the largest size" {
  set_time_limit(120s)
  problem = problem_of(samples.late_winners, [940, 410])
  records = plain_records(problem, 150_000)
  expect records.any(record => 16_384 <= record.seed < 81_920)
  expect records.any(record => record.seed >= 147_456)

  var previous: Winner? = none
  for record in records {
    if record.seed > 0 { expect best(problem, record.seed) == previous }
    expect best(problem, record.seed + 1) == record
    previous = record
  }

  expect best(problem, 150_000) == previous
}

test "of plans with equal waste, the one that buys less wins" {
  expect best(problem_of("stock 1000 3000\n1 x 500"), 64)?.packing.boards == [1003]
}

test "end trim is waste, so one long board beats two that fit exactly" {
  winner = best(problem_of("trim 10\nstock 520 2000\n2 x 500"), 64) else panic("there's stock")
  expect winner.packing == Packing { boards: [1983], homes: [0, 0], waste: 26 }
}

test "a closer fit loses if cutting out its board's flaw would leave scrap" {
  problem = problem_with("1 x 500", [flawed(2000, []), flawed(810, [520, 530])])
  expect plain.pack(problem, 0)?.waste == 300
  expect best(problem, 64)?.packing.waste == 3
}

test "there's no winner if the rack is too small" {
  expect best(problem_of("2 x 900", [1000]), 64) is none
}

test "on a real kitchen, it wastes less than best fit, and buys at most one board more" {
  for problem in kitchen_problems() {
    textbook = plain.pack(problem, 0) else panic("the kitchen has stock")
    winner = best(problem, 256) else panic("the kitchen has stock")
    expect winner.packing.waste < textbook.waste
    expect new_wood(problem, winner.packing) <= new_wood(problem, textbook) + 2440
  }
}
