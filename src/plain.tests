import ./samples { flawed, problem_of, problem_with }

test "seed 0 puts each run, longest first, where it leaves the least room" {
  problem = problem_of("stock 800 1000\n1 x 200\n1 x 700\n1 x 600\n1 x 390", [250])

  // The boards waste 50 (200 on the leftover), 300 (700) and 10 (600 and 390).
  expect pack(problem, 0) == Packing { boards: [253, 1003, 1003], homes: [1, 2, 2, 0], waste: 360 }
}

test "an exact fit always wins" (seed: Seed) {
  expect pack(problem_of("1 x 500", [2000, 501, 500, 499]), seed)
    == Packing { boards: [2003, 504, 503, 502], homes: [2], waste: 0 }
}

test "nothing is bought if one leftover can hold the whole list" (seed: Seed) {
  expect pack(problem_of("stock 2440\n3 x 400", [1206]), seed)
    == Packing { boards: [1209], homes: [0, 0, 0], waste: 6 }
}

test "a run that only fits a leftover fails when that's used up" (seed: Seed) {
  expect pack(problem_of("stock 800\n2 x 900", [1000]), seed) is none
  expect pack(problem_of("2 x 900", [1000]), seed) is none
}

test "a short stretch with no piece is only waste if its board is cut" {
  // The first board's stretches are 299, 300 and 500, and the second's are 100 and 100.
  leftovers = [flawed(1120, [299, 310, 610, 620]), flawed(210, [100, 110])]
  expect pack(problem_with("1 x 500", leftovers), 0)?.waste == 299
  expect pack(problem_with("1 x 500\n1 x 299", leftovers), 0)?.waste == 0
  expect pack(problem_with("1 x 100", leftovers), 0)?.waste == 100
}
