import ./samples { flawed, problem_of, problem_with }

test "a grain group is one run, and runs are sorted longest first" {
  problem = problem_of("stock 2440\n1 x 100\ngrain A\n2 x 400\nend\ngrain B\n1 x 50\nend\n1 x 900")
  expect problem.runs == [
    Run { first: 4, end: 5, size: 903 },
    Run { first: 1, end: 3, size: 806 },
    Run { first: 0, end: 1, size: 103 },
    Run { first: 3, end: 4, size: 53 },
  ]
}

test "a run has to fit on some board, with its saw cuts" {
  expect problem_of("stock 803\ngrain A\n2 x 400\nend").runs.size == 1
  expect problem_of("stock 802\ngrain A\n2 x 400\nend") fails TooLong { needed: 803, .. }
  expect problem_of("stock 802\ngrain A\n2 x 400\nend", [803]).runs.size == 1
  expect problem_of("1 x 1") fails TooLong { needed: 1, .. }
}

test "trim shortens stock but not leftovers, and stock that it leaves nothing of is dropped" {
  problem = problem_of("trim 10\nstock 2440 19 20 21\n1 x 1", [20])
  expect problem.stock == [4, 2423] and problem.rack == [23]
}

test "a run that's too long says whether a whole board would hold it" {
  expect problem_of("trim 10\nstock 520\n1 x 500").runs.size == 1
  expect problem_of("trim 10\nstock 519\n1 x 500") fails TooLong { fits_whole_board: true, .. }
  expect problem_of("trim 10\nstock 500\n1 x 500") fails TooLong { fits_whole_board: true, .. }
  expect problem_of("trim 10\nstock 499\n1 x 500") fails TooLong { fits_whole_board: false, .. }
  expect problem_of("trim 250\nstock 500\n1 x 1") fails TooLong { fits_whole_board: true, .. }
}

test "each clear stretch of a leftover is a board to the packers" {
  leftovers = [flawed(900, [0, 10, 400, 401]), flawed(800, [0, 800]), flawed(700, [])]
  problem = problem_with("1 x 1", leftovers)
  expect problem.rack == [393, 500, 703]
  expect problem.leftovers.map(each => (each.first, each.end())) == [(0, 2), (2, 2), (2, 3)]
}

test "a run has to fit in one stretch" {
  leftovers = [flawed(900, [400, 401])]
  expect problem_with("1 x 497", leftovers).runs.size == 1
  expect problem_with("1 x 498", leftovers) fails TooLong { fits_whole_board: true, .. }
  expect problem_with("1 x 900", [flawed(900, [0, 900])]) fails TooLong {
    fits_whole_board: true,
    ..,
  }

  expect problem_with("1 x 901", leftovers) fails TooLong { fits_whole_board: false, .. }
}
