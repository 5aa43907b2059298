import ./samples { problem_of }

test "a grain group is one run, and runs are sorted longest first" {
  problem = problem_of("stock 2440\n1 x 100\ngrain A\n2 x 400\nend\ngrain B\n1 x 50\nend\n1 x 900")
  expect problem.runs == [
    Run { first: 4, end: 5, size: 903 },
    Run { first: 1, end: 3, size: 806 },
    Run { first: 0, end: 1, size: 103 },
    Run { first: 3, end: 4, size: 53 },
  ]
}

test "a run has to fit on some board, with its saw cuts" {
  expect problem_of("stock 803\ngrain A\n2 x 400\nend").runs.size == 1
  expect problem_of("stock 802\ngrain A\n2 x 400\nend") fails TooLong { needed: 803, .. }
  expect problem_of("stock 802\ngrain A\n2 x 400\nend", [803]).runs.size == 1
  expect problem_of("1 x 1") fails TooLong { needed: 1, .. }
}
