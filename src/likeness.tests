import ./samples { Sample, problem_of }

test "every seed is there once" (sample: Sample, first: u16, count: u8) {
  problem = sample.problem() else return
  expect order(problem, first, count).sorted() == List.filled_by(count, distance => u16(distance))
}

test "the most seeds that it takes, up to the last one, come in order of taste" {
  problem = problem_of("stock 2440 3050\n9 x 500")
  first = u32.max_value() - (max_seeds - 1)
  distances = order(problem, first, max_seeds)
  expect distances.sorted() == List.filled_by(max_seeds, distance => u16(distance))
  expect distances
    .map(distance => Int(Preferences.new(problem, first + distance).taste))
    .is_sorted()
}
