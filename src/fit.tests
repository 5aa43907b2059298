import ./plain
import ./samples { clear, flawed, problem_of, problem_with }

test "it finds a way that best fit misses, and none if the rack is a millimeter shorter" {
  lines = "1 x 1010\n1 x 620\n1 x 500\n1 x 440\n1 x 370"
  expect plain.pack(problem_of(lines, [1770, 1316]), 0) is none
  expect pack(problem_of(lines, [1770, 1316]))
    == Packing { boards: [1773, 1319], homes: [0, 0, 1, 1, 1], waste: 146 }
  expect pack(problem_of(lines, [1770, 1315])) is none
}

test "it passes over stretches that are too short, and counts those that it strands as waste" {
  problem = problem_with("1 x 900\n1 x 500", [flawed(1600, [500, 510, 600, 700])] + clear([400]))
  expect pack(problem) == Packing { boards: [503, 93, 903, 403], homes: [2, 0], waste: 90 }
}

test "a rack that's long enough in total may not fit" {
  expect pack(problem_of("12 x 600", List.filled(11, 1202))) is none
  expect pack(problem_of("12 x 600", List.filled(6, 1203)))?.waste == 18
}

test "of several ways, `fit` goes on meaning the same one" {
  problem = problem_of("1 x 700\n2 x 500\n1 x 300\n1 x 200", [1300, 1100, 900])
  expect pack(problem)?.homes == [1, 0, 0, 1, 0]
}
