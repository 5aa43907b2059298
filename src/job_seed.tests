test "what's printed reads back the same" (first: WoodSeed, others: List<WoodSeed>, total: Size?) {
  seed = JobSeed { woods: [first] + others, rack_total: total }
  expect parse(seed.text()) == seed
}

test "a total is digits, after the last wood" {
  expect parse("4102-fit/0") == JobSeed { woods: [:number(4102), :fit], rack_total: 0 }
  expect parse(each("/5", "1/", "1/x", "1/-5", "1/+5", "1/5/5", "1/5-2", "1-/5")) is none
}
