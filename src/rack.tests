import random
import ./samples { Sample, clear }

test "a rack is written longest first, with equal lengths counted together" {
  rack = parse("# Bay 1\nwood Oak\n1 x 400\n1 x 900\nwood Elm\nwood Ash\n1 x 5\nwood oak\n2 x 400")
  expect rack.file_text() == "wood Oak\n1 x 900\n3 x 400\n\nwood Ash\n1 x 5\n"
  expect rack.leftovers("OAK") == clear([900, 400, 400, 400])
  expect rack.leftovers("Teak").is_empty()
}

test "what's written reads back the same" (oak: List<Length>, ash: List<Length>) {
  var rack = Rack.new()
  rack.set_leftovers("White oak", clear(oak))
  rack.set_leftovers("x 2", clear(ash))  // "wood x 2" mustn't be taken for COUNT x MM.
  again = parse(rack.file_text())
  expect again.leftovers("White oak") == clear(oak.sorted().reversed())
  expect again.leftovers("x 2") == clear(ash.sorted().reversed())
}

test "mistakes are reported with their lines" {
  expect parse("1 x 400") fails syntax.Mistake { line: 1, .. }
  expect parse("wood Oak\n400") fails syntax.Mistake { line: 2, .. }
  expect parse("wood Oak\n1 x 400 500") fails syntax.Mistake { line: 2, .. }
  expect parse("wood Oak\n30000 x 400\n1 x 5") fails syntax.Mistake { line: 3, .. }
}

test "a rack whose lines end in carriage returns keeps its leftovers" {
  expect parse("# Bay 1\rwood Oak\r1 x 710\r").file_text() == "wood Oak\n1 x 710\n"
}

test "within a length, clear boards come first, and then flawed ones by their numbers" {
  lines = [
    "1 x 401 flaws 400-401",
    "1 x 400",
    "1 x 400 flaws 9-300",
    "2 x 400 flaws 50-60",
    "1 x 400 flaws 50-60 70-80",
    "1 x 400 flaws 50-60 100-110",
    "1 x 400 flaws 50-100",
    "1 x 399",
  ]
  written = "wood Oak\n{lines.join("\n")}\n"
  expect parse("wood Oak\n{lines.reversed().join("\n")}").file_text() == written
}

test "flaws read back as they were written, in whatever order" (sample: Sample, seed: u32) {
  var rack = Rack.new(), leftovers = sample.leftovers(), rng = random.new(seed)
  rack.set_leftovers("Oak", leftovers)
  again = parse(rack.file_text()).leftovers("Oak")
  expect again.size == leftovers.size
  for kind in leftovers {
    expect again.count(each => each == kind) == leftovers.count(each => each == kind)
  }

  rng.shuffle(edit leftovers)
  rack.set_leftovers("Oak", leftovers)
  expect rack.leftovers("Oak") == again
}

fn mistake_in(lines: Str) -> Text {
  _ = parse("wood Oak\n{lines}") catch mistake { return "{mistake.line else 0}: {mistake.message}" }
  "accepted"
}

test "bad flaws are reported with their lines" {
  expect mistake_in("1 x 900 flaws 0-1 2-900") == "accepted"
  expect mistake_in("1 x 900 flaws") == "2: expected a range after \"flaws\", such as 600-640"
  expect mistake_in("1 x 900 flaws 5-5") == "2: the flaw 5-5 has to end after it starts"
  expect mistake_in("1 x 900 flaws 6-5") == "2: the flaw 6-5 has to end after it starts"
  expect mistake_in("1 x 900 flaws 5-901") == "2: the flaw 5-901 runs past the end of the board"
  for word in ["20-30", "15-30", "0-5"] {
    expect mistake_in("1 x 900 flaws 10-20 {word}")
      == "2: the flaw {word} has to start beyond the end of the one before it"
  }

  for word in [
    "5", "5-", "-5", "-5-9", "5--9", "5-9-12", "+5-9", "5.5-9", "5-9,", "5–9", "flaws",
    "5-99999999999999999999",
  ] {
    expect mistake_in("1 x 900 flaws {word}")
      == "2: expected whole millimeters such as 600-640, but found \"{word}\""
  }

  expect mistake_in("1 x 900 flaw 5-9") == "2: expected wood NAME or COUNT x MM"
  expect parse("1 x 900 flaws 5-9") fails syntax.Mistake { line: 1, .. }
}

test "each flaw of each board counts toward its wood's limit" {
  full = "10000 x 900 flaws 1-2 5-9"
  expect mistake_in("{full}\nwood Ash\n{full}") == "accepted"
  expect mistake_in("{full}\nwood oak\n1 x 5").starts_with("4: one wood can have at most 30000")
  expect mistake_in("1 x 5\n{full}").starts_with("3: one wood can have at most 30000")
}
