import ./job { Length }
import ./samples { clear }

test "a rack is written longest first, with equal lengths counted together" {
  rack = parse("# Bay 1\nwood Oak\n1 x 400\n1 x 900\nwood Elm\nwood Ash\n1 x 5\nwood oak\n2 x 400")
  expect rack.file_text() == "wood Oak\n1 x 900\n3 x 400\n\nwood Ash\n1 x 5\n"
  expect rack.leftovers("OAK") == clear([900, 400, 400, 400])
  expect rack.leftovers("Teak").is_empty()
}

test "what's written reads back the same" (oak: List<Length>, ash: List<Length>) {
  var rack = Rack.new()
  rack.set_leftovers("White oak", clear(oak))
  rack.set_leftovers("x 2", clear(ash))  // "wood x 2" mustn't be taken for COUNT x MM.
  again = parse(rack.file_text())
  expect again.leftovers("White oak") == clear(oak.sorted().reversed())
  expect again.leftovers("x 2") == clear(ash.sorted().reversed())
}

test "mistakes are reported with their lines" {
  expect parse("1 x 400") fails syntax.Mistake { line: 1, .. }
  expect parse("wood Oak\n400") fails syntax.Mistake { line: 2, .. }
  expect parse("wood Oak\n1 x 400 500") fails syntax.Mistake { line: 2, .. }
  expect parse("wood Oak\n30000 x 400\n1 x 5") fails syntax.Mistake { line: 3, .. }
}

test "a rack whose lines end in carriage returns keeps its leftovers" {
  expect parse("# Bay 1\rwood Oak\r1 x 710\r").file_text() == "wood Oak\n1 x 710\n"
}
