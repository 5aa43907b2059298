import sim

fn mistake_in(text: Str) -> Text {
  _ = parse(text) catch mistake { return "{mistake.line else 0}: {mistake.message}" }
  "accepted"
}

test "a job with every kind of line" {
  text = """
    # A comment
    blade 3
    keep 250

    wood White  oak
    stock 3050 2440 3050
    2 x 720 Door #2
    grain Fronts
      1 x 450 Left
      2 x 600
    end
    1 x 90 Block
    """
  pieces: List<Piece> = [
    Piece { index: 0, label: "Door #2", length: 720 },
    Piece { index: 1, label: "Door #2", length: 720 },
    Piece { index: 2, label: "Left", length: 450, grain: Grain { group: "Fronts", position: 1 } },
    Piece { index: 3, label: "", length: 600, grain: Grain { group: "Fronts", position: 2 } },
    Piece { index: 4, label: "", length: 600, grain: Grain { group: "Fronts", position: 3 } },
    Piece { index: 5, label: "Block", length: 90 },
  ]
  expect parse(text).shop == Shop { blade: 3, keep: 250 }
  expect parse(text).woods == [Wood { name: "White oak", stock: [3050, 2440], pieces }]
}

test "a wood that's named again, in any case, is the same wood" {
  woods = parse("blade 0\nwood Oak\n1 x 5\nwood Ash\n1 x 6\nwood Elm\nwood OAK\n1 x 7").woods
  expect woods.map(wood => "{wood.name} {wood.pieces.size}") == ["Oak 2", "Ash 1"]
}

test "a file from a Windows editor is read" {
  expect parse("\u{feff}blade 3\r\nwood Oak\r\n1\tx\t5\r\n").shop == Shop { blade: 3, keep: 300 }
}

test "a length has to be whole and in range" {
  word = each("0", "-5", "7.5", "30001", "720mm", "99999999999999999999")
  start = each("1 x", "stock", "keep")
  expect mistake_in("wood Oak\n{start} {word}")
    == "2: expected whole millimeters from 1 to 30000, but found \"{word}\""
}

test "each mistake is reported with its line" {
  expect mistake_in("") == "0: the saw blade's width is missing, as in \"blade 3\""
  expect mistake_in("blade 3\nwood Oak") == "0: there are no pieces to cut"
  expect mistake_in("blade 3.2")
    == "1: expected whole millimeters from 0 to 1000 (round a fraction up)"
  expect mistake_in("blade 3\n\nblade 3") == "3: \"blade\" is given twice"
  expect mistake_in("keep 3\nkeep 3") == "2: \"keep\" is given twice"
  expect mistake_in("1 x 5") == "1: name the wood first, as in \"wood Oak\""
  expect mistake_in("stock 5") == "1: name the wood first, as in \"wood Oak\""
  expect mistake_in("wood") == "1: a name is missing"
  expect mistake_in("wood \u{1b}[2J") == "1: the line has a control character"
  expect mistake_in("nonsense\n\n# \u{7}\nwood \u{7}") == "4: the line has a control character"
  expect mistake_in("wood Oak\n0 x 5") == "2: expected a count from 1 to 30000, but found \"0\""
  expect mistake_in("wood Oak\n30000 x 5\n1 x 5") == "3: one wood can have at most 30000 pieces"
  expect mistake_in("wood Oak\n4 720 Stile").starts_with("2: expected COUNT x MM LABEL")
}

test "a grain group holds pieces of one wood, and has to end" {
  expect mistake_in("wood Oak\ngrain A\n1 x 5") == "2: this grain group has no \"end\""
  expect mistake_in("wood Oak\ngrain A\n1 x 5\nwood Ash") == "4: expected a piece or \"end\""
  expect mistake_in("grain A\ngrain B") == "2: expected a piece or \"end\""
  expect mistake_in("grain A\nend") == "2: the grain group has no pieces"
  expect mistake_in("end") == "1: there's no grain group to end"
}

test "a piece after a lone carriage return isn't lost in a label or a comment" {
  order = parse("blade 3\nwood Oak\n1 x 700 Stile\r1 x 300 Rail\n# Trim\r1 x 90 Block")
  expect order.woods[0].pieces.map(piece => piece.label) == ["Stile", "Rail", "Block"]
}

test "1 200 isn't read as 1 mm" {
  expect mistake_in("blade 3\nwood Oak\n1 x 1 200 Rail")
    == "3: \"1 200\" looks like one length, so write it without the space"
  expect mistake_in("blade 3\nwood Oak\nstock 2\u{a0}440\n3 x 400")
    == "3: \"2 440\" looks like one length, so write it without the space"
}

type Thousands = Int where 1000 <= it <= max_length

test "a length is read whole, or refused if its thousands are set apart" (length: Thousands) {
  line = each("1 x MM", "1 x MM Rail", "1 x MM 600 unit", "stock MM", "stock 900 MM 600", "keep MM")
  text = "blade 3\nwood Oak\n1 x 5\n{line}"
  order = parse(text.replace("MM", "{length}"))
  wood = order.woods[0]
  expect (wood.pieces.map(piece => piece.length) + wood.stock + [order.shop.keep]).max() == length

  for separator in [",", ".", "'", " ", "\u{a0}", "\u{2009}", "\u{202f}"] {
    for suffix in ["", "mm", ",5"] {
      written = "{length.with_commas().replace(",", separator)}{suffix}"
      expect parse(text.replace("MM", written)) fails Mistake { line: 4, .. }
    }
  }
}

test "a label can begin with a number that couldn't be the rest of the length" {
  (length, label) = each((90, "600 unit"), (30, "001"), (18, "1200 unit"), (18, "45 degrees"))
  expect parse("blade 3\nwood Oak\n1 x {length} {label}").woods[0].pieces
    == [Piece { index: 0, label, length }]
}

const size_advice = "give one length in whole millimeters, or reword the label"

test "the rest of a size isn't taken for the label" {
  (length, label) = each((72, "cm Stile"), (28, "1/2 Stile"), (19, "x 57 x 720 Stile"))
  expect mistake_in("blade 3\nwood Oak\nstock 2440\n1 x {length} {label}")
    == "4: \"{label}\" begins like part of a size, so {size_advice}"
}

fn size_ending(number: u16) -> Text {
  var unit = ""
  for letter in sim.one_of(["cm", "in", "inch", "inches", "ft", "feet"]).chars {
    unit.push_char(sim.one_of([letter, letter.upper_ascii()]))
  }

  times = sim.one_of(["x", "X", "×"]) + sim.one_of(["", " ", "   ", "\t", "\u{a0}"])
  each("{unit} ", "{unit}\u{a0}", "m ", "{number}/{Sim.below(10)}", "{times}{number}")
}

test "a label that begins like a size is refused, in or out of a grain group" (
  length: Length,
  number: u16,
) {
  label = size_ending(number) + sim.one_of(["", "Stile", "\"", "mm", " x 720 Stile"])
  (before, after) = each(("", ""), ("grain Doors", "end"))
  expect parse(
    "blade 3\nwood Oak\n{before}\n1 x 700 Left\n2 x {length} {label}\n{after}"
  ) fails Mistake { line: 5, .. }
}

test "any other label is kept as it's written" {
  for label in [
    "M", "M 8", "mm", "Middle", "m2", "Inner rail", "in.", "cm,", "foot", "Set in", "Rail 72 cm",
    "Rail 1/2", "1/", "/2", "1/a", "1 / 2", "1 1/2", "A1/2", "½", "Quarter round",
    "X brace", "x", "×", "xx 2", "X-2", "x brace 2", "Box 2", "2x4",
  ] {
    expect parse("blade 3\nwood Oak\n1 x 600 {label}").woods[0].pieces
      == [Piece { index: 0, label, length: 600 }]
  }
}

test "each wood has its own trim, which is 0 unless it's given" {
  text = "blade 3\nwood Oak\n1 x 5\nwood Ash\ntrim 1000\n1 x 5\nwood Elm\n1 x 5\nwood OAK\ntrim 10"
  expect parse(text).woods.map(wood => wood.trim) == [10, 1000, 0]
}

test "a bad trim is reported with its line" {
  for word in ["-1", "1001", "2.5", "10mm", "99999999999999999999"] {
    expect mistake_in("wood Oak\ntrim {word}")
      == "2: expected whole millimeters from 0 to 1000, but found \"{word}\""
  }

  expect mistake_in("trim 10") == "1: name the wood first, as in \"wood Oak\""
  expect mistake_in("wood Oak\ntrim 0\nwood Ash\ntrim 0\nwood oak\ntrim 0")
    == "6: \"trim\" is given twice for Oak"
  expect mistake_in("wood Oak\ngrain A\ntrim 10") == "3: expected a piece or \"end\""
  for line in ["trim", "trim 1 000", "trim 10 20"] {
    expect mistake_in("wood Oak\n{line}").starts_with("2: expected COUNT x MM LABEL")
  }
}
