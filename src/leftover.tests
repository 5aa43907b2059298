import ./samples { clear_by_hand, flawed }

fn stretches_of(length: Length, flaws: [(Position, Position)]) -> List<(Position, Position)> {
  listed = flaws.map(((start, end)) => Extent { start, end })
  Leftover { length, flaws: listed }.clear_stretches(3).map(part => (part.start, part.end))
}

test "the clear stretches lie between the flaws" {
  expect stretches_of(900, []) == [(0, 900)]
  expect stretches_of(3050, [(0, 15), (600, 640), (1500, 1580)])
    == [(15, 600), (640, 1500), (1580, 3050)]
  expect stretches_of(900, [(850, 900)]) == [(0, 850)]
  expect stretches_of(900, [(0, 900)]).is_empty()
}

test "a narrow flaw is widened rightward, as far as the blade's width or the board's end" {
  expect stretches_of(900, [(0, 1), (600, 602)]) == [(3, 600), (603, 900)]
  expect stretches_of(900, [(898, 899)]) == [(0, 898)]
}

test "flaws that meet once they're widened are one" {
  expect stretches_of(900, [(10, 11), (12, 13)]) == [(0, 10), (15, 900)]
  expect stretches_of(900, [(10, 11), (13, 20)]) == [(0, 10), (20, 900)]
  expect stretches_of(900, [(10, 11), (14, 20)]) == [(0, 10), (13, 14), (20, 900)]
}

type Short = Int where 1 <= it <= 40

test "they're what's left when bad wood is marked a millimeter at a time" (
  length: Short,
  marks: List<Short>,
) {
  subject = flawed(length, marks.map(mark => mark - 1))
  blade = each(0, 1, 3, 8)
  expect subject.clear_stretches(blade) == clear_by_hand(subject, blade)
}
