import ./job_file
import ./samples { Sample }

// Each list is a grain group, unless it has just one length.
fn pieces_of(bundles: List<List<Int>>) -> List<Piece> {
  var text = "blade 3\nwood Oak\n"
  for bundle in bundles {
    lines = bundle.map(length => "1 x {length}\n").join("")
    text.add(if bundle.size == 1 { lines } else { "grain G\n{lines}end\n" })
  }

  job_file.parse(text).woods[0].pieces
}

fn lengths_in_order(bundles: List<List<Int>>) -> List<Int> {
  shortest_first(pieces_of(bundles)).map(piece => Int(piece.length))
}

test "pieces of the same length stay in their order" {
  pieces = pieces_of([[715], [715], [350], [350], [140]])
  expect shortest_first(pieces).map(piece => piece.index) == [4, 2, 3, 0, 1]
  expect shortest_first([]).is_empty()
}

test "a grain group moves whole, and goes by its last piece" {
  expect lengths_in_order([[450, 600, 450], [500], [140]]) == [140, 450, 600, 450, 500]
  expect lengths_in_order([[900, 100], [500]]) == [900, 100, 500]
  expect lengths_in_order([[100, 900], [500]]) == [500, 100, 900]
}

test "the first piece settles a tie, even between groups with one name" {
  expect lengths_in_order([[300, 300], [200, 300], [200]]) == [200, 200, 300, 300, 300]
}

fn breaks_grain(pieces: [Piece]) -> Bool {
  for at, piece in pieces {
    follows_on = at > 0 and pieces[at - 1].index == piece.index - 1
    if piece.grain is some(grain) and grain.position > 1 and not follows_on { return true }
  }

  false
}

test "it's a plain sort by length, unless that would break a grain group" (sample: Sample) {
  pieces = sample.wood().pieces
  (ordered, by_length) = (shortest_first(pieces), pieces.sorted_by(piece => piece.length))
  expect ordered == by_length or breaks_grain(by_length)
  expect not breaks_grain(ordered) and ordered.sorted_by(piece => piece.index) == pieces
}
