import ./job { Extent, Piece }
import ./samples { clear_board }
import ./stretch { Overfull }

fn board_of(length: Length, lengths: [Length]) -> Board {
  pieces = List.filled_by(lengths.size, index => Piece { index, label: "", length: lengths[index] })
  clear_board(length, pieces)
}

const shop = Shop { blade: 3, keep: 300 }

test "each piece starts one blade after the last" {
  board = board_of(2440, [720, 720, 600])
  expect board.cuts().map(cut => cut.start) == [0, 723, 1446]
  expect board.usage(shop)
    == Usage { pieces: 2040, sawdust: 9, trim: 0, flaws: 0, scrap: 0, leftovers: [391] }
}

test "the last cut takes only the wood that's there" {
  expect board_of(1003, [500, 500]).cuts().map(cut => cut.kerf) == [3, 0]
  expect board_of(1005, [500, 500]).cuts().map(cut => cut.kerf) == [3, 2]
  expect board_of(1006, [500, 500]).stretches[0].offcut == 0
  expect board_of(1007, [500, 500]).stretches[0].offcut == 1
  expect board_of(1002, [500, 500]) fails Overfull {}
}

test "an offcut of exactly the keep length is kept" {
  expect board_of(803, [500]).usage(shop).waste() == 3
  expect board_of(802, [500]).usage(shop).waste() == 302
}

test "a stretch's pieces start at its left, and its last cut stops at its right" {
  pieces = List.filled_by(2, index => Piece { index, label: "", length: 500 })
  part = stretch.lay_out(Extent { start: 40, end: 1044 }, pieces, 3)
  expect part.cuts.map(cut => (cut.start, cut.kerf)) == [(40, 3), (543, 1)]
  expect stretch.lay_out(Extent { start: 40, end: 1042 }, pieces, 3) fails Overfull {}
}

test "with the shortest first, the piece that's now last gets the short cut" {
  kerf = each(0..=3)
  part = board_of(903 + kerf, [700, 200]).stretches[0].shortest_first(3)
  expect part.cuts.map(cut => (cut.piece.length, cut.start, cut.kerf))
    == [(200, 0, 3), (700, 203, kerf)]
}
