import unicode
import ./job { Extent }
import ./job_file
import ./samples { Sample, clear, clear_board, clear_by_hand }
import ./syntax { Mistake }

fn plan_of(lines: Str, rack_text: Str, method: Method = :search(32)) -> Plan {
  make(job_file.parse("blade 3\n{lines}"), rack.parse(rack_text), method)
}

test "any seed's plan can be cut, and leaves the rack that it says" (sample: Sample, seed: Seed) {
  shop = sample.shop()
  wood = sample.wood()
  var before = Rack.new()
  before.set_leftovers(wood.name, sample.leftovers())
  planned = make(Job { shop, woods: [wood] }, before, :replay([:number(seed)])) catch _ {
    // A job is only refused if some run is longer than all the stock.
    expect Problem.new(shop, wood, []) fails TooLong { .. }
    return
  }

  expect planned.shop == shop and planned.woods[0].wood == wood
  expect_sawn(planned, sample.leftovers())
}

// Follows one wood's plan as a sawyer would, taking boards off the rack and putting offcuts back.
fn expect_sawn(planned: Plan, leftovers: [Leftover]) {
  (shop, wood) = (planned.shop, planned.woods[0].wood)
  var on_rack = copy leftovers, indexes = List<Int>()
  for each in planned.woods[0].boards {
    extents = match each.source {
      :rack => {
        taken = Leftover { length: each.length, flaws: each.flaws }
        _ = on_rack.remove(on_rack.find(taken) else panic("it isn't on the rack"))
        clear_by_hand(taken, shop.blade)
      }
      :new => {
        expect wood.stock.has(each.length)
        [Extent { start: wood.trim, end: each.length - wood.trim }]
      }
    }

    expect each.stretches.map(part => part.extent) == extents and not each.cuts().is_empty()
    for part in each.stretches {
      var left: Int = part.extent.length(), previous = -1
      for cut in part.cuts {
        expect cut.start == part.extent.end - left and cut.piece.length <= left
        index = cut.piece.index
        expect cut.piece == wood.pieces[index]
        if cut.piece.grain is some(grain) and grain.position > 1 { expect previous == index - 1 }

        left -= cut.piece.length + shop.blade
        previous = index
        indexes.push(index)
      }

      if left >= shop.keep { on_rack.push(Leftover { length: left }) }
    }
  }

  expect indexes.sorted() == List.filled_by(wood.pieces.size, index => index)
  expect planned.rack.leftovers(wood.name)
    == on_rack.sorted_by(each => (-each.length, each.flaws[..]))
}

test "a packing's waste is the waste on its boards" (sample: Sample, seed: Seed) {
  problem = sample.problem() else return
  packing = plain.pack(problem, seed) else return
  planned = replay_wood(sample.shop(), sample.wood(), sample.leftovers(), :number(seed))
  expect planned.boards.sum(each => each.usage(sample.shop()).waste()) == packing.waste
}

test "a leftover is only used for its own wood, and other woods stay on the rack" {
  planned = plan_of(
    "wood Oak\nstock 1000\n1 x 500\nwood ash\n1 x 400",
    "wood Elm\n1 x 500\nwood Ash\n1 x 400\n1 x 20",
  )
  expect planned.woods.map(wood => wood.boards[0].length) == [1000, 400]
  expect planned.rack.file_text() == "wood Elm\n1 x 500\n\nwood Ash\n1 x 20\n\nwood Oak\n1 x 497\n"
}

test "a job that can't be cut is refused" {
  expect plan_of("wood Oak\nstock 400\n1 x 500", "") fails :too_long("Oak", _)
  expect plan_of("wood Oak\n2 x 500", "wood Oak\n1 x 600") fails :no_fit("Oak")
  expect plan_of("wood Oak\n13 x 500", "wood Oak\n1 x 600") fails :out_of_boards("Oak")
  expect plan_of("wood Oak\nstock 600\n1 x 500", "", :replay([
    :number(1),
    :number(2),
  ])) fails :wrong_seed_count(1)
}

test "the rules reject wrong plans" {
  pieces = job_file.parse("blade 3\nwood Oak\ngrain A\n2 x 100\nend\n1 x 100").woods[0].pieces
  claim cuts_each_piece_once(pieces, boards_of(pieces, [[2], [0, 1]]))
  claim not cuts_each_piece_once(pieces, boards_of(pieces, [[0, 1]]))
  claim not cuts_each_piece_once(pieces, boards_of(pieces, [[0, 1], [0]]))
  claim not cuts_each_piece_once(pieces, boards_of(pieces, [[0, 1, 2], [2]]))
  claim keeps_grain(pieces, boards_of(pieces, [[2, 0, 1]]))
  claim not keeps_grain(pieces, boards_of(pieces, [[1, 0, 2]]))
  claim not keeps_grain(pieces, boards_of(pieces, [[0, 2, 1]]))
  claim not keeps_grain(pieces, boards_of(pieces, [[2, 0], [1]]))
}

test "the rules reject a piece or a leftover that has bad wood in it" {
  pieces = job_file.parse("blade 3\nwood Oak\n1 x 100").woods[0].pieces
  whole = clear_board(1000, pieces)
  claim avoids_bad_wood(whole)
  claim not avoids_bad_wood(Board { ..whole, trim: 1 })
  claim not avoids_bad_wood(Board { ..whole, flaws: [Extent { start: 99, end: 100 }] })
  claim not avoids_bad_wood(Board { ..whole, flaws: [Extent { start: 999, end: 1000 }] })
}

fn boards_of(pieces: [Piece], layout: List<List<Int>>) -> List<Board> {
  layout.map(indexes => clear_board(1000, indexes.map(index => pieces[index])))
}

test "a rack that grows past the limit keeps every leftover, though the next job refuses it" {
  planned = plan_of("wood Oak\nstock 2000\n1 x 500", "wood Oak\n30000 x 10", :replay([:number(0)]))
  expect planned.rack.file_text() == "wood Oak\n1 x 1497\n30000 x 10\n"
  expect rack.parse(planned.rack.file_text()) fails Mistake { line: 3, .. }
}

test "a leftover is used though the job spaces its wood's name differently" {
  planned = plan_of("wood Oak 19 x 57\nstock 2440\n1 x 700", "wood Oak 19x57\n1 x 700")
  expect planned.woods[0].boards.map(each => each.source) == [:rack]
}

// Each is a different wood. There may be a gap at each "_".
table Lumber    | pattern: Str {
  rail          | "White_oak_19_x_57"
  inch_and_half | "White_oak_1 _1/2"
  eleven_halves | "White_oak_11/2"
  second_grade  | "Épicéa_#_2 _19_x_57"
  lot_21        | "Épicéa_#_21 _9_x_57"
  no_accents    | "Epicea_#_21 _9_x_57"
  starred       | "White_oak_19_*_57"
  box           | "Box_19_x_57"
}

table Gap    | chars: Str {
  closed     | ""
  space      | " "
  wide       | " \t"
  no_break   | "\u{a0}"
  zero_width | "\u{200b}"
}

// `splits_accents` writes an accented letter as two characters.
data Spelling { gaps: [Gap; 7], is_upper: Bool, has_times_sign: Bool, splits_accents: Bool }

fn Spelling.name_of(self, lumber: Lumber) -> Text {
  var name = ""
  for at, part in lumber.pattern.split_text("_") { name.add("{part}{@gaps[at].chars}") }
  if @has_times_sign { name = name.replace("x", "×") }
  if @splits_accents {
    name = name.replace("É", "E\u{301}").replace("é", "e\u{301}")
  }

  if @is_upper { unicode.upper(name) } else { name }
}

test "two names are one wood just if they differ only in ways that README.md lists" (
  one: Spelling,
  other: Spelling,
) {
  (left, right) = (each(Lumber.all), each(Lumber.all))
  (first, second) = (one.name_of(left), other.name_of(right))
  is_same = left == right

  both = "wood {first}\n1 x 700\nwood {second}\n1 x 700"
  expect (job_file.parse("blade 3\n{both}").woods.size == 1) == is_same
  expect (rack.parse(both).leftovers(first) == clear([700, 700])) == is_same

  planned =
    plan_of("wood {first}\nstock 2440\n1 x 700", "wood {second}\n1 x 700", :replay([:number(0)]))
  expect (planned.woods[0].boards[0].source is :rack) == is_same
}

// Tries each length in each stretch. A last piece needs no cut, so it may leave less than nothing.
fn can_cut_by_hand(lengths: [Int], stretches: [Int], blade: Int) -> Bool {
  length = lengths.first() else return true
  for at, left in stretches {
    if left < length { continue }
    var after = copy stretches
    after[at] -= length + blade
    if can_cut_by_hand(lengths[1..], after, blade) { return true }
  }

  false
}

// A piece, or a grain group of two.
data Item { units: samples.Units, is_group: Bool }

// A stretch that's just long enough for its items, give or take `spare`. If it `follows_flaw`, it's
// on the same board as the one before.
data Share {
  items: List<Item> where 1 <= it.size <= 3,
  spare: Int where -1 <= it <= 4,
  follows_flaw: Bool,
}

// This makes at most 12 items.
type FewShares = List<Share> where 1 <= it.size <= 4

test "a small wood is refused just if there's no way to cut it" (shares: FewShares) {
  blade = each(0, 3)
  var text = "blade {blade}\nwood Oak\n", lengths = List<Int>(), leftovers = List<Leftover>()
  for share in shares {
    var needed = share.spare - blade
    for item in share.items {
      length = 10 * item.units
      text.add(if item.is_group { "grain G\n2 x {length}\nend\n" } else { "1 x {length}\n" })
      whole = if item.is_group { 2 * length + blade } else { length }
      lengths.push(whole)
      needed += whole + blade
    }

    if share.follows_flaw and leftovers.pop() is some(last) {
      flaw = Extent { start: last.length, end: last.length + 20 }
      leftovers.push(Leftover { length: flaw.end + needed, flaws: last.flaws + [flaw] })
    } else {
      leftovers.push(Leftover { length: needed })
    }
  }

  var before = Rack.new()
  before.set_leftovers("Oak", leftovers)
  stretches = leftovers.flat_map(each => clear_by_hand(each, blade)).map(part => Int(part.length()))
  has_a_way = can_cut_by_hand(lengths.sorted().reversed(), stretches, blade)
  order = job_file.parse(text)
  planned = make(order, before, :search(2)) catch _ {
    expect not has_a_way
    return
  }

  expect has_a_way
  expect_sawn(planned, leftovers)
  expect make(order, before, :replay([planned.woods[0].seed])).woods == planned.woods
}
