// Jobs and helpers that several modules' tests share.
import sim
import ./board { Board }
import ./job { Extent, Grain, Length, Piece, Shop, Wood }
import ./job_file
import ./leftover { Leftover }
import ./plan { Plan }
import ./problem { Packing, Problem }
import ./rack
import ./report
import ./stretch

const kitchen_job: [u8] = embed "../examples/kitchen.job"
const kitchen_rack: [u8] = embed "../examples/rack.txt"

// With leftovers of 940 and 410, better seeds for this list keep turning up, as late as 147,784.
pub const late_winners = """
  stock 2440 3050
  1 x 1210
  2 x 881
  5 x 719
  1 x 644
  4 x 503
  6 x 353
  3 x 290
  4 x 203
  3 x 167
  """

// Reads the lines of one wood, for a 3 mm blade and the default keep length of 300 mm.
pub fn problem_of(lines: Str, lengths: [Length] = []) -> Problem {
  problem_with(lines, clear(lengths))
}

pub fn problem_with(lines: Str, leftovers: [Leftover]) -> Problem {
  order = job_file.parse("blade 3\nwood Oak\n{lines}")
  Problem.new(order.shop, order.woods[0], leftovers)
}

pub fn clear(lengths: [Length]) -> List<Leftover> { lengths.map(length => Leftover { length }) }

// Lays the pieces out on a board that's one stretch, with a 3 mm blade.
pub fn clear_board(length: Length, pieces: [Piece]) -> Board {
  whole = stretch.lay_out(Extent { start: 0, end: length }, pieces, 3)
  Board { source: :new, length, stretches: [whole] }
}

// A leftover whose flaws start and end by turns at those of the marks that are on it.
pub fn flawed(length: Length, marks: [Int]) -> Leftover {
  var edges = marks.filter(mark => mark <= length).sorted()
  edges.dedup()
  flaws =
    List.filled_by(edges.size / 2, at => Extent { start: edges[2 * at], end: edges[2 * at + 1] })
  Leftover { length, flaws }
}

// Finds the clear stretches by marking each bad millimeter.
pub fn clear_by_hand(subject: Leftover, blade: Int) -> List<Extent> {
  var is_clear = List.filled(subject.length, true)
  for flaw in subject.flaws {
    for at in flaw.start..flaw.end { is_clear[at] = false }
    for at in flaw.start..min(flaw.start + blade, subject.length) { is_clear[at] = false }
  }

  var found = List<Extent>(), start = 0
  for alike in is_clear.chunks_by(each => each) {
    if alike[0] { found.push(Extent { start, end: start + alike.size }) }
    start += alike.size
  }

  found
}

pub fn kitchen_problems() -> List<Problem> {
  kitchen = job_file.parse(kitchen_job.utf8_lossy())
  leftovers = rack.parse(kitchen_rack.utf8_lossy())
  kitchen.woods.map(wood => Problem.new(kitchen.shop, wood, leftovers.leftovers(wood.name)))
}

// Generates a job like a shop's, with dozens of boards, and lengths that mostly repeat.
pub fn shop_problem() -> Problem {
  var lines = "blade {sim.one_of([0, 3, 40])}\nkeep {sim.one_of([1, 300, 700])}\nwood Oak\n"
  lines.add("stock {sim.one_of(["2440", "2440 3050", "1000 1001 1003 1500 1800 3660"])}\n")
  lines.add("trim {sim.one_of([0, 0, 10, 500])}\n")
  for _ in 0..=Sim.below(24) {
    lines.add("{sim.one_of([1, 1, 4, 25])} x {sim.one_of([20, 140]) + Sim.below(810)}\n")
  }

  most_marks = sim.one_of([0, 8])
  leftovers = List.filled_by(Sim.below(40), _ => {
    marks = List.filled_by(Sim.below(most_marks + 1), _ => Sim.below(2500))
    flawed(100 + 20 * Sim.below(120), marks)
  })

  trace((lines, leftovers))
  order = job_file.parse(lines)
  Problem.new(order.shop, order.woods[0], leftovers)
}

// A generated length is a small number of units, so that ties and exact fits are common. The
// largest scale reaches the longest board and the widest blade.
pub type Units = Int where 1 <= it <= 40

pub table Scale | unit: Int | blade: Int {
  tiny          | 1         | 2
  knife         | 7         | 0
  usual         | 61        | 3
  huge          | 750       | 1000
}

// A piece that `is_matched` joins the grain group of the one before it, or else starts one.
pub data Part { units: Units, is_matched: Bool }

// A leftover's flaws start and end at its marks, which are in halves of a unit.
pub data Shelved { units: Units, marks: List<Units> where it.size <= 6 }

pub data Sample {
  scale: Scale,
  keep: Units,
  stock: List<Units>,
  trim: Int where 0 <= it <= 3,
  rack: List<Shelved>,
  parts: List<Part>,
}

pub fn Sample.shop(self) -> Shop { Shop { blade: @scale.blade, keep: @keep * @scale.unit } }

pub fn Sample.leftovers(self) -> List<Leftover> {
  unit = @scale.unit
  @rack.map(each => flawed(each.units * unit, each.marks.map(mark => (mark - 1) * unit / 2)))
}

// Pieces and trim are measured in thirds of a unit, so that several fit on most boards.
pub fn Sample.wood(self) -> Wood {
  var pieces = List<Piece>(), position = 0
  for index, part in @parts {
    position = if part.is_matched { position + 1 } else { 0 }
    var piece = Piece { index, label: "p{index}", length: (part.units * @scale.unit).ceil_div(3) }
    if part.is_matched {
      piece.grain = Grain { group: "g{index + 1 - position}", position }
    }

    pieces.push(piece)
  }

  stock: List<Length> = @stock.map(units => units * @scale.unit)
  Wood { name: "Oak", stock, trim: (@trim * @scale.unit).ceil_div(3), pieces }
}

// Returns none if a run is too long for every board, as such a job never reaches a packer.
pub fn Sample.problem(self) -> Problem? {
  Problem.new(@shop(), @wood(), @leftovers()) catch _ { return none }
}

pub fn new_wood(problem: Problem, packing: Packing) -> Int {
  var total = 0
  for place in problem.rack.size..packing.boards.size {
    if packing.homes.has(u16(place)) {
      total += Int(packing.boards[place]) - problem.shop.blade + 2 * problem.trim
    }
  }

  total
}

pub fn full_text(planned: Plan, rack_total: Int? = none) -> Text {
  var text = ""
  report.write(planned, rack_total, piece => text.add(piece))
  text
}
